// Starts the built server as it's imported, and runs sweeps on it. It stops when the tests do.
import assert from "node:assert/strict";
import { spawn } from "node:child_process";
import { once } from "node:events";
import { setTimeout as sleep } from "node:timers/promises";

const server = spawn(process.env.PROGRAM, { stdio: ["ignore", "pipe", "inherit"], timeout: 120_000 });
process.on("exit", () => server.kill("SIGKILL"));
await once(server.stdout, "data");

const post = (body) => ({
  method: "POST",
  headers: { "content-type": "application/json" },
  body: JSON.stringify(body),
});

// Returns a `fetch` that's signed in as a new designer.
export async function signUp(name) {
  const reply = await fetch(`${process.env.URL}/join`, post({ name, password: "a long password" }));
  const cookie = reply.headers.get("set-cookie").split(";")[0];
  return (path, options = {}) =>
    fetch(process.env.URL + path, { ...options, headers: { ...options.headers, cookie } });
}

export async function until(what, isTrue) {
  const deadline = Date.now() + 20_000;
  while (!(await isTrue())) {
    assert.ok(Date.now() < deadline, `gave up waiting until ${what}`);
    await sleep(5);
  }
}

export const design = (nodes, slots_per_frame, backoff_max, frames, seeds) =>
  seeds.map((seed) => ({ nodes, slots_per_frame, backoff_min: 0, backoff_max, frames, seed }));

// In this run, one node succeeds in each frame.
export const loneNode = (frames) =>
  ({ nodes: 1, slots_per_frame: 2, backoff_min: 0, backoff_max: 1, frames, seed: 1 });

// This one outlasts any test.
export const endless = { ...loneNode(1_000_000_000), nodes: 8 };

// No two of these have the same seed, so a person can tell their rows apart.
export const withSeeds = (runs, configFor) =>
  Array.from({ length: runs }, (_, seed) => ({ ...configFor(seed), seed }));

export const startSweep = async (ann, configurations) =>
  (await (await ann("/sweeps", post({ configurations }))).json()).id;

export const deleteSweep = (ann, id) => ann(`/sweeps/${id}`, { method: "DELETE" });

export const untilFinished = (ann, id, runs) =>
  until("the runs finish", async () => (await (await ann(`/sweeps/${id}`)).json()).finished === runs);

// Runs a sweep, and returns its id.
export async function runSweep(ann, configurations) {
  const id = await startSweep(ann, configurations);
  await untilFinished(ann, id, configurations.length);
  return id;
}

// Takes some of the eight places for a designer's runs in progress, until it's deleted.
export const startBlocker = (ann, places) => startSweep(ann, withSeeds(places, () => endless));
