// Tests src/web/live.js, as the built server sends it, against that server.
import assert from "node:assert/strict";
import { spawn } from "node:child_process";
import { once } from "node:events";
import { setTimeout as sleep } from "node:timers/promises";
import { Tab } from "./tab.mjs";

const server = spawn(process.env.PROGRAM, { stdio: ["ignore", "pipe", "inherit"], timeout: 120_000 });
process.on("exit", () => server.kill("SIGKILL"));
await once(server.stdout, "data");

const post = (body) => ({
  method: "POST",
  headers: { "content-type": "application/json" },
  body: JSON.stringify(body),
});

// Returns a `fetch` that's signed in as a new designer.
async function signUp(name) {
  const reply = await fetch(`${process.env.URL}/join`, post({ name, password: "a long password" }));
  const cookie = reply.headers.get("set-cookie").split(";")[0];
  return (path, options = {}) =>
    fetch(process.env.URL + path, { ...options, headers: { ...options.headers, cookie } });
}

async function until(what, isTrue) {
  const deadline = Date.now() + 20_000;
  while (!(await isTrue())) {
    assert.ok(Date.now() < deadline, `gave up waiting until ${what}`);
    await sleep(5);
  }
}

// Lets the tab's time pass while it waits.
const untilTab = (tab, what, isTrue) =>
  until(what, async () => { await tab.pass(100); return isTrue(); });

// Runs a sweep in which one node succeeds in each frame, and returns its id.
async function runSweep(ann, frames) {
  const config = { nodes: 1, slots_per_frame: 2, backoff_min: 0, backoff_max: 1, frames, seed: 1 };
  const { id } = await (await ann("/sweeps", post({ configurations: [config] }))).json();
  await until("the run finishes", async () => (await (await ann(`/sweeps/${id}`)).json()).finished);
  return id;
}

const countsOf = (frames) => `<td>${frames}<td>0<td>${frames}`;

// Opens the page, and waits for the refresh that a new stream's first event causes.
async function openPage(ann, path = "/") {
  const tab = await Tab.open(ann, path);
  await until("the page has refreshed", () => tab.timers.length > 0);
  await tab.pass(1000);
  return tab;
}

const tests = {
  async "the page shows each result as it comes in, and is quiet otherwise"(ann) {
    const tab = await openPage(ann);
    for (let second = 0; second < 5; second++) await tab.pass(1000);
    assert.equal(tab.refreshTimes.length, 1);

    for (const frames of [11, 12]) {
      await runSweep(ann, frames);
      await untilTab(tab, "the counts are shown", () => tab.shows(countsOf(frames)));
    }

    assert.equal(tab.navigatedTo, null);
    return tab;
  },

  async "it refreshes at most once a second, and misses nothing that came in between"(ann) {
    const tab = await openPage(ann);
    await runSweep(ann, 11);
    await until("the page has refreshed", () => tab.timers.length > 0);

    const received = tab.streams[0].received;
    await runSweep(ann, 12);
    await until("the page is told", () => tab.streams[0].received > received);
    await sleep(500); // so that the last event comes during the pause
    await tab.pass(999);
    assert.deepEqual(tab.refreshTimes, [0, 1000]);

    await tab.pass(1);
    assert.deepEqual(tab.refreshTimes, [0, 1000, 2000]);
    await untilTab(tab, "the counts are shown", () => tab.shows(countsOf(12)));
    return tab;
  },

  async "a hidden tab gives up its stream, and catches up when it's shown"(ann) {
    const tab = await openPage(ann);
    tab.setHidden(true);
    assert.equal(tab.openStreams.length, 0);
    await runSweep(ann, 11);
    await tab.pass(10_000);
    assert.equal(tab.refreshTimes.length, 1);

    tab.setHidden(false);
    await untilTab(tab, "the counts are shown", () => tab.shows(countsOf(11)));
    assert.equal(tab.openStreams.length, 1);
    return tab;
  },

  async "a refresh that fails is tried again"(ann) {
    const tab = await openPage(ann);
    tab.faults = [
      () => new Response("", { status: 503 }),
      () => new Response("", { status: 429 }),
      () => { throw new TypeError("the network is down"); },
    ];

    await runSweep(ann, 11);
    await untilTab(tab, "the counts are shown", () => tab.shows(countsOf(11)));
    assert.equal(tab.navigatedTo, null);
    return tab;
  },

  async "a stream that's refused is opened again"(ann) {
    const tab = await openPage(ann);
    tab.setHidden(true);
    tab.faults = [() => new Response("", { status: 429 })];
    tab.setHidden(false);
    await untilTab(tab, "a stream has an event", () => tab.openStreams[0]?.received > 0);

    await runSweep(ann, 11);
    await untilTab(tab, "the counts are shown", () => tab.shows(countsOf(11)));
    return tab;
  },

  async "a refresh keeps the chosen sweep, and reloads the page once that's deleted"(ann) {
    const chosen = await runSweep(ann, 11);
    const address = `/?order=collision_rate&sweep=${chosen}`;
    const tab = await openPage(ann, address);
    const other = await runSweep(ann, 12);
    await untilTab(tab, "both have finished", () => tab.shows(other) && !tab.shows("0 of 1"));
    assert.ok(tab.shows(countsOf(11)) && !tab.shows(countsOf(12)));

    await ann(`/sweeps/${chosen}`, { method: "DELETE" });
    await untilTab(tab, "the page is reloaded", () => tab.navigatedTo === address);
    return tab;
  },

  async "a sweep is deleted only if the designer confirms it"(ann) {
    await runSweep(ann, 11);
    const tab = await openPage(ann);
    const [target] = tab.results.querySelectorAll("form");
    for (const confirms of [false, true]) {
      let isSent = true;
      tab.confirms = confirms;
      tab.results.emit("submit", { target, preventDefault: () => { isSent = false; } });
      assert.equal(isSent, confirms);
    }

    return tab;
  },
};

for (const [number, [title, test]] of Object.entries(tests).entries()) {
  console.log(title);
  const tab = await test(await signUp(`designer${number}`));
  tab.close();
}

process.exit(0);
