// For the test in which a designer wanders over the page while any results replace any others.
import assert from "node:assert/strict";
import {
  deleteSweep, loneNode, runSweep, startBlocker, startSweep, until, untilFinished, withSeeds,
} from "./lab.mjs";
import { assertFocus, firstIn } from "./page.mjs";

// What a link or a button does, as a person would tell: by its label, and its row's sweep and seed.
function jobOf(control) {
  const row = control.closest("tr");
  const seed = row?.children[5]?.textContent.trim();
  return [control.textContent, row && firstIn(row, "a").href, seed].join(" ");
}

// Has runs finish, and sweeps come and go, so that rows move, leave the list and change pages.
// Returns a map from each of a few addresses to the pages that it showed along the way.
export async function recordPages(ann) {
  const blocker = await startBlocker(ann, 8);
  const thinningOut = (runs) => withSeeds(runs, (at) => ({ ...loneNode(50), nodes: 4 - at % 4 }));
  const kept = await startSweep(ann, thinningOut(4));
  const addresses = [
    "/",
    "/?order=collision_rate&offset=1",
    `/?order=busy_collision_rate&sweep=${kept}`,
    "/?view=designs&offset=1",
    `/?view=designs&ceiling=0&sweep=${kept}`,
  ];
  const pages = new Map(addresses.map((address) => [address, []]));
  const record = async () => {
    for (const [address, shown] of pages) shown.push(await (await ann(address)).text());
  };

  await record();
  const other = await startSweep(ann, thinningOut(3));
  await record();
  await deleteSweep(ann, blocker);
  await untilFinished(ann, kept, 4);
  await untilFinished(ann, other, 3);
  await record();
  await deleteSweep(ann, other);
  await record();
  for (let sweep = 0; sweep < 10; sweep++) await runSweep(ann, [loneNode(11)]);
  await record();
  for (const runs of [200, 2]) {
    await runSweep(ann, thinningOut(runs));
    await record();
  }

  return pages;
}

// Picks an item. Every run of the tests makes the same picks.
let drawn = 1;
export function draw(items) {
  drawn = drawn * 48_271 % 2_147_483_647;
  return items[drawn % items.length];
}

// Perhaps moves the focus, to any part of the page, and scrolls.
function wander(tab) {
  const outside = tab.document.querySelectorAll("header, .fields, .views");
  const part = draw([null, ...outside, ...tab.results.querySelectorAll("nav, table")]);
  if (part) draw(part.querySelectorAll("a, button, input"))?.focus();
  for (const table of tab.tables) table.scrollLeft = draw([table.scrollLeft, 0, 40, 300.5, 500]);
  tab.document.scrollY = draw([0, 70, 900]);
}

// Refreshes the tab with this page while the designer wanders, and checks that they keep their place.
export async function assertKeepsPlace(tab, html) {
  const { document, results } = tab;
  const reply = tab.holdNextReply();
  wander(tab);
  tab.streams[0].emit("changed");
  await tab.pass(0);
  wander(tab);

  const { activeElement, scrollY } = document;
  const job = results.contains(activeElement) ? jobOf(activeElement) : null;
  const scrolled = tab.tables.map((table) => table.scrollLeft);
  document.maxScrollLeft = draw([500, 500, 100]);
  reply(html);
  await until("the page has refreshed", () => tab.timers.length > 0);
  await tab.pass(1000);

  const sent = html.match(/<section id="results">.*<\/section>/s)[0].replace(/<\/\w+>/g, "");
  assert.ok(`${results}` === sent, "the new results aren't shown");
  const same = results.querySelectorAll("a, button").find((control) => jobOf(control) === job);
  assertFocus(tab, job === null ? activeElement : same ?? document.body);
  assert.equal(document.scrollY, scrollY);
  assert.deepEqual(
    tab.tables.map((table) => table.scrollLeft),
    tab.tables.map((_, at) => Math.min(scrolled[at] ?? 0, document.maxScrollLeft)),
  );
}
