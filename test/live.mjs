// Tests the comparison page against the built server. Most of these are about its script,
// src/web/live.js. The last is about how it rounds tiny rates, which only come from runs that are
// too long for a simulated server.
import assert from "node:assert/strict";
import { setTimeout as sleep } from "node:timers/promises";
import {
  deleteSweep, design, endless, loneNode, runSweep, signUp, startBlocker, startSweep, until,
  untilFinished,
} from "./lab.mjs";
import {
  assertFocus, assertFocusOnDelete, cellsIn, countsOf, fieldIn, firstIn, linkIn, openPage, untilTab,
} from "./page.mjs";
import { Tab } from "./tab.mjs";
import { assertKeepsPlace, draw, recordPages } from "./wander.mjs";

const tests = {
  async "the page shows each result as it comes in, and is quiet otherwise"(ann) {
    const tab = await openPage(ann);
    for (let second = 0; second < 5; second++) await tab.pass(1000);
    assert.equal(tab.refreshTimes.length, 1);

    for (const frames of [11, 12]) {
      await runSweep(ann, [loneNode(frames)]);
      await untilTab(tab, "the counts are shown", () => tab.shows(countsOf(frames)));
    }

    assert.equal(tab.navigatedTo, null);
    return tab;
  },

  async "it refreshes at most once a second, and misses nothing that came in between"(ann) {
    const tab = await openPage(ann);
    await runSweep(ann, [loneNode(11)]);
    await until("the page has refreshed", () => tab.timers.length > 0);

    const received = tab.streams[0].received;
    await runSweep(ann, [loneNode(12)]);
    await until("the page is told", () => tab.streams[0].received > received);
    await sleep(500); // so that the last event comes during the pause
    await tab.pass(999);
    assert.deepEqual(tab.refreshTimes, [0, 1000]);

    await tab.pass(1);
    assert.deepEqual(tab.refreshTimes, [0, 1000, 2000]);
    await untilTab(tab, "the counts are shown", () => tab.shows(countsOf(12)));
    return tab;
  },

  async "a hidden tab gives up its stream, and catches up when it's shown"(ann) {
    const tab = await openPage(ann);
    tab.setHidden(true);
    assert.equal(tab.openStreams.length, 0);
    await runSweep(ann, [loneNode(11)]);
    await tab.pass(10_000);
    assert.equal(tab.refreshTimes.length, 1);

    tab.setHidden(false);
    await untilTab(tab, "the counts are shown", () => tab.shows(countsOf(11)));
    assert.equal(tab.openStreams.length, 1);
    return tab;
  },

  async "a refresh that fails is tried again"(ann) {
    const tab = await openPage(ann);
    tab.faults = [
      () => new Response("", { status: 503 }),
      () => new Response("", { status: 429 }),
      () => { throw new TypeError("the network is down"); },
    ];

    await runSweep(ann, [loneNode(11)]);
    await untilTab(tab, "the counts are shown", () => tab.shows(countsOf(11)));
    assert.equal(tab.navigatedTo, null);
    return tab;
  },

  async "a stream that's refused is opened again"(ann) {
    const tab = await openPage(ann);
    tab.setHidden(true);
    tab.faults = [() => new Response("", { status: 429 })];
    tab.setHidden(false);
    await untilTab(tab, "a stream has an event", () => tab.openStreams[0]?.received > 0);

    await runSweep(ann, [loneNode(11)]);
    await untilTab(tab, "the counts are shown", () => tab.shows(countsOf(11)));
    return tab;
  },

  async "a refresh keeps the chosen sweep, and reloads the page once the designer signs out"(ann) {
    const chosen = await runSweep(ann, [loneNode(11)]);
    const address = `/?order=collision_rate&sweep=${chosen}`;
    const tab = await openPage(ann, address);
    const other = await runSweep(ann, [loneNode(12)]);
    await untilTab(tab, "both have finished", () => tab.shows(other) && !tab.shows("0 of 1"));
    assert.ok(tab.shows(countsOf(11)) && !tab.shows(countsOf(12)));

    await ann("/logout", { method: "POST" });
    tab.streams[0].emit("changed");
    await untilTab(tab, "the page is reloaded", () => tab.navigatedTo === address);
    return tab;
  },

  async "a sweep is deleted only if the designer confirms it"(ann) {
    await runSweep(ann, [loneNode(11)]);
    const tab = await openPage(ann);
    const [target] = tab.results.querySelectorAll("form");
    for (const confirms of [false, true]) {
      let isSent = true;
      tab.confirms = confirms;
      tab.results.emit("submit", { target, preventDefault: () => { isSent = false; } });
      assert.equal(isSent, confirms);
    }

    return tab;
  },

  async "the focus stays on a running sweep's Delete button as a run finishes"(ann) {
    const blocker = await startBlocker(ann, 8);
    const running = await startSweep(ann, [loneNode(11), endless]);
    const tab = await openPage(ann);
    firstIn(tab.sweepRows[0], "button").focus();
    assert.ok(!tab.shows(countsOf(11)));

    await deleteSweep(ann, blocker);
    await untilTab(tab, "the counts are shown", () => tab.shows(countsOf(11)));
    assertFocusOnDelete(tab, 0, running);
    await deleteSweep(ann, running);
    return tab;
  },

  async "the focus follows a Delete button when a new sweep takes its row"(ann) {
    const older = await runSweep(ann, [loneNode(11)]);
    const tab = await openPage(ann);
    firstIn(tab.sweepRows[0], "button").focus();

    const newer = await runSweep(ann, [loneNode(12)]);
    await untilTab(tab, "the new sweep is shown", () => tab.shows(newer));
    assertFocusOnDelete(tab, 1, older);
    return tab;
  },

  async "no other link or button gets the focus of a sweep that has been deleted"(ann) {
    await runSweep(ann, [loneNode(12)]);
    const doomed = await runSweep(ann, [loneNode(11)]);
    const tab = await openPage(ann);
    firstIn(tab.sweepRows[0], "button").focus();

    await deleteSweep(ann, doomed);
    await untilTab(tab, "the sweep has gone", () => !tab.shows(doomed));
    assertFocus(tab, tab.document.body);
    return tab;
  },

  async "the focus follows a run when another of its sweep's has a lower rate"(ann) {
    // The endless run takes the last place, so the one behind it is the second to finish.
    const blocker = await startBlocker(ann, 7);
    const colliding = { ...loneNode(11), nodes: 2, backoff_max: 0 };
    const sweep = await startSweep(ann, [colliding, endless, loneNode(12)]);
    await untilFinished(ann, sweep, 1);
    const tab = await openPage(ann, "/?order=collision_rate");
    assert.match(tab.runRows[0].textContent, /50.00%/);
    firstIn(tab.runRows[0], "a").focus();

    await deleteSweep(ann, blocker);
    await untilTab(tab, "the counts are shown", () => tab.shows(countsOf(12)));
    assert.match(tab.runRows[1].textContent, /50.00%/);
    assertFocus(tab, firstIn(tab.runRows[1], "a"));
    await deleteSweep(ann, sweep);
    return tab;
  },

  async "a refresh scrolls neither the tables nor the page"(ann) {
    await runSweep(ann, [loneNode(11)]);
    const tab = await openPage(ann);
    linkIn(tab, "Download CSV").focus();
    tab.tables[0].scrollLeft = 40;
    tab.tables[1].scrollLeft = 300;
    tab.document.scrollY = 70;

    await runSweep(ann, [loneNode(12)]);
    await untilTab(tab, "the counts are shown", () => tab.shows(countsOf(12)));
    assert.deepEqual(tab.tables.map((table) => table.scrollLeft), [40, 300]);
    assertFocus(tab, linkIn(tab, "Download CSV"));
    assert.equal(tab.document.scrollY, 70);
    return tab;
  },

  async "a designer who moves to a field before the reply comes stays there"(ann) {
    await runSweep(ann, [loneNode(11)]);
    const tab = await openPage(ann);
    firstIn(tab.sweepRows[0], "button").focus();

    const reply = tab.holdNextReply();
    await runSweep(ann, [loneNode(12)]);
    await untilTab(tab, "a refresh is asked for", () => tab.faults.length === 0);
    fieldIn(tab, "seeds").focus();
    fieldIn(tab, "seeds").value = "7";

    reply(await (await ann("/")).text());
    await untilTab(tab, "the counts are shown", () => tab.shows(countsOf(12)));
    assertFocus(tab, fieldIn(tab, "seeds"));
    assert.equal(fieldIn(tab, "seeds").value, "7");
    return tab;
  },

  async "a refresh keeps the ceiling that was set, and leaves alone one that's being typed"(ann) {
    await runSweep(ann, [0, 15].flatMap((high) => design(4, 4, high, 100, [0, 1, 2, 3])));
    const tab = await openPage(ann, "/?view=designs&ceiling=30");
    assert.ok(tab.shows("Designs 1 to 1 of 1"));
    fieldIn(tab, "ceiling").focus();
    fieldIn(tab, "ceiling").value = "25";

    await runSweep(ann, [loneNode(11)]);
    await untilTab(tab, "the new design is shown", () => tab.shows("Too few seeds"));
    assert.ok(tab.shows("Designs 1 to 2 of 2"));
    assertFocus(tab, fieldIn(tab, "ceiling"));
    assert.equal(fieldIn(tab, "ceiling").value, "25");
    return tab;
  },

  async "deleting chosen sweeps leaves the page, the others, and a ceiling that's being typed"(ann) {
    const fourSlots = await runSweep(ann, design(4, 4, 7, 100, [1, 2, 3, 4]));
    const eightSlots = await runSweep(ann, design(4, 8, 7, 100, [1, 2, 3, 4]));
    await runSweep(ann, [...design(4, 4, 7, 100, [1064]), ...design(2, 65_535, 65_534, 20, [1, 5])]);
    const tab = await openPage(ann, `/?view=designs&ceiling=50&sweep=${fourSlots}&sweep=${eightSlots}`);
    const follow = async (address) => (await ann(address)).text();
    fieldIn(tab, "ceiling").focus();
    fieldIn(tab, "ceiling").value = "25";

    async function deleteUntilShown(id, notice) {
      await deleteSweep(ann, id);
      await untilTab(tab, "the page changes", () => tab.navigatedTo || tab.shows(notice));
      assert.equal(tab.navigatedTo, null);
      assertFocus(tab, fieldIn(tab, "ceiling"));
      assert.equal(fieldIn(tab, "ceiling").value, "25");
    }

    await deleteUntilShown(fourSlots, "A chosen sweep wasn't found");
    assert.deepEqual(cellsIn(tab, [0, 1, 9]), ["4 8 Best"]);
    assert.match(await follow(linkIn(tab, "Download CSV").href), /^nodes.*\r\n4,8,0,7,100,4,4,.*\r\n$/);
    assert.match(await follow(linkIn(tab, "Runs").href), /Runs 1 to 4 of 4/);
    const applied = fieldIn(tab, "ceiling").closest("form").querySelectorAll("input")
      .map((field) => [field.getAttribute("name"), field.value ?? field.getAttribute("value")]);
    assert.match(await follow(`/?${new URLSearchParams(applied)}`), /19.29%.*Designs 1 to 1 of 1/s);
    for (const path of ["/runs", "/designs", "/runs.csv", "/designs.csv"]) {
      assert.equal((await ann(`${path}?sweep=${fourSlots}&sweep=${eightSlots}`)).status, 404);
    }

    await deleteUntilShown(eightSlots, "No chosen sweep was found");
    assert.ok(!tab.shows("Success rate") && !linkIn(tab, "Download CSV"));
    assert.match(await follow(linkIn(tab, "All sweeps").href), /Designs 1 to 2 of 2/);
    return tab;
  },

  async "wherever the designer is, and whatever changes, a refresh keeps their place"(ann) {
    const noRuns = await (await ann("/")).text();
    let tab;
    for (const [address, pages] of await recordPages(ann)) {
      tab = await openPage(ann, address);
      tab.close(); // so that the only events are this test's
      for (let step = 0; step < 300; step++) await assertKeepsPlace(tab, draw([noRuns, ...pages]));
    }

    return tab;
  },

  async "an exact rate of busy slots stays as it is, and no tiny rate shows as zero"(ann) {
    await runSweep(ann, [...design(4, 4, 7, 100, [1064]), ...design(2, 65_535, 65_534, 20_000, [1, 5])]);
    for (const [ceiling, nodes] of [["28.00", ["2", "4"]], ["0.01", ["2"]]]) {
      const designs = await Tab.open(ann, `/?view=designs&ceiling=${ceiling}`);
      assert.deepEqual(cellsIn(designs, [0]), nodes);
      assert.equal(cellsIn(designs, [5, 6, 7, 8, 9])[0], "&lt;0.01% ±&lt;0.01% &lt;0.01% 0.01% Best");
      designs.close();
    }

    const tab = await openPage(ann);
    assert.deepEqual(cellsIn(tab, [10]), ["28.00%", "0.00%", "0.01%"]);
    return tab;
  },
};

for (const [number, [title, test]] of Object.entries(tests).entries()) {
  console.log(title);
  const tab = await test(await signUp(`designer${number}`));
  tab.close();
}

process.exit(0);
