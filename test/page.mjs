// Opens the comparison page in a tab, and finds what's on it.
import assert from "node:assert/strict";
import { until } from "./lab.mjs";
import { Tab } from "./tab.mjs";

// Opens the page, and waits for the refresh that a new stream's first event causes.
export async function openPage(ann, path = "/") {
  const tab = await Tab.open(ann, path);
  await until("the page has refreshed", () => tab.timers.length > 0);
  await tab.pass(1000);
  return tab;
}

// Lets the tab's time pass while it waits.
export const untilTab = (tab, what, isTrue) =>
  until(what, async () => { await tab.pass(100); return isTrue(); });

// A row's cells for the counts of a `loneNode`.
export const countsOf = (frames) => `<td>${frames}<td>0<td>${frames}`;

// The text of these cells, in each row of the runs or designs.
export const cellsIn = (tab, columns) =>
  tab.runRows.map((row) => columns.map((at) => row.children[at].textContent.trim()).join(" "));

export const firstIn = (element, selector) => element.querySelectorAll(selector)[0];

export const fieldIn = (tab, name) =>
  tab.document.querySelectorAll("input").find((field) => field.getAttribute("name") === name);

export const linkIn = (tab, label) =>
  tab.document.querySelectorAll("a").find((link) => link.textContent === label);

export function assertFocus(tab, expected) {
  const actual = tab.document.activeElement;
  assert.ok(actual === expected, `the focus is on <${actual.localName}>, and not on ${expected}`);
}

export function assertFocusOnDelete(tab, row, id) {
  const form = firstIn(tab.sweepRows[row], "form");
  assert.equal(form.getAttribute("action"), `/forms/sweeps/${id}/delete`);
  assertFocus(tab, firstIn(form, "button"));
}
