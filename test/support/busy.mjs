// Steps for working in one tab while another is busy.
import assert from "node:assert/strict";
import { insomnia, labeled, seagull, sleep } from "./chromium.mjs";

export const firstTick = ".statements li:first-child input";

// Takes steps while this tab is busy drawing a match for `result`, and then gives it time to do any
// harm.
export async function whileBusy(tab, start, result, steps) {
  await start();
  let isDone = false;
  const done = tab.settle(result).then(() => (isDone = true));
  await sleep(500);
  await steps();
  assert(!isDone, "the tab finished too soon for this to test anything");
  await done;
  await sleep(1000);
}

async function whileOpening(tab, start, steps) {
  await tab.slowDown(4);
  await whileBusy(tab, start, ".game.venue-insomnia", steps);
}

export const byAddress = (tab, steps) => whileOpening(tab, () => tab.startLoading(insomnia), steps);

export async function byCard(tab, steps) {
  await tab.visit("/?hotel=slippers&night=1");
  await tab.click(labeled("Hotels"));
  const card = await tab.pointOf("a.venue-insomnia");
  await whileOpening(tab, () => void tab.clickAt(card), steps);
}

export async function startWork(openTab) {
  const tab = await openTab();
  await tab.visit(seagull);
  await tab.typeOn("Room 101", "k");
  return tab;
}

export async function carryOn(tab) {
  await tab.typeOn("Room 203", "x");
  await tab.typeOn("Room 202", "nhn");
  await tab.click(firstTick);
}

export async function expectAllKept(tab) {
  for (const when of ["before a reload", "after a reload"]) {
    const rooms = await Promise.all([101, 203, 202].map(number => tab.reads(`Room ${number}`)));
    const ticks = await tab.count(`${firstTick}:checked`);
    assert.deepEqual([when, ...rooms, ticks], [when, "Kofi", "vacant", "blank, maybe Hana", 1]);
    await tab.visit(seagull);
  }
}
