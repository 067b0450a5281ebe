#!/usr/bin/env node
// A tab that's setting a puzzle doesn't hear what another saves, until it has finished.
import assert from "node:assert/strict";
import { browserTest, insomnia, labeled, seagull, sleep } from "./support/chromium.mjs";

const firstTick = ".statements li:first-child input";

// Takes steps while this tab opens Grand Insomnia, and then gives it time to do any harm.
async function whileOpening(tab, start, steps) {
  await tab.slowDown(4);
  await start();
  let isOpen = false;
  const opened = tab.settle(".game.venue-insomnia").then(() => (isOpen = true));
  await sleep(500);
  await steps();
  assert(!isOpen, "the hotel opened too soon for this to test anything");
  await opened;
  await sleep(1000);
}

const byAddress = (tab, steps) => whileOpening(tab, () => tab.startLoading(insomnia), steps);

async function byCard(tab, steps) {
  await tab.visit("/?hotel=slippers&night=1");
  await tab.click(labeled("Hotels"));
  const card = await tab.pointOf("a.venue-insomnia");
  await whileOpening(tab, () => void tab.clickAt(card), steps);
}

async function startWork(openTab) {
  const tab = await openTab();
  await tab.visit(seagull);
  await tab.typeOn("Room 101", "k");
  return tab;
}

async function carryOn(tab) {
  await tab.typeOn("Room 203", "x");
  await tab.typeOn("Room 202", "nhn");
  await tab.click(firstTick);
}

async function expectAllKept(tab) {
  for (const when of ["before a reload", "after a reload"]) {
    const rooms = await Promise.all([101, 203, 202].map(number => tab.reads(`Room ${number}`)));
    const ticks = await tab.count(`${firstTick}:checked`);
    assert.deepEqual([when, ...rooms, ticks], [when, "Kofi", "vacant", "blank, maybe Hana", 1]);
    await tab.visit(seagull);
  }
}

for (const open of [byAddress, byCard]) {
  browserTest(`marks, notes and ticks outlast a hotel's opening ${open.name}`, async openTab => {
    const tab = await startWork(openTab);
    await open(await openTab(), () => carryOn(tab));
    await expectAllKept(tab);
  });
}

browserTest("a stamp outlasts a hotel's opening", async openTab => {
  const tab = await startWork(openTab);
  for (const [number, initial] of [[201, "d"], [202, "h"], [204, "e"], [102, "a"], [103, "b"]]) {
    await tab.typeOn(`Room ${number}`, initial);
  }

  await byAddress(await openTab(), async () => {
    await tab.click(".alarm");
    await tab.click(labeled("Skip to the end"));
  });

  await tab.visit(seagull);
  assert.equal(await tab.count(".stamp"), 1);
});

browserTest("work outlasts the opening of a tab that finds the save damaged", async openTab => {
  const tab = await startWork(openTab);
  await tab.run(() => {
    const save = JSON.parse(localStorage.getItem("roll-call"));
    localStorage.setItem("roll-call", JSON.stringify({ ...save, solved: [null] }));
  });

  await byAddress(await openTab(), () => carryOn(tab));
  await expectAllKept(tab);
});
