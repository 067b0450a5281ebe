#!/usr/bin/env node
// A tab that's setting a puzzle doesn't hear what another saves, until it has finished.
import assert from "node:assert/strict";
import { browserTest, insomnia, labeled, seagull, sleep, spot } from "./support/chromium.mjs";

const firstTick = ".statements li:first-child input";

// Takes steps while this tab is busy drawing a match for `result`, and then gives it time to do any
// harm.
async function whileBusy(tab, start, result, steps) {
  await start();
  let isDone = false;
  const done = tab.settle(result).then(() => (isDone = true));
  await sleep(500);
  await steps();
  assert(!isDone, "the tab finished too soon for this to test anything");
  await done;
  await sleep(1000);
}

async function whileOpening(tab, start, steps) {
  await tab.slowDown(4);
  await whileBusy(tab, start, ".game.venue-insomnia", steps);
}

const byAddress = (tab, steps) => whileOpening(tab, () => tab.startLoading(insomnia), steps);

async function byCard(tab, steps) {
  await tab.visit("/?hotel=slippers&night=1");
  await tab.click(labeled("Hotels"));
  const card = await tab.pointOf("a.venue-insomnia");
  await whileOpening(tab, () => void tab.clickAt(card), steps);
}

async function startWork(openTab) {
  const tab = await openTab();
  await tab.visit(seagull);
  await tab.typeOn("Room 101", "k");
  return tab;
}

async function carryOn(tab) {
  await tab.typeOn("Room 203", "x");
  await tab.typeOn("Room 202", "nhn");
  await tab.click(firstTick);
}

async function expectAllKept(tab) {
  for (const when of ["before a reload", "after a reload"]) {
    const rooms = await Promise.all([101, 203, 202].map(number => tab.reads(`Room ${number}`)));
    const ticks = await tab.count(`${firstTick}:checked`);
    assert.deepEqual([when, ...rooms, ticks], [when, "Kofi", "vacant", "blank, maybe Hana", 1]);
    await tab.visit(seagull);
  }
}

for (const open of [byAddress, byCard]) {
  browserTest(`marks, notes and ticks outlast a hotel's opening ${open.name}`, async openTab => {
    const tab = await startWork(openTab);
    await open(await openTab(), () => carryOn(tab));
    await expectAllKept(tab);
  });
}

browserTest("a stamp outlasts a hotel's opening", async openTab => {
  const tab = await startWork(openTab);
  for (const [number, initial] of [[201, "d"], [202, "h"], [204, "e"], [102, "a"], [103, "b"]]) {
    await tab.typeOn(`Room ${number}`, initial);
  }

  await byAddress(await openTab(), async () => {
    await tab.click(".alarm");
    await tab.click(labeled("Skip to the end"));
  });

  await tab.visit(seagull);
  assert.equal(await tab.count(".stamp"), 1);
});

browserTest("work outlasts the opening of a tab that finds the save damaged", async openTab => {
  const tab = await startWork(openTab);
  await tab.run(() => {
    const save = JSON.parse(localStorage.getItem("roll-call"));
    localStorage.setItem("roll-call", JSON.stringify({ ...save, solved: [null] }));
  });

  await byAddress(await openTab(), () => carryOn(tab));
  await expectAllKept(tab);
});

// Has a tab click these the moment that it draws a match for `result`, before it can hear anything.
async function clickAtOnce(tab, result, selectors) {
  const watch = (result, selectors) =>
    new MutationObserver((_, observer) => {
      if (!document.querySelector(result)) return;
      observer.disconnect();
      const click = () => selectors.forEach(selector => document.querySelector(selector).click());
      scheduler.postTask(click, { priority: "user-blocking" });
    }).observe(document, { childList: true, subtree: true });
  const source = `(${watch})(...${JSON.stringify([result, selectors])})`;
  await tab.send("Page.enable");
  await tab.send("Page.addScriptToEvaluateOnNewDocument", { source });
}

browserTest("both tabs' work is kept if one is used the moment that it opens", async openTab => {
  const [tab, other] = [await startWork(openTab), await openTab()];
  await clickAtOnce(other, ".game.venue-insomnia", [spot("Room 101")]);
  await byAddress(other, () => carryOn(tab));
  await expectAllKept(tab);
  await tab.visit(insomnia);
  assert.equal(await tab.reads("Room 101"), "vacant");
});
