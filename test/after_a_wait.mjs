#!/usr/bin/env node
// A tab that has been busy can take a press before it has heard what another saved meanwhile.
import assert from "node:assert/strict";
import {
  byAddress, byCard, carryOn, expectAllKept, firstTick, startWork, whileBusy,
} from "./support/busy.mjs";
import { browserTest, insomnia, labeled, seagull, sleep, spot } from "./support/chromium.mjs";

// Has a tab click these the moment that it draws a match for `result`, before it can hear anything.
// It's armed in the page that's open, and in any that's loaded later, until the result is called.
async function clickAtOnce(tab, result, selectors) {
  const watch = (result, selectors) => {
    const click = () => selectors.forEach(selector => document.querySelector(selector).click());
    const observer = new MutationObserver(() => {
      if (!document.querySelector(result)) return;
      observer.disconnect();
      scheduler.postTask(click, { priority: "user-blocking" });
    });
    observer.observe(document, { childList: true, subtree: true });
  };

  const source = `(${watch})(...${JSON.stringify([result, selectors])})`;
  await tab.send("Page.enable");
  const script = { source, runImmediately: true };
  const { identifier } = await tab.send("Page.addScriptToEvaluateOnNewDocument", script);
  return () => tab.send("Page.removeScriptToEvaluateOnNewDocument", { identifier });
}

async function askingThePorter(tab, steps) {
  await tab.visit(insomnia);
  const button = await tab.pointOf(labeled("Ask the porter"));
  await tab.slowDown(12);
  await whileBusy(tab, () => void tab.clickAt(button), ".hinted", steps);
}

const eachKindOfWork = [spot("Room 101"), labeled("Notes"), spot("Room 102"), firstTick];

async function expectEachKind(tab) {
  const rooms = [await tab.reads("Room 101"), await tab.reads("Room 102")];
  const ticks = await tab.count(`${firstTick}:checked`);
  assert.deepEqual([...rooms, ticks], ["vacant", "blank, maybe vacant", 1]);
}

for (const [wait, result] of [
  [byAddress, ".game.venue-insomnia"],
  [byCard, ".game.venue-insomnia"],
  [askingThePorter, ".hinted"],
]) {
  browserTest(`both tabs' work is kept if one is used straight after ${wait.name}`, async openTab => {
    const [tab, other] = [await startWork(openTab), await openTab()];
    await clickAtOnce(other, result, eachKindOfWork);
    await wait(other, () => carryOn(tab));
    await expectEachKind(other);
    await expectAllKept(tab);
    await tab.visit(insomnia);
    await expectEachKind(tab);
  });
}

browserTest("a move that's undone the moment that a hotel opens can be redone", async openTab => {
  const tab = await openTab();
  await tab.visit(seagull);
  const felixIn401 = [spot("Street 1"), spot("Room 401")];
  const adaIn402 = [labeled("Unlisted: Ada"), spot("Room 402")];
  const moves = [...felixIn401, ...adaIn402, labeled("Undo"), firstTick];
  const disarm = await clickAtOnce(tab, ".game.venue-insomnia", moves);
  await tab.click(labeled("Hotels"));
  await tab.click("a.venue-insomnia");
  await tab.settle(".game.venue-insomnia");
  await sleep(1000);

  const shown = async () => [
    await tab.reads("Room 401"),
    await tab.reads("Room 402"),
    await tab.count(`${firstTick}:checked`),
  ];
  assert.deepEqual(await shown(), ["Felix", "blank", 1]);
  assert.equal(await tab.count(`${labeled("Redo")}:enabled`), 1);

  await disarm();
  await tab.visit(insomnia);
  assert.deepEqual(await shown(), ["Felix", "blank", 1]);
});

browserTest("work that's done the moment that a hotel opens outlasts leaving it", async openTab => {
  const tab = await openTab();
  await tab.visit("/?hotel=slippers&night=1");
  await clickAtOnce(tab, ".game.venue-insomnia", [...eachKindOfWork, "#leave"]);
  await tab.run(() => {
    const leave = Object.assign(document.createElement("button"), { id: "leave" });
    leave.onclick = () => location.replace("/icon.svg");
    document.head.append(leave);
  });

  await tab.click(labeled("Hotels"));
  await tab.clickAt(await tab.pointOf("a.venue-insomnia"));
  while (await tab.run(() => location.pathname !== "/icon.svg").catch(() => true)) await sleep(100);
  const later = await openTab();
  await later.visit(insomnia);
  await expectEachKind(later);
});
