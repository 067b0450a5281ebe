#!/usr/bin/env node
// A tab that's setting a puzzle doesn't hear what another saves, until it has finished.
import assert from "node:assert/strict";
import { byAddress, byCard, carryOn, expectAllKept, startWork } from "./support/busy.mjs";
import { browserTest, labeled, seagull } from "./support/chromium.mjs";

for (const open of [byAddress, byCard]) {
  browserTest(`marks, notes and ticks outlast a hotel's opening ${open.name}`, async openTab => {
    const tab = await startWork(openTab);
    await open(await openTab(), () => carryOn(tab));
    await expectAllKept(tab);
  });
}

browserTest("a stamp outlasts a hotel's opening", async openTab => {
  const tab = await startWork(openTab);
  for (const [number, initial] of [[201, "d"], [202, "h"], [204, "e"], [102, "a"], [103, "b"]]) {
    await tab.typeOn(`Room ${number}`, initial);
  }

  await byAddress(await openTab(), async () => {
    await tab.click(".alarm");
    await tab.click(labeled("Skip to the end"));
  });

  await tab.visit(seagull);
  assert.equal(await tab.count(".stamp"), 1);
});

browserTest("work outlasts the opening of a tab that finds the save damaged", async openTab => {
  const tab = await startWork(openTab);
  await tab.run(() => {
    const save = JSON.parse(localStorage.getItem("roll-call"));
    localStorage.setItem("roll-call", JSON.stringify({ ...save, solved: [null] }));
  });

  await byAddress(await openTab(), () => carryOn(tab));
  await expectAllKept(tab);
});
