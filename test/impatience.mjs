#!/usr/bin/env node
// A press that's made while the porter is thinking reaches the page only once he has finished.
import assert from "node:assert/strict";
import { browserTest, insomnia, labeled, sleep } from "./support/chromium.mjs";

async function openOnPhone(openTab) {
  const tab = await openTab();
  await tab.resize(390, 844);
  await tab.send("Emulation.setTouchEmulationEnabled", { enabled: true });
  await tab.visit(insomnia);
  return tab;
}

// Taps "Ask the porter", and 0.7 seconds later takes the steps, which are given where it was. He's
// held up as he finishes, so that the wait is long enough on any machine.
async function whileAsking(tab, steps) {
  await tab.run(() => {
    const observer = new MutationObserver(() => {
      observer.disconnect();
      for (const until = performance.now() + 2000; performance.now() < until; );
    });
    observer.observe(document.querySelector(".desk"), { childList: true });
  });

  const button = await tab.pointOf(labeled("Ask the porter"));
  const asked = tab.tapAt(button);
  await sleep(700);
  await Promise.all([asked, steps(button)]);
  await tab.settle();
}

const namesOf = (tab, selector) =>
  tab.run(selector => [...document.querySelectorAll(selector)].map(it => it.ariaLabel), selector);
const glowing = tab => namesOf(tab, ".spot.hinted");
const firstHint = ["Iris Landing 1: blank", "Fern Landing 1: blank"];

browserTest("a second tap doesn't choose “Show me”, but the next does", async openTab => {
  const tab = await openOnPhone(openTab);
  await whileAsking(tab, button => tab.tapAt(button));
  assert.deepEqual((await glowing(tab)).sort(), firstHint.sort());
  assert.equal(await tab.count(`${labeled("Undo")}:disabled`), 1);

  await tab.tapAt(await tab.pointOf(".desk p + .row > :first-child"));
  await tab.settle();
  for (const name of ["Fern", "Iris"]) assert.equal(await tab.reads(`${name} Landing 1`), "Felix");
});

browserTest("a second tap doesn't choose “Rub out”", async openTab => {
  const tab = await openOnPhone(openTab);
  await tab.typeOn("Room 401", "f");
  await whileAsking(tab, button => tab.tapAt(button));
  assert.deepEqual(await glowing(tab), ["Room 401: Felix"]);
});
