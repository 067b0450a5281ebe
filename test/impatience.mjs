#!/usr/bin/env node
// A press that's made while the porter is thinking reaches the page only once he has finished.
import assert from "node:assert/strict";
import { browserTest, insomnia, labeled, seagull, sleep } from "./support/chromium.mjs";

async function openOnPhone(openTab, address = insomnia, height = 844) {
  const tab = await openTab();
  await tab.resize(390, height);
  await tab.send("Emulation.setTouchEmulationEnabled", { enabled: true });
  await tab.visit(address);
  return tab;
}

// Taps "Ask the porter", and 0.7 seconds later takes the steps, which are given where it was. He's
// held up as he finishes, so that the wait is long enough on any machine.
async function whileAsking(tab, steps) {
  await tab.run(() => {
    const observer = new MutationObserver(() => {
      observer.disconnect();
      for (const until = performance.now() + 1500; performance.now() < until; );
    });
    observer.observe(document.querySelector(".desk"), { childList: true });
  });

  const button = await tab.pointOf(labeled("Ask the porter"));
  const asked = tab.tapAt(button);
  await sleep(700);
  await Promise.all([asked, steps(button)]);
  await tab.settle();
}

const glowing = tab =>
  tab.run(() => [...document.querySelectorAll(".spot.hinted")].map(it => it.ariaLabel).sort());

browserTest("a second tap doesn't choose “Show me”, but the next does", async openTab => {
  const tab = await openOnPhone(openTab);
  await whileAsking(tab, button => tab.tapAt(button));
  assert.deepEqual(await glowing(tab), ["Fern Landing 1: blank", "Iris Landing 1: blank"]);
  assert.equal(await tab.count(`${labeled("Undo")}:disabled`), 1);

  await tab.tapAt(await tab.pointOf(".desk p + .row > :first-child"));
  await tab.settle();
  for (const name of ["Fern", "Iris"]) assert.equal(await tab.reads(`${name} Landing 1`), "Felix");
});

browserTest("a second tap doesn't choose “Rub out”", async openTab => {
  const tab = await openOnPhone(openTab);
  await tab.typeOn("Room 401", "f");
  await whileAsking(tab, button => tab.tapAt(button));
  assert.deepEqual(await glowing(tab), ["Room 401: Felix"]);
});

// Each begins before the hint has appeared.
const earlyPresses = {
  "three taps": (tab, button) => Promise.all([0, 150, 300].map(async delay => {
    await sleep(delay);
    await tab.tapAt(button);
  })),
  "a click that's let go once the hint shows": async (tab, button) => {
    await tab.mouse("mousePressed", button);
    await tab.settle(".hinted");
    await tab.mouse("mouseReleased", button);
  },
  "a tap where “Thank you” will be": (tab, button) => tab.tapAt({ ...button, x: 350 }),
  "keys that reach the hint's button": tab =>
    Promise.all(["Tab", "Tab", "Tab", "Enter"].map(key => tab.press(key))),
};

const save = tab => tab.run(() => localStorage.getItem("roll-call"));

for (const [kind, press] of Object.entries(earlyPresses)) {
  browserTest(`the hint shows, and nothing is changed, after ${kind}`, async openTab => {
    const tab = await openOnPhone(openTab, seagull);
    await tab.typeOn("Room 101", "nkkn");
    const before = await save(tab);
    await whileAsking(tab, button => press(tab, button));
    assert.deepEqual([await glowing(tab), await save(tab)], [["Room 101: blank, not Kofi"], before]);
  });
}

browserTest("a second tap does nothing to a door that the hint scrolls under it", async openTab => {
  const tab = await openOnPhone(openTab, seagull, 500);
  await tab.typeOn("Room 203", "d");
  await tab.run(() => scrollBy(0, document.querySelector(".alarm").getBoundingClientRect().y - 30));
  const before = await save(tab);
  await whileAsking(tab, async button => {
    await tab.tapAt(button);
    assert(await tab.run(({ x, y }) => !!document.elementFromPoint(x, y).closest(".spot"), button));
  });
  assert.deepEqual([await glowing(tab), await save(tab)], [["Room 203: Dev"], before]);
  assert.equal(await tab.count(".spot[aria-pressed=true]"), 0);
});

browserTest("a tap on another control still counts while the porter is thinking", async openTab => {
  const tab = await openOnPhone(openTab, seagull);
  const notes = await tab.pointOf(labeled("Notes"));
  await whileAsking(tab, () => tab.tapAt(notes));
  assert.equal(await tab.count(`${labeled("Notes")}[aria-pressed=true]`), 1);
});
