#!/usr/bin/env node
// High contrast takes away shadows and gradients, and repaints text. These tests read the pixels.
import assert from "node:assert/strict";
import { browserTest, labeled, seagull, spot } from "./support/chromium.mjs";

// The share of an element's pixels that turn plainly lighter or darker, for each of the selectors.
async function changes(tab, selectors, steps) {
  const before = await tab.pictures(selectors);
  await steps();
  return (await tab.pictures(selectors)).map((pixels, which) => {
    const changed = pixels.filter((pixel, at) => Math.abs(pixel - before[which][at]) > 80);
    return changed.length / pixels.length;
  });
}

// Asks for a hint and dismisses it. It has to have stood out on just `meant`, and on none of `others`.
async function expectHinted(tab, meant, others) {
  await tab.click(labeled("Ask the porter"));
  const all = [...meant, ...others];
  const shares = await changes(tab, all, () => tab.click(".desk p + .row > :last-child"));
  assert.deepEqual(all.filter((_, at) => shares[at] > 0.1), meant);
  assert.deepEqual(all.filter((_, at) => shares[at] < 0.02), others);
}

// Each has to differ plainly from what's behind it.
async function expectSeen(tab, selectors) {
  const hide = selectors => {
    for (const selector of selectors) document.querySelector(selector).style.visibility = "hidden";
  };
  const shares = await changes(tab, selectors, () => tab.run(hide, selectors));
  assert.deepEqual(selectors.filter((_, at) => shares[at] < 0.03), []);
}

const rooms = numbers => numbers.map(number => spot(`Room ${number}`));
const landing = places => places.map(place => spot(`Rose Landing ${place}`));
const statement = row => `.statements li:nth-child(${row})`;

for (const scheme of ["light", "dark"]) {
  const contrastTest = (title, steps) =>
    browserTest(`${title}, in ${scheme} forced colors`, async openTab => {
      const tab = await openTab();
      const features = [
        { name: "forced-colors", value: "active" },
        { name: "prefers-color-scheme", value: scheme },
        { name: "prefers-reduced-motion", value: "reduce" },
      ];
      await tab.send("Emulation.setEmulatedMedia", { features });
      await tab.visit(seagull);
      await steps(tab);
    });

  contrastTest("wrong marks stand out", async tab => {
    await tab.typeOn("Room 101", "a");
    await tab.typeOn("Room 102", "k");
    await expectHinted(tab, rooms([101, 102]), rooms([103, 201]));
  });

  contrastTest("a hint's spots and its statement stand out", async tab => {
    await tab.typeOn("Rose Landing 1", "e");
    const meant = [...landing([3, 4, 5]), ...rooms([101, 102]), statement(1)];
    await expectHinted(tab, meant, [...landing([1, 2]), ...rooms([103]), statement(2)]);
  });

  contrastTest("a “not” is struck through, and a “maybe” isn't", async tab => {
    await tab.typeOn("Room 201", "ndhhn");
    const notes = [".jotting.denied", ".jotting.maybe"];
    const unstrike = () => {
      for (const note of document.querySelectorAll(".jotting")) note.style.backgroundImage = "none";
    };
    const [not, maybe] = await changes(tab, notes, () => tab.run(unstrike));
    assert.deepEqual([not > 0.05, maybe], [true, 0]);
  });

  contrastTest("smudges and stairs show", async tab => {
    const smudges = [3, 6].map(line => `.roll li:nth-child(${line}) .smudge`);
    const stairs = ["Rose Landing", "Street"].map(it => `[aria-label^='Send the ${it}'] svg`);
    await expectSeen(tab, [...smudges, ...stairs]);
  });

  contrastTest("every word and sign on the board shows", async tab => {
    await tab.typeOn("Room 201", "ndhhn");
    await tab.click(spot("Street 5"));
    const label = () => {
      const parts = document.querySelectorAll(".spot svg > text, .caption, .jotting, .stairs svg");
      return [...parts].map((part, at) => {
        part.dataset.part = `${at}: ${part.textContent}`;
        return `[data-part='${part.dataset.part}']`;
      });
    };
    await expectSeen(tab, await tab.run(label));
  });

  contrastTest("the cues to scroll show", async tab => {
    await tab.resize(390, 800);
    await tab.visit(seagull);
    await expectSeen(tab, [".cue.left path", ".cue.right path"]);
  });
}
