#!/usr/bin/env node
// Takes the built site through its largest history: more than a hundred changes to masks that
// don't pack at all, beside a full shelf.
import assert from "node:assert/strict";
import { withTab } from "./support/chromium.mjs";
import { drawn, fullShelf } from "./support/masks.mjs";

// No cell is in the same shade as the one before it, and each number gives a different mask.
function patchwork(number) {
  return drawn((cell) => (cell * (1 + (number % 4)) + Math.floor(number / 4)) % 5);
}

const shelf = fullShelf(patchwork);

await withTab(process.env.SITE, 180, async (tab) => {
  async function checkMask(change) {
    const saved = JSON.parse(await tab.run("localStorage.mask"));
    assert(saved === shelf[change % 8].digits, `the mask should be as it was after change ${change}`);
  }

  await tab.open({ shelf });
  for (let change = 1; change <= 103; change++) await tab.click(`Edit Kept ${change % 8}`);

  await tab.open({});
  for (let change = 102; change >= 3; change--) {
    await tab.click("Undo");
    await checkMask(change);
  }

  assert(await tab.isDisabled("Undo"), "Undo should stop after a hundred steps");
  await tab.open({});
  for (let change = 4; change <= 103; change++) {
    await tab.click("Redo");
    await checkMask(change);
  }

  assert(await tab.isDisabled("Redo"), "Redo should stop at the last change");

  // Another tab hears of each write by itself, and mustn't have the new mask without its history.
  await tab.run(`{
    const { setItem } = Storage.prototype;
    window.written = [];
    Storage.prototype.setItem = function (key, text) {
      written.push(key);
      setItem.call(this, key, text);
    };
  }`);
  await tab.click("Undo");
  assert.deepEqual(await tab.run("written"), ["history", "mask"]);
});
