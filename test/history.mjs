#!/usr/bin/env node
// Takes the built site through its largest history: more than a hundred changes to masks that
// don't pack at all, beside a full shelf.
import assert from "node:assert/strict";
import { withTab } from "./support/chromium.mjs";

// No cell is in the same shade as the one before it, and each number gives a different mask.
function patchwork(number) {
  const cells = Array.from({ length: 128 * 128 }, (_, cell) => {
    const isInside = Math.hypot((cell % 128) - 63.5, Math.floor(cell / 128) - 63.5) <= 64;
    return isInside ? (cell * (1 + (number % 4)) + Math.floor(number / 4)) % 5 : 0;
  });
  return cells.join("");
}

const shelf = Array.from({ length: 8 }, (_, at) => ({ digits: patchwork(at), name: `Kept ${at}` }));
const button = (label) => `document.querySelector('button[aria-label="${label}"]')`;

await withTab(process.env.SITE, 180, async (tab) => {
  const click = (label) => tab.run(`${button(label)}.click()`);
  const isOff = (label) => tab.run(`${button(label)}.disabled`);

  async function checkMask(change) {
    const saved = JSON.parse(await tab.run("localStorage.mask"));
    assert(saved === shelf[change % 8].digits, `the mask should be as it was after change ${change}`);
  }

  await tab.open({ shelf });
  for (let change = 1; change <= 103; change++) await click(`Edit Kept ${change % 8}`);

  await tab.open({});
  for (let change = 102; change >= 3; change--) {
    await click("Undo");
    await checkMask(change);
  }

  assert(await isOff("Undo"), "Undo should stop after a hundred steps");
  await tab.open({});
  for (let change = 4; change <= 103; change++) {
    await click("Redo");
    await checkMask(change);
  }

  assert(await isOff("Redo"), "Redo should stop at the last change");

  // Another tab hears of each write by itself, and mustn't have the new mask without its history.
  await tab.run(`{
    const { setItem } = Storage.prototype;
    window.written = [];
    Storage.prototype.setItem = function (key, text) {
      written.push(key);
      setItem.call(this, key, text);
    };
  }`);
  await click("Undo");
  assert.deepEqual(await tab.run("written"), ["history", "mask"]);
});
