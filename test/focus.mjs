#!/usr/bin/env node
// Checks the built site's focus rings. A page test can't read the outline that the browser draws.
import assert from "node:assert/strict";
import { withTab } from "./support/chromium.mjs";

const find = (selector) => `document.querySelector(${JSON.stringify(selector)})`;

function hasRing(tab, selector) {
  return tab.run(`getComputedStyle(${find(selector)}).outlineStyle !== "none"`);
}

function boxOf(tab, selector) {
  return tab.run(`${find(selector)}.getBoundingClientRect().toJSON()`);
}

async function dragMouse(tab, selector) {
  const { x, y, width, height } = await boxOf(tab, selector);
  for (const [type, share] of [["mousePressed", 0.5], ["mouseMoved", 0.7], ["mouseReleased", 0.7]]) {
    const at = { x: x + share * width, y: y + height / 2 };
    await tab.send("Input.dispatchMouseEvent", { type, ...at, button: "left", clickCount: 1 });
  }
}

// A finger's drag doesn't move the focus, but its tap does.
async function tap(tab, selector) {
  const { x, y, width, height } = await boxOf(tab, selector);
  const at = { x: x + 0.6 * width, y: y + height / 2 };
  await tab.send("Input.dispatchTouchEvent", { type: "touchStart", touchPoints: [at] });
  await tab.send("Input.dispatchTouchEvent", { type: "touchEnd", touchPoints: [] });
  await tab.until(`${find(selector)}.matches(":focus")`);
}

async function press(tab, key, windowsVirtualKeyCode) {
  for (const type of ["rawKeyDown", "keyUp"]) {
    await tab.send("Input.dispatchKeyEvent", { type, key, code: key, windowsVirtualKeyCode });
  }
}

// Reaches a drawing with Tab, or presses an arrow key if it has the focus already.
async function useKeyboard(tab, selector) {
  const hasFocus = () => tab.run(`${find(selector)}.matches(":focus")`);
  if (await hasFocus()) return press(tab, "ArrowLeft", 37);
  while (!(await hasFocus())) await press(tab, "Tab", 9);
}

const ways = { mouse: dragMouse, finger: tap, keyboard: useKeyboard };

// Whatever came before, a drawing has a ring just when it was last used by the keyboard.
async function checkRings(tab, selector) {
  for (const first of Object.keys(ways)) {
    for (const second of Object.keys(ways)) {
      await tab.open({});
      for (const way of [first, second]) {
        await ways[way](tab, selector);
        const what = `${selector}, by ${first} and then ${second}, is wrong after the ${way}`;
        assert(await tab.run(`${find(selector)}.matches(":focus")`), `${selector} has no focus`);
        assert.equal(await hasRing(tab, selector), way === "keyboard", what);
      }
    }
  }
}

// The ring is a circle, and every corner of each letter's box is at least two pixels inside it.
async function checkLetters(tab) {
  await tab.open({});
  await useKeyboard(tab, "#opening");
  const { x, y, width } = await boxOf(tab, "#opening");
  const offset = await tab.run(`parseFloat(getComputedStyle(${find("#opening")}).outlineOffset)`);
  for (const [at, letter] of [..."NESW"].entries()) {
    const { left, top, right, bottom } = await boxOf(tab, `#opening text:nth-of-type(${at + 1})`);
    for (const corner of [[left, top], [right, top], [left, bottom], [right, bottom]]) {
      const distance = Math.hypot(corner[0] - x - width / 2, corner[1] - y - width / 2);
      assert(distance + 2 <= width / 2 + offset, `the ring is too near ${letter}`);
    }
  }
}

await withTab(process.env.SITE, 180, async (tab) => {
  function resize(width, height) {
    const screen = { width, height, deviceScaleFactor: 1, mobile: false };
    return tab.send("Emulation.setDeviceMetricsOverride", screen);
  }

  await resize(1280, 800);
  await tab.open({});
  const drawings = await tab.run(`[...document.querySelectorAll("svg[tabindex]")].map((it) => it.id)`);
  assert.deepEqual(drawings, ["opening", "sky"]);
  for (const id of drawings) await checkRings(tab, `#${id}`);

  for (const [width, height] of [[320, 640], [1280, 800], [1920, 1200]]) {
    await resize(width, height);
    await checkLetters(tab);
  }
});
