#!/usr/bin/env node
// Checks the built site's focus rings. A page test can't read the outline that the browser draws.
import assert from "node:assert/strict";
import { withTab } from "./support/chromium.mjs";
import { element } from "./support/tab.mjs";

function hasRing(tab, selector) {
  return tab.run(`getComputedStyle(${element(selector)}).outlineStyle !== "none"`);
}

async function dragMouse(tab, selector) {
  const { x, y, width, height } = await tab.boxOf(selector);
  for (const [type, share] of [["mousePressed", 0.5], ["mouseMoved", 0.7], ["mouseReleased", 0.7]]) {
    const at = { x: x + share * width, y: y + height / 2 };
    await tab.send("Input.dispatchMouseEvent", { type, ...at, button: "left", clickCount: 1 });
  }
}

// A finger's drag doesn't move the focus, but its tap does.
async function tap(tab, selector) {
  const { x, y, width, height } = await tab.boxOf(selector);
  const at = { x: x + 0.6 * width, y: y + height / 2 };
  await tab.send("Input.dispatchTouchEvent", { type: "touchStart", touchPoints: [at] });
  await tab.send("Input.dispatchTouchEvent", { type: "touchEnd", touchPoints: [] });
  await tab.until(`${element(selector)}.matches(":focus")`);
}

// Reaches a drawing with Tab, or presses an arrow key if it has the focus already.
async function useKeyboard(tab, selector) {
  const hasFocus = () => tab.run(`${element(selector)}.matches(":focus")`);
  if (await hasFocus()) return tab.press("ArrowLeft");
  while (!(await hasFocus())) await tab.press("Tab");
}

const ways = { mouse: dragMouse, finger: tap, keyboard: useKeyboard };

// Whatever came before, a drawing has a ring just when it was last used by the keyboard.
async function checkRings(tab, selector) {
  for (const first of Object.keys(ways)) {
    for (const second of Object.keys(ways)) {
      await tab.open({});
      for (const way of [first, second]) {
        await ways[way](tab, selector);
        const what = `${selector}, by ${first} and then ${second}, is wrong after the ${way}`;
        assert(await tab.run(`${element(selector)}.matches(":focus")`), `${selector} has no focus`);
        assert.equal(await hasRing(tab, selector), way === "keyboard", what);
      }
    }
  }
}

// The ring is a circle, and every corner of each letter's box is at least two pixels inside it.
async function checkLetters(tab) {
  await tab.open({});
  await useKeyboard(tab, "#opening");
  const { x, y, width } = await tab.boxOf("#opening");
  const style = `getComputedStyle(${element("#opening")})`;
  const offset = await tab.run(`parseFloat(${style}.outlineOffset)`);
  for (const [at, letter] of [..."NESW"].entries()) {
    const { left, top, right, bottom } = await tab.boxOf(`#opening text:nth-of-type(${at + 1})`);
    for (const corner of [[left, top], [right, top], [left, bottom], [right, bottom]]) {
      const distance = Math.hypot(corner[0] - x - width / 2, corner[1] - y - width / 2);
      assert(distance + 2 <= width / 2 + offset, `the ring is too near ${letter}`);
    }
  }
}

await withTab(process.env.SITE, 180, async (tab) => {
  await tab.resize(1280, 800);
  await tab.open({});
  const drawings = await tab.run(`[...document.querySelectorAll("svg[tabindex]")].map((it) => it.id)`);
  assert.deepEqual(drawings, ["opening", "sky"]);
  for (const id of drawings) await checkRings(tab, `#${id}`);

  for (const [width, height] of [[320, 640], [1280, 800], [1920, 1200]]) {
    await tab.resize(width, height);
    await checkLetters(tab);
  }
});
