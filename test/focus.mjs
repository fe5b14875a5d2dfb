#!/usr/bin/env node
// Checks the built site's focus rings. A page test can't read the outline that the browser draws.
import assert from "node:assert/strict";
import { withTab } from "./support/chromium.mjs";

const find = (selector) => `document.querySelector(${JSON.stringify(selector)})`;

function hasRing(tab, selector) {
  return tab.run(`getComputedStyle(${find(selector)}).outlineStyle !== "none"`);
}

function boxOf(tab, selector) {
  return tab.run(`${find(selector)}.getBoundingClientRect().toJSON()`);
}

async function dragMouse(tab, selector) {
  const { x, y, width, height } = await boxOf(tab, selector);
  for (const [type, share] of [["mousePressed", 0.5], ["mouseMoved", 0.7], ["mouseReleased", 0.7]]) {
    const at = { x: x + share * width, y: y + height / 2 };
    await tab.send("Input.dispatchMouseEvent", { type, ...at, button: "left", clickCount: 1 });
  }
}

await withTab(process.env.SITE, 120, async (tab) => {
  const screen = { width: 1280, height: 800, deviceScaleFactor: 1, mobile: false };
  await tab.send("Emulation.setDeviceMetricsOverride", screen);
  await tab.open({});
  await dragMouse(tab, "#opening");
  assert(await tab.run(`${find("#opening")}.matches(":focus")`), "the drag should take the focus");
  assert(!(await hasRing(tab, "#opening")), "painting with the mouse should draw no ring");
});
