#!/usr/bin/env node
// Times the built site's heaviest work: a full comparison of masks that are open all over, behind
// the thickest struts, round a whole turn, with the companion at the end of its reach. The answers
// are checked, but the times are only printed, since other scripts run beside this one.
import assert from "node:assert/strict";
import { withTab } from "./support/chromium.mjs";
import { drawn, fullShelf } from "./support/masks.mjs";
import { textsOf } from "./support/tab.mjs";

// Each number gives a different mask, and none has a blocked cell inside the rim.
function patchwork(number) {
  return drawn((cell) => 1 + ((cell * (1 + (number % 3)) + Math.floor(number / 3)) % 4));
}

const setup = {
  diameter: 50,
  obstruction: { secondary: 0, struts: 3, thickness: 5, direction: 0 },
  companion: { separation: 90, bearing: 60, faintness: 10 },
  rotation: 300,
};

await withTab(process.env.SITE, 180, async (tab) => {
  await tab.open({ shelf: fullShelf(patchwork), mask: patchwork(8), setup });
  await tab.until(`${textsOf(".entry strong")}.length === 10`);
  await tab.until(`${textsOf(".recommendation")}.length`);

  // Nothing that was worked out for one telescope can be used for the next.
  const panels = { "An answer": textsOf(".verdict p"), "A full comparison": textsOf(".entry dd") };
  const before = await tab.run(`[${Object.values(panels)}].map(String)`);
  const start = performance.now();
  await tab.enter("Strut direction", 150);
  for (const [at, [name, panel]] of Object.entries(panels).entries()) {
    await tab.until(`String(${panel}) !== ${JSON.stringify(before[at])}`);
    console.log(`${name} took ${Math.round(performance.now() - start)} ms`);
  }

  const [through, inImage] = await tab.texts(".budget dd");
  assert.equal(inImage, through, "the image should hold the light that's let through");

  const [best] = await tab.texts(".entry:last-of-type dd");
  assert.deepEqual(await tab.texts(".recommendation b"), [`The least glare is at ${best}.`]);
  const labels = await tab.texts(".entry dt");
  assert.equal(labels.filter((it) => it === "Best rotation").length, 9, "each mask has a rotation");
});
