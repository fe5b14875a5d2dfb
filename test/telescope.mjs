#!/usr/bin/env node
// Takes the built site through its heaviest work: a full comparison of masks that are open all over,
// behind the thickest struts, round a whole turn, with the companion at the end of its reach. The
// times are only printed, since other scripts run beside this one.
import assert from "node:assert/strict";
import { withTab } from "./support/chromium.mjs";

// Each number gives a different mask, and none has a blocked cell inside the rim.
function patchwork(number) {
  const cells = Array.from({ length: 128 * 128 }, (_, cell) => {
    const isInside = Math.hypot((cell % 128) - 63.5, Math.floor(cell / 128) - 63.5) <= 64;
    return isInside ? 1 + ((cell * (1 + (number % 3)) + Math.floor(number / 3)) % 4) : 0;
  });
  return cells.join("");
}

const shelf = Array.from({ length: 8 }, (_, at) => ({ digits: patchwork(at), name: `Kept ${at}` }));
const setup = {
  diameter: 50,
  obstruction: { secondary: 0, struts: 3, thickness: 5, direction: 0 },
  companion: { separation: 90, bearing: 60, faintness: 10 },
  rotation: 300,
};

const texts = (selector) => `[...document.querySelectorAll("${selector}")].map((it) => it.textContent)`;

await withTab(process.env.SITE, 180, async (tab) => {
  await tab.open({ shelf, mask: patchwork(8), setup });
  await tab.until(`${texts(".entry strong")}.length === 10 && ${texts(".recommendation")}.length`);

  // Nothing that was worked out for one telescope can be used for the next.
  const panels = { "An answer": texts(".verdict p"), "A full comparison": texts(".entry dd") };
  const before = await tab.run(`[${Object.values(panels)}].map(String)`);
  const start = performance.now();
  await tab.run(`{
    const field = document.querySelector('input[aria-label="Strut direction"]');
    field.value = "150";
    for (const kind of ["input", "change"]) field.dispatchEvent(new Event(kind, { bubbles: true }));
  }`);
  for (const [at, [name, panel]] of Object.entries(panels).entries()) {
    await tab.until(`String(${panel}) !== ${JSON.stringify(before[at])}`);
    console.log(`${name} took ${Math.round(performance.now() - start)} ms`);
  }

  const [through, inImage] = await tab.run(texts(".budget dd"));
  assert.equal(inImage, through, "the image should hold the light that's let through");

  const [best] = await tab.run(texts(".entry:last-of-type dd"));
  assert.deepEqual(await tab.run(texts(".recommendation b")), [`The least glare is at ${best}.`]);
  const labels = await tab.run(texts(".entry dt"));
  assert.equal(labels.filter((it) => it === "Best rotation").length, 9, "each mask has a rotation");
});
