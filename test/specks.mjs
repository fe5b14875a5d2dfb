#!/usr/bin/env node
// Photographs the built site's opening at many rotations, and looks at every pixel of it for specks
// that weren't painted. A page test can only ask for one pixel at a time.
import assert from "node:assert/strict";
import { withTab } from "./support/chromium.mjs";
import { element } from "./support/tab.mjs";

async function turnTo(tab, degrees) {
  await tab.enter("Rotation", degrees);
  await tab.until(element(`#opening .turned[transform="rotate(${-degrees})"]`));
}

// This runs in the page, since a browser can read a PNG file. The opening is 156 cells wide.
async function colorsInMiddle(png, cells) {
  const bytes = Uint8Array.from(atob(png), (it) => it.charCodeAt());
  const picture = await createImageBitmap(new Blob([bytes]));
  const { width, height } = picture;
  const canvas = new OffscreenCanvas(width, height).getContext("2d");
  canvas.drawImage(picture, 0, 0);
  const { data } = canvas.getImageData(0, 0, width, height);
  const colors = new Set();
  for (let pixel = 0; pixel < width * height; pixel++) {
    const distance = Math.hypot((pixel % width) - width / 2, pixel / width - height / 2);
    if (distance > (cells * width) / 156) continue;
    colors.add(data.slice(4 * pixel, 4 * pixel + 3).join(" "));
  }

  return [...colors].sort();
}

// Every color that shows within so many cells of the opening's middle.
async function colorsOnOpening(tab, cells) {
  const box = await tab.boxOf("#opening");
  const { data } = await tab.send("Page.captureScreenshot", { clip: { ...box, scale: 1 } });
  return tab.run(`(${colorsInMiddle})("${data}", ${cells})`);
}

const [dark, half, pale, clear] = ["111 106 104", "148 154 163", "185 200 217", "228 240 255"];

// The four shades that pass light meet all over this, in rows that end in different places.
const patchwork = Array.from({ length: 128 * 128 }, (_, cell) => {
  const [column, row] = [cell % 128, Math.floor(cell / 128)];
  return 1 + ((Math.floor(column / 5) + Math.floor((column * row) / 90)) % 4);
}).join("");

const masks = [
  { name: "the hexagon", saved: {}, cells: 53, colors: [clear] },
  { name: "a patchwork", saved: { mask: patchwork }, cells: 62, colors: [dark, half, pale, clear] },
];

// Each is a width, a height, and how many of the screen's pixels there are to one of the page's.
// None is a phone's, where a small star image lies over the opening.
const windows = [[1280, 800, 1], [1920, 1200, 1], [800, 1400, 2]];

await withTab(process.env.SITE, 180, async (tab) => {
  for (const { name, saved, cells, colors } of masks) {
    await tab.open(saved);
    for (const [width, height, density] of windows) {
      await tab.resize(width, height, density);
      for (const degrees of [145, 97, 0, 1, 30, 45, 90, 179]) {
        await turnTo(tab, degrees);
        const found = await colorsOnOpening(tab, cells);
        assert.deepEqual(found, colors, `${name} has specks at ${degrees}°, ${width} pixels wide`);
      }
    }
  }
});
