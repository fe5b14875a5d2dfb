#!/usr/bin/env node
// Prints the built site's template to PDF, and reads every cell back from the pages. A page test
// can't see this far: it has no pages, no margins, and no way to tell which ink is on top.
import assert from "node:assert/strict";
import { withTab } from "./support/chromium.mjs";
import { colorAt, isInBox, readPages } from "./support/pdf.mjs";
import { textsOf } from "./support/tab.mjs";

const papers = { A4: { width: 210, height: 297 }, Letter: { width: 215.9, height: 279.4 } };
const [black, white] = ["0 0 0", "1 1 1"];

// This has the longest sentence on a sheet, and mustn't show on the card.
const spider = { secondary: 18, struts: 3, thickness: 0.30000000000000004, direction: 300 };

// The smallest card, the tallest and the widest sheets, and the most sheets. `across` and `down`
// are where the card is divided, worked out by hand.
const layouts = [
  { diameter: 50, across: [0, 70], down: [0, 70] },
  { diameter: 200, across: [0, 110, 220], down: [0, 220] },
  { diameter: 200, obstruction: spider, across: [0, 110, 220], down: [0, 220] },
  { diameter: 360, across: [0, 190, 380], down: [0, 190, 380] },
  { diameter: 600, across: [0, 155, 310, 465, 620], down: [0, 207, 414, 620] },
];

const cells = Array.from({ length: 128 * 128 }, (_, cell) => [cell % 128, Math.floor(cell / 128)]);

// Quarters of the light as they're printed, in a patchwork that has every shade and no symmetry.
function shadeAt(column, row) {
  if (Math.hypot(column - 63.5, row - 63.5) > 64) return 0;
  return (Math.floor(column / 5) + Math.floor((column * row) / 90)) % 5;
}

function assertNear(found, wanted, tolerance, what) {
  const isNear = wanted.every((it, at) => Math.abs(found[at] - it) <= tolerance);
  assert(isNear, `${what} is ${found.map((it) => it.toFixed(2))}, and should be ${wanted}`);
}

// The key's squares are the only outlined fills, and go from the card's ink to a hole's.
function inksInKey(marks) {
  const squares = marks.filter((it, at) => it.isFill && isOutlineOf(marks[at + 1], it));
  const inks = squares.map((it) => it.color);
  assert.equal(new Set(inks).size, 5, "the key should have a different ink for each shade");
  assert.equal(inks[4], white, "a hole should be white");
  return inks;
}

function isOutlineOf(line, fill) {
  return line?.isFill === false && String(line.boxes) === String(fill.boxes);
}

// A printer would draw a mark that's thin or see-through too faintly to work from.
function checkStrength(marks) {
  for (const { isFill, opacity, lineWidth } of marks) {
    assert.equal(opacity, 1, "every mark should be solid");
    assert(isFill || lineWidth >= 0.1, `a line is only ${lineWidth} mm wide`);
  }
}

// Checks that a page shows just `part` of the card at full size, and returns the card's mark.
function checkCard(marks, inks, diameter, part) {
  checkStrength(marks);
  const size = diameter + 20;
  const card = marks.find((it) => it.color === inks[0]);
  assert(card, "nothing is drawn in the card's ink");
  const [left, top, right, bottom] = card.boxes[0];
  assertNear([right - left, bottom - top], [size, size], 0.05, "the card's size");

  // Chromium rounds a drawing's frame to whole pixels, of which there are 96 to an inch.
  const shown = card.clip.map((it, side) => it - (side % 2 === 0 ? left : top));
  assertNear(shown, part, 25.4 / 96, "the part that's shown");

  const inkAt = (x, y) => colorAt(marks, left + x, top + y);
  const onCard = (cellsIn) => 10 + (cellsIn * diameter) / 128;
  const underTicks = marks.filter((it) => it.boxes.length !== 360 || it.color !== black);
  for (const [column, row] of cells) {
    const [x, y] = [onCard(column + 0.5), onCard(row + 0.5)];
    if (!isInBox(shown, x, y)) continue;

    // The ticks cross the grid's corners, well outside the rim.
    const isFarOut = Math.hypot(x - size / 2, y - size / 2) > diameter / 2 + 6;
    const ink = colorAt(isFarOut ? underTicks : marks, left + x, top + y);
    assert.equal(ink, inks[shadeAt(column, row)], `the cell at ${column}, ${row}`);
  }

  // The arrow is at the middle of the top edge. It's narrow at its top, so it points outward.
  for (const [aside, y, ink] of [[0.3, 3.8, black], [1.8, 3.8, inks[0]], [1.8, 6.1, black]]) {
    for (const x of [size / 2 - aside, size / 2 + aside]) {
      if (isInBox(part, x, y)) assert.equal(inkAt(x, y), ink, `the arrow at ${x}, ${y}`);
    }
  }

  checkTicks(inkAt, inks[0], size / 2, shown);

  const frame = String(card.clip);
  const cuts = marks.find((it) => !it.isFill && String(it.clip) === frame);
  assert.equal(cuts?.color, black, "the cuts should be drawn in black");
  assertNear([cuts.lineWidth], [0.15], 0.005, "the cuts' width");
  const later = marks.slice(marks.indexOf(cuts)).filter((it) => String(it.clip) === frame);
  assert(later.every((it) => it.color === black), "no ink should cover the cuts");
  const inCells = (it, side) => ((it - (side % 2 === 0 ? left : top) - 10) * 128) / diameter;
  checkCuts(cuts.boxes.map((box) => box.map(inCells)));
  return card;
}

// Each degree has a tick, with card on either side of it, and only every fifth reaches farther in.
function checkTicks(inkAt, cardInk, middle, shown) {
  for (let degrees = 0; degrees < 360; degrees++) {
    const inner = degrees % 5 === 0 ? black : cardInk;
    for (const [past, inward, ink] of [[0, 1, black], [0.5, 1, cardInk], [0, 2.5, inner]]) {
      const angle = ((degrees + past) * Math.PI) / 180;
      const [x, y] = [Math.sin(angle), Math.cos(angle)].map((it) => middle - (middle - inward) * it);
      if (isInBox(shown, x, y)) assert.equal(inkAt(x, y), ink, `the dial at ${degrees + past}°`);
    }
  }
}

// A cell's left or top side is cut just where the shade changes. The lines are boxes, in cells.
function checkCuts(lines) {
  const found = [], wanted = [];
  for (const line of lines) {
    const [left, top, right, bottom] = line.map((it) => Math.round(it) + 0);
    assertNear(line, [left, top, right, bottom], 0.05, "a cut");
    for (let column = left; column < right; column++) found.push(`top of ${column}, ${top}`);
    for (let row = top; row < bottom; row++) found.push(`left of ${left}, ${row}`);
  }

  for (let row = 0; row <= 128; row++) {
    for (let column = 0; column <= 128; column++) {
      const shade = shadeAt(column, row);
      if (shade !== shadeAt(column, row - 1)) wanted.push(`top of ${column}, ${row}`);
      if (shade !== shadeAt(column - 1, row)) wanted.push(`left of ${column}, ${row}`);
    }
  }

  assert.deepEqual(found.sort(), wanted.sort(), "the cuts should go where the shade changes");
}

// Where a sheet's edge goes through a hole, its dashed line is all that shows where to trim.
function checkTrimLines(marks, [left, top, right, bottom]) {
  const steps = Array.from({ length: 100 }, (_, step) => (step + 0.5) / 100);
  const across = (y) => steps.map((share) => [left + share * (right - left), y]);
  const down = (x) => steps.map((share) => [x, top + share * (bottom - top)]);
  const sides = {
    left: down(left - 0.1),
    top: across(top - 0.1),
    right: down(right + 0.1),
    bottom: across(bottom + 0.1),
  };
  for (const [side, points] of Object.entries(sides)) {
    const isDashed = points.some(([x, y]) => colorAt(marks, x, y) === black);
    assert(isDashed, `the ${side} edge has no line to trim at`);
  }
}

function isBar({ color, boxes: [[left, , right]] }) {
  return color === black && Math.abs(right - left - 100) < 0.05;
}

function checkSheets(pages, { diameter, across, down }) {
  const columns = across.length - 1;
  assert.equal(pages.length, columns * (down.length - 1), "there should be a page for each sheet");
  for (const [index, marks] of pages.entries()) {
    const [row, column] = [Math.floor(index / columns), index % columns];
    const part = [across[column], down[row], across[column + 1], down[row + 1]];
    const card = checkCard(marks, inksInKey(marks), diameter, part);
    checkTrimLines(marks, card.clip);
    assert(marks.some(isBar), "each sheet should have a 100 mm bar");
  }
}

await withTab(process.env.SITE, 180, async (tab) => {
  for (const layout of layouts) {
    const { diameter, obstruction } = layout;

    // It's painted from inside the telescope, where left and right are the other way round.
    const mask = cells.map(([column, row]) => shadeAt(127 - column, row)).join("");
    await tab.open({ mask, setup: { diameter, obstruction, rotation: 40 } });
    await tab.click("Print template");

    // The advice makes the heading taller.
    await tab.until(`${textsOf(".sheet p")}[0]?.includes("on the dial")`);

    // While the dialog fades in, Chromium prints it as a group, which `readPages` can't see into.
    await tab.until(`document.getAnimations().length === 0`);
    let inks;
    for (const [name, paper] of Object.entries(papers)) {
      console.log(`${diameter} mm on ${name}`);
      const pages = readPages(await tab.print(paper));
      checkSheets(pages, layout);
      inks = inksInKey(pages[0]);
    }

    console.log(`${diameter} mm as a file`);
    await tab.openDownload(`mask-${diameter}mm.svg`, () => tab.click("Download SVG"));

    // Chromium stretches an SVG file to the nearest whole number of pixels.
    const size = diameter + 20, pixels = (size * 96) / 25.4;
    const pdf = await tab.print({ width: 700, height: 700 });
    const [page] = readPages(pdf, Math.round(pixels) / pixels);
    checkCard(page, inks, diameter, [0, 0, size, size]);
  }
});
