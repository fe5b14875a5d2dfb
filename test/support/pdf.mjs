// Reads the straight-sided shapes in a PDF that Chromium wrote. Text is left out. Lengths come out
// in millimeters from the page's top left, and a box is [left, top, right, bottom].
import { inflateSync } from "node:zlib";

// Each page is a list of marks, in the order that they're painted. Lengths are divided by `zoom`.
export function readPages(pdf, zoom = 1) {
  const text = pdf.toString("latin1");
  const pages = text.matchAll(/\/MediaBox \[0 0 (\S+) (\S+)\][^]*?\/Contents (\d+) 0 R/g);
  return [...pages].map(([, width, height, number]) => {
    const head = new RegExp(`\\n${number} 0 obj\\n[^]*?/Length (\\d+)>> stream\\n`).exec(text);
    const start = head.index + head[0].length;
    const content = inflateSync(pdf.subarray(start, start + Number(head[1]))).toString("latin1");
    const drawing = content.replace(/BT\n[^]*?\nET/g, "");
    return readMarks(drawing, Number(width), Number(height), zoom, text);
  });
}

// What a name such as /G3 sets. Chromium names each of these for the number of its object.
function readPen(text, name) {
  const [object] = new RegExp(`\\n${name.slice(2)} 0 obj\\n<<[^>]*>>`).exec(text);
  const number = (key) => Number(new RegExp(`/${key} ([\\d.]+)`).exec(object)?.[1]);
  return { opacity: number("ca"), lineWidth: number("LW") };
}

function readMarks(content, width, height, zoom, text) {
  const unit = 25.4 / 72 / zoom;
  const marks = [], outer = [];
  const paper = [0, 0, width * unit, height * unit];
  let state = { matrix: [unit, 0, 0, -unit, 0, height * unit], clip: paper };
  let shapes = [];
  for (const line of content.split("\n")) {
    const words = line.split(" ");
    const [a, b, c, d, e, f] = words.map(Number);
    const operator = words.at(-1);
    const at = (x, y) => transformed(state.matrix, x, y);
    if (operator === "q") outer.push({ ...state });
    else if (operator === "Q") state = outer.pop();
    else if (operator === "cm") state.matrix = combined(state.matrix, [a, b, c, d, e, f]);
    else if (operator === "rg") state.color = words.slice(-4, -1).join(" ");
    else if (operator === "gs") state.pen = readPen(text, words.at(-2));
    else if (operator === "m") shapes.push([at(a, b)]);
    else if (operator === "l") shapes.at(-1).push(at(a, b));
    else if (operator === "re") shapes.push(corners(a, b, c, d).map((it) => at(...it)));
    else if (operator === "n") state.clip = overlap(state.clip, boxOf(shapes.splice(0).flat()));
    else if (["f", "f*", "S"].includes(operator)) {
      const { color, clip, pen, matrix } = state;
      const ink = { color, opacity: pen.opacity, lineWidth: pen.lineWidth * Math.abs(matrix[0]) };
      marks.push({ isFill: operator !== "S", ...ink, clip, shapes, boxes: shapes.map(boxOf) });
      shapes = [];
    }
  }

  return marks;
}

function corners(x, y, width, height) {
  return [[x, y], [x + width, y], [x + width, y + height], [x, y + height]];
}

function transformed([a, b, c, d, e, f], x, y) {
  return [a * x + c * y + e, b * x + d * y + f];
}

function combined(outer, [a, b, c, d, e, f]) {
  const turned = [...outer.slice(0, 4), 0, 0];
  return [...transformed(turned, a, b), ...transformed(turned, c, d), ...transformed(outer, e, f)];
}

function boxOf(points) {
  const [xs, ys] = [points.map((it) => it[0]), points.map((it) => it[1])];
  return [Math.min(...xs), Math.min(...ys), Math.max(...xs), Math.max(...ys)];
}

function overlap(a, b) {
  return [Math.max(a[0], b[0]), Math.max(a[1], b[1]), Math.min(a[2], b[2]), Math.min(a[3], b[3])];
}

export function isInBox(box, x, y) {
  return box[0] <= x && x < box[2] && box[1] <= y && y < box[3];
}

// A point is inside if a ray to its right crosses the outline an odd number of times.
function isInShape(shape, x, y) {
  const crossings = shape.filter(([x1, y1], index) => {
    const [x2, y2] = shape.at(index - 1);
    return y1 > y !== y2 > y && x < x1 + ((y - y1) / (y2 - y1)) * (x2 - x1);
  });
  return crossings.length % 2 === 1;
}

// The color of the last fill that shows at a point.
export function colorAt(marks, x, y) {
  const covers = ({ shapes, boxes }) =>
    shapes.some((it, at) => isInBox(boxes[at], x, y) && isInShape(it, x, y));
  return marks.findLast((mark) => mark.isFill && isInBox(mark.clip, x, y) && covers(mark))?.color;
}
