// Where the template lands on paper, in millimeters, as the browser lays it out.
import test_tabs { BoundingBox, BrowserTab, css }
import ./helpers { open_template, pixels_per_millimeter }
import ./rules/mask { Mask, Shade }

with test_tabs

// A block of cells for each shade. They differ in place and shape, so that any mirror, turn or
// shift of the drawing moves them.
data Block { shade: Shade, left: Int, top: Int, right: Int, bottom: Int }

const blocks = [
  Block { shade: :dark, left: 22, top: 25, right: 52, bottom: 41 },
  Block { shade: :half, left: 81, top: 19, right: 99, bottom: 55 },
  Block { shade: :pale, left: 15, top: 70, right: 40, bottom: 97 },
  Block { shade: :clear, left: 47, top: 60, right: 108, bottom: 109 },
]

const mask_of_blocks = Mask.drawn(cell => {
  (column, row) = (cell % 128, cell / 128)
  blocks.first_where(it => it.left <= column < it.right and it.top <= row < it.bottom)?.shade
    else :blocked
})

// The mask is turned on the bench, which mustn't turn the template.
const rotation = 40

// The telescope, and where the card is cut into columns and rows of sheets, worked out by hand.
data Layout { diameter: Int, across: List<Int>, down: List<Int> }

const layouts = [
  Layout { diameter: 50, across: [0, 70], down: [0, 70] },
  Layout { diameter: 200, across: [0, 110, 220], down: [0, 220] },
  Layout { diameter: 203, across: [0, 112, 223], down: [0, 112, 223] },
  Layout { diameter: 600, across: [0, 155, 310, 465, 620], down: [0, 207, 414, 620] },
]

// A box's left, top, right and bottom, from the corner of `origin`, at `scale` pixels to the unit.
fn edges(box: BoundingBox, origin: BoundingBox, scale: F64 = pixels_per_millimeter) -> List<F64> {
  (left, top) = (box.x - origin.x, box.y - origin.y)
  [left, top, left + box.width, top + box.height].map(pixels => pixels / scale)
}

// This allows a twentieth of a millimeter, which is an eighth of the smallest cell.
fn expect_edges(found: [F64], wanted: [F64]) {
  for side, edge in found { expect edge.is_near(wanted[side], 0.05) }
}

// Checks the cells, the cut lines, the arrow and the ticks of the card that's drawn in `drawing`.
// It's seen from the sky, so what was painted on the left is on the right.
fn expect_card(tab: BrowserTab, drawing: Str, diameter: Int, scale: F64) {
  card = tab.bounding_box(css("{drawing} .card-stock"))
  size = F64(diameter + 20)
  expect_edges(edges(card, card, scale), [0.0, 0.0, size, size])
  for block in blocks {
    ink = tab.bounding_box(css("{drawing} .ink-{block.shade.name}"))
    lines = [128 - block.right, block.top, 128 - block.left, block.bottom]
    expect_edges(edges(ink, card, scale), lines.map(it => 10.0 + F64(it * diameter) / 128.0))
  }

  cuts = tab.bounding_box(css("{drawing} .cuts"))
  expect_edges(
    edges(cuts, card, scale),
    [20, 19, 113, 109].map(it => 10.0 + F64(it * diameter) / 128.0),
  )

  arrow = tab.bounding_box(css("{drawing} .arrow"))
  expect_edges(edges(arrow, card, scale), [size / 2.0 - 2.5, 3.0, size / 2.0 + 2.5, 6.4])
  ticks = tab.bounding_box(css("{drawing} .ticks"))
  expect_edges(edges(ticks, card, scale), [0.4, 0.4, size - 0.4, size - 0.4])
}

test "each sheet shows the part of the card that its heading names, at full size" {
  set_time_limit(120s)
  Layout { diameter, across, down } = layouts[each(0..4)]
  tab = open_template(diameter, mask: mask_of_blocks, rotation: rotation)
  tab.set_printing(true)
  columns = across.size - 1
  count = columns * (down.size - 1)
  expect tab.count(css(".sheet")) == count
  for index in 0..count {
    (row, column) = (index / columns, index % columns)
    sheet = ".sheet:nth-of-type({index + 1})"
    expect tab.texts(css("{sheet} header > *")) == [
      "Mask for a {diameter} mm telescope",
      "Sheet {index + 1} of {count}: row {row + 1}, column {column + 1}",
    ]

    tile = tab.bounding_box(css("{sheet} .tile"))
    part = [across[column], down[row], across[column + 1], down[row + 1]]
    card = tab.bounding_box(css("{sheet} .card-stock"))
    expect_edges(edges(tile, card), part.map(it => F64(it)))
    expect_card(tab, sheet, diameter, pixels_per_millimeter)
  }
}

test "the preview has the same card, and its seams are where the sheets meet" {
  Layout { diameter, across, down } = layouts[each(1, 3)]
  tab = open_template(diameter, mask: mask_of_blocks, rotation: rotation)
  preview = tab.bounding_box(css("#card"))
  scale = preview.width / F64(diameter + 20)
  expect_card(tab, "#card", diameter, scale)

  columns = across.size - 1
  seams = tab.bounding_boxes(css("#card .seam"))
  expect seams.size == columns * (down.size - 1)
  for index, seam in seams {
    (row, column) = (index / columns, index % columns)
    part = [across[column], down[row], across[column + 1], down[row + 1]]
    expect_edges(edges(seam, preview, scale), part.map(it => F64(it)))
  }
}
