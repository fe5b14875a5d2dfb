import ./samples { patchwork }
import ./svg_readers { cells_in_file, from_behind, shapes_in }

test "the file reproduces every painted cell, once its print faces the sky" (
  first: Shade,
  rest: List<Shade>,
  diameter: Diameter,
) {
  mask = patchwork(first, rest)
  expect from_behind(cells_in_file(Template.of(mask, diameter).svg())) == mask.cells
}

test "the file is in millimeters, and its 128 cells span the telescope's diameter" {
  svg = Template.of(Mask.filled(:clear), 203).svg()
  expect svg.contains(`width="223mm" height="223mm" viewBox="0 0 223 223"`)
  expect svg.contains(`transform="translate(10 10) scale(1.5859375)"`)
  expect svg.contains(`id="dial" transform="translate(111.5 111.5)"`)
  expect svg.contains(`id="arrow" d="M0.000 -108.500L2.500 -105.100L-2.500 -105.100z"`)
}

// This follows the print onto the telescope without looking at how it was flipped. The one hole is
// painted 40.5 cells left of the middle and 20.5 above it, so at 0° it's to the east and north.
test "with any tick toward north, a hole is where the opening shows it at that rotation" {
  template =
    Template.of(Mask.drawn(cell => if cell == 43 * 128 + 23 { :clear } else { :blocked }), 128)
  printed = cells_in_file(template.svg()).find(:clear) else panic("there's a hole")
  (right, down) = (F64(printed % 128) - 63.5, F64(printed / 128) - 63.5)
  for rotation, corners in shapes_in(template.dial.ticks) {
    (x, y) = (corners[1].0 + corners[2].0, corners[1].1 + corners[2].1)

    // From the sky, east is a quarter turn clockwise from north.
    (north, east) = ((right * x + down * y) / x.hypot(y), (down * x - right * y) / x.hypot(y))
    bearing = 40.5.atan2(20.5) + F64(rotation).to_radians()
    expect north.is_near(40.5.hypot(20.5) * bearing.cos(), 0.01)
    expect east.is_near(40.5.hypot(20.5) * bearing.sin(), 0.01)
  }
}
