import ./mask { Mask }
import ./svg_readers { Corner, shapes_in }

fn distance(corner: Corner) -> F64 { corner.0.hypot(corner.1) }

test "there's a tick at every degree, counterclockwise from the top, and every fifth is longer" (
  diameter: Diameter,
) {
  ticks = shapes_in(Dial.of(diameter).ticks)
  expect ticks.size == 360
  for degrees, corners in ticks {
    (sin, cos) = (F64(degrees).to_radians().sin(), F64(degrees).to_radians().cos())
    aside = corners.map(((right, down)) => right * cos - down * sin)
    outward = corners.map(((right, down)) => -right * sin - down * cos - F64(diameter) / 2.0)
    start = if degrees % 5 == 0 { 7.0 } else { 8.2 }
    for corner, (x, y) in [(-0.125, start), (-0.125, 9.6), (0.125, 9.6), (0.125, start)] {
      expect aside[corner].is_near(x, 0.001) and outward[corner].is_near(y, 0.001)
    }
  }
}

test "every tenth degree has a number, or every thirtieth under 100 mm" {
  thirtieths: List<Int> = [30, 60, 90, 120, 150, 180, 210, 240, 270, 300, 330]
  expect Dial.of(each(50, 99)).numbers == thirtieths
  expect Dial.of(each(100, 600)).numbers == List.filled_by(35, at => 10 * at + 10)
}

test "from the smallest telescope to the largest, the dial is on the card, and no cut can reach it" {
  // No cut goes farther out than a corner of an open cell. This is in cells.
  var reach = 0.0
  for cell, shade in Mask.filled(:clear).cells {
    corner = ((F64(cell % 128) - 63.5).abs() + 0.5, (F64(cell / 128) - 63.5).abs() + 0.5)
    if shade == :clear { reach = max(reach, distance(corner)) }
  }

  diameter = each(50, 99, 100, 203, 599, 600)
  dial = Dial.of(diameter)
  corners = shapes_in(dial.ticks + dial.arrow).flat_map(it => it)
  for radius in corners.map(distance) + [-dial.number_y] {
    expect reach * F64(diameter) / 128.0 + 0.4 < radius < F64(diameter) / 2.0 + 9.7
  }
}
