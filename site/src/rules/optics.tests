// Round openings against Airy's formula, which knows nothing of cells.
import math { pi }
import ./mask { Shade }
import ./obstruction { Obstruction, Secondary }
import ./painting { Shape, painted }
import ./point { Point }
import ./samples { hidden_behind, mount, patchwork }
import ./sky { Bearing, Diameter }
import ./slow_optics { airy_glare }

fn expect_airy(optics: Optics, secondary: Secondary, place: Place, rotations: [Rotation]) {
  (on_star, on_companion) = (airy_glare(secondary, 0.0), airy_glare(secondary, place.distance))
  for rotation in rotations {
    found = optics.measure(place, 1.0, rotation)
    expect (to_share(found.glare) / on_companion).is_near(1.0, 0.03)
    expect (to_share(found.signal) / on_star).is_near(1.0, 0.005)
  }
}

test "an opening that the card leaves unchanged has Airy's glare" (
  secondary: Secondary,
  first: Shade,
  rest: List<Shade>,
  tenths: u16,
  bearing: Bearing,
  rotation: Rotation,
) {
  set_time_limit(120s)
  optics = mount(hidden_behind(secondary, patchwork(first, rest)), Obstruction { secondary })
  expect_airy(optics, secondary, Place { distance: F64(tenths % 401) / 10.0, bearing }, [rotation])
}

// The cells are the same after a flip or a quarter turn, so 46 rotations stand for them all.
test "it has Airy's glare at every rotation, and throughout the reach" {
  set_time_limit(120s)
  secondary = each(0, 1, 10, 33, 50)
  optics = mount(hidden_behind(secondary, Mask.filled(:blocked)), Obstruction { secondary })
  for distance in [0.3, 1.2, 2.2, 7.0, 13.5, 22.0, 28.5, 34.0, 37.5, 40.0] {
    expect_airy(optics, secondary, Place { distance, bearing: 0 }, List.filled_by(46, it => it))
  }
}

type Percent = Int where 0 <= it <= 100

// A hole in the middle of the widest gap that the telescope leaves, at this rotation. Its radius is
// from 5 cells, which is under 50 mm on any telescope, to as much as fits.
fn uncovered_hole(
  obstruction: Obstruction,
  diameter: Diameter,
  rotation: Rotation,
  size: Percent,
) -> Shape {
  (inner, half_gap) = (0.64 * F64(obstruction.secondary), 180 / max(obstruction.struts, 2))
  from_middle = if obstruction.is_absent() { 0.3 } else { 32.0 + inner / 2.0 }
  var room = 64.0 - from_middle
  if obstruction.struts > 0 {
    half_strut = 64.0 * obstruction.thickness / F64(diameter)
    room = min(room, from_middle * F64(half_gap).to_radians().sin() - half_strut)
  }

  center = Point.polar(from_middle, obstruction.direction + half_gap - rotation)
  :disc(center, 5.0 + (room - 6.0) * F64(size) / 100.0)
}

// Farther out than 12 λ/D, the steps round a hole throw light of their own.
test "a round hole that's left uncovered shows a companion as a telescope of its size would" (
  obstruction: Obstruction,
  diameter: Diameter,
  size: Percent,
  is_film: Bool,
  tenths: u16,
  bearing: Bearing,
  rotation: Rotation,
) {
  set_time_limit(120s)
  hole = uncovered_hole(obstruction, diameter, rotation, size)
  mask = painted(Mask.filled(:blocked), hole, if is_film { :dark } else { :clear })
  share_of_diameter = (F64(mask.cells.count(it => it != :blocked)) / pi).sqrt() / 64.0
  place = Place { distance: F64(tenths % 121) / 10.0, bearing }
  found = mount(mask, obstruction, diameter).measure(place, 1.0, rotation)
  wanted = airy_glare(0, 0.0) / airy_glare(0, place.distance * share_of_diameter)
  expect (F64(found.signal) / F64(found.glare) / wanted).is_near(1.0, 0.15)
}
