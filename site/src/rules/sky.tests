import ./brightness { to_share }
import ./mask { Mask }
import ./slow_optics { summed_glare }
import ./optics { Optics }
import ./painting { Shape, painted }
import ./patterns { Pattern }
import ./point { Point }

// One strut, off center, and a shaded patch. No mirror or turn leaves this mask the same.
fn lopsided() -> Mask {
  strut = Shape.bar(Point { x: -70.0, y: -10.0 }, Point { x: 70.0, y: 35.0 }, 3.0)
  painted(
    painted(Mask.filled(:clear), strut, :blocked),
    :disc(Point { x: 20.0, y: -30.0 }, 15.0),
    :dark,
  )
}

fn glare(optics: Optics, place: Place, rotation: Rotation) -> Int {
  optics.measure(place, 1.0, rotation).glare
}

expect resolution(200).is_near(0.5672, 0.0001)
expect Companion { separation: 5.0, bearing: 0, faintness: 7.5 }.contrast().is_near(0.001, 1e-12)

test "a companion has a place only while it's within reach" {
  companion = Companion { separation: 22.6, bearing: 10, faintness: 5.0 }
  expect companion.place(200) is some(place) and place.distance.is_near(39.84, 0.01)
  expect companion.place(201) is none
}

test "glare is within 1% of a slow sum over the true shapes" (
  tenths: u16,
  bearing: Bearing,
  rotation: Rotation,
) {
  set_time_limit(120s)
  distance = F64(tenths % 401) / 10.0
  measured = to_share(glare(Optics(lopsided(), none), Place { distance, bearing }, rotation))
  expect (measured / summed_glare(lopsided(), distance, bearing - rotation)).is_near(1.0, 0.01)
}

test "the farthest place can be measured in every direction" {
  optics = Optics(lopsided(), none)
  for bearing in 0..360 {
    expect glare(optics, Place { distance: farthest, bearing }, 0) > 0
  }
}

test "glare is as close in the dark wedges that a good mask leaves" {
  set_time_limit(120s)
  mask = Pattern.all[each(0..8)].mask()
  optics = Optics(mask, none)
  for distance in [1.3, 4.0, 10.6, 23.0, 39.0] {
    place = Place { distance, bearing: 60 }
    best =
      List.filled_by(180, it => it).min_by(it => glare(optics, place, it)) else panic("it has 180")
    measured = to_share(glare(optics, place, best))
    expect (measured / summed_glare(mask, distance, 60 - best)).is_near(1.0, 0.01)
  }
}
