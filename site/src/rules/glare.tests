import ./brightness { to_share }
import ./obstruction { Obstruction }
import ./optics { Optics }
import ./painting { Shape, painted }
import ./patterns { Pattern }
import ./sky { Bearing }
import ./slow_optics { Mounted, summed_glare }

// One strut, off center, and a shaded patch. No mirror or turn leaves this mask the same.
fn lopsided() -> Mask {
  strut = Shape.bar(Point { x: -70.0, y: -10.0 }, Point { x: 70.0, y: 35.0 }, 3.0)
  painted(
    painted(Mask.filled(:clear), strut, :blocked),
    :disc(Point { x: 20.0, y: -30.0 }, 15.0),
    :dark,
  )
}

fn glare_of(optics: Optics, place: Place, rotation: Rotation) -> Int {
  optics.measure(place, 1.0, rotation).glare
}

test "glare is within 1% of a slow sum over the true shapes" (
  tenths: u16,
  bearing: Bearing,
  rotation: Rotation,
) {
  set_time_limit(120s)
  distance = F64(tenths % 401) / 10.0
  measured = to_share(glare_of(Optics(lopsided(), none), Place { distance, bearing }, rotation))
  expect (measured / summed_glare(lopsided(), distance, bearing - rotation)).is_near(1.0, 0.01)
}

test "the farthest place can be measured in every direction" {
  optics = Optics(lopsided(), none)
  for bearing in 0..360 {
    expect glare_of(optics, Place { distance: farthest, bearing }, 0) > 0
  }
}

test "glare is as close in the dark wedges that a good mask leaves" {
  set_time_limit(120s)
  mask = Pattern.all[each(0..8)].mask()
  optics = Optics(mask, none)
  for distance in [1.3, 4.0, 10.6, 23.0, 39.0] {
    place = Place { distance, bearing: 60 }
    best = List.filled_by(180, it => it).min_by(it => glare_of(optics, place, it))
      else panic("it has 180")
    measured = to_share(glare_of(optics, place, best))
    expect (measured / summed_glare(mask, distance, 60 - best)).is_near(1.0, 0.01)
  }
}

test "the widest spot can be measured at the end of the reach, in every direction" {
  set_time_limit(120s)

  // The second cell is on the rim.
  pinhole = each(5000, 20 * 128 + 110)
  mask = Mask.drawn(cell => if cell == pinhole { :clear } else { :blocked })
  (optics, slow) = (Optics(mask, none), Mounted(mask, Obstruction {}, 200, 0))
  for bearing in 0..360 {
    place = Place { distance: farthest, bearing }
    found = to_share(glare_of(optics, place, 0))
    expect found > 0.0 and (bearing % 50 != 0 or (found / slow.glare(place)).is_near(1.0, 0.03))
  }
}
