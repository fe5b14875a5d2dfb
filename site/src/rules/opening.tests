import ./brightness { to_share }
import ./obstruction { Obstruction }
import ./optics { Optics }
import ./slow_optics { Mounted }

test "the widest spot can be measured at the end of the reach, in every direction" {
  set_time_limit(120s)

  // The second cell is on the rim.
  pinhole = each(5000, 20 * 128 + 110)
  mask = Mask.drawn(cell => if cell == pinhole { :clear } else { :blocked })
  (optics, slow) = (Optics(mask, none), Mounted(mask, Obstruction {}, 200, 0))
  for bearing in 0..360 {
    place = Place { distance: farthest, bearing }
    found = to_share(optics.measure(place, 1.0, 0).glare)
    expect found > 0.0 and (bearing % 50 != 0 or (found / slow.glare(place)).is_near(1.0, 0.03))
  }
}
