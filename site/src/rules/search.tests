import ./mask { Mask }
import ./optics { Optics }
import ./painting { Shape, Symmetry, painted }
import ./patterns { Pattern }
import ./point { Point }
import ./sky { Place, resolution }

// Struts that run from the middle to the rim, the first of them straight up.
fn spider(struts: Int) -> Mask {
  strut = Shape.bar(Point {}, Point { y: -70.0 }, 4.0)
  painted(Mask.filled(:clear), strut, :blocked, Symmetry { folds: struts })
}

// The glare at each rotation, and the best of them.
fn sweep(mask: Mask, place: Place) -> (List<Brightness>, Rotation?) {
  optics = Optics(mask, none)
  measures = List.filled_by(180, rotation => optics.measure(place, 0.001, rotation))
  (measures.map(it => it.glare), best_among(measures))
}

test "turning the mask counterclockwise carries its spikes toward the east" {
  // An upright strut's spike lies east and west, so a turn of 30° puts it on a bearing of 120°.
  (glares, best) = sweep(spider(2), Place { distance: 15.0, bearing: 120 })
  expect glares.max() == glares[30]
  expect best is some(at) and (at - 30).abs() > 10
}

test "of two rotations that symmetry makes equal, the smaller is recommended" {
  (glares, best) = sweep(spider(4), Place { distance: 15.0, bearing: each(0, 17, 45, 301) })
  expect best is some(at) and at < 90 and glares[at + 90] == glares[at]
}

test "the least glare is found wherever it is, among the rotations that let light through" {
  lowest = each(0, 1, 90, 178, 179, 180, 359)
  measures = List.filled_by(360, at => if at % 100 == 50 {
    Measure { light: 0.0, signal: 0, glare: 0 }
  } else {
    Measure { light: 0.5, signal: 9, glare: if at == lowest { 4 } else { 5 } }
  })

  expect best_among(measures) == lowest
}

test "a solid card has no glare, and no best rotation" {
  (glares, best) = sweep(Mask.filled(:blocked), Place { distance: 9.0, bearing: 70 })
  expect best is none and glares.all(it => it == 0)
}

expect verdict(0, 0, 0.0) == :no_light and verdict(0, 0, 0.1) == :lost
expect verdict(99, 100, 0.5) == :lost and verdict(100, 100, 0.5) == :marginal
expect verdict(299, 100, 0.5) == :marginal and verdict(300, 100, 0.5) == :visible

test "mirror twins have nearly the same glare, and the lesser is recommended" {
  place = Place { distance: 6.0 / resolution(200), bearing: 60 }
  (glares, best) = sweep(Pattern.three_struts.mask(), place)
  expect (F64(glares[47]) / F64(glares[73])).is_near(1.0, 1e-5) and best == 73
}
