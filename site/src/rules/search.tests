import ./mask { Mask }
import ./painting { Shape, Symmetry, painted }
import ./point { Point }

// Struts that run from the middle to the rim, the first of them straight up.
fn spider(struts: Int) -> StarImage {
  strut = Shape.bar(Point {}, Point { y: -70.0 }, 4.0)
  StarImage.of(painted(Mask.filled(:clear), strut, :blocked, Symmetry { folds: struts }))
}

test "turning the mask counterclockwise carries its spikes toward the east" {
  // An upright strut's spike lies east and west, so a turn of 30° puts it on a bearing of 120°.
  sweep = Sweep.of(spider(2), Place { distance: 15.0, bearing: 120 })
  expect sweep.glares.max() == sweep.glares[30]
  expect (sweep.best - 30).abs() > 10
}

test "of two rotations that symmetry makes equal, the smaller is recommended" {
  sweep = Sweep.of(spider(4), Place { distance: 15.0, bearing: each(0, 17, 45, 301) })
  expect sweep.best < 90 and sweep.glares[sweep.best + 90] == sweep.glares[sweep.best]
}

test "the least glare is found wherever it is" {
  lowest = each(0, 1, 90, 178, 179)
  expect Sweep.among(List.filled_by(180, at => if at == lowest { 4 } else { 5 })).best == lowest
}

test "a solid card has no glare, and needs no turn" {
  sweep = Sweep.of(StarImage.of(Mask.filled(:blocked)), Place { distance: 9.0, bearing: 70 })
  expect sweep.best == 0 and sweep.glares.all(it => it == 0)
}

expect verdict(0, 0, 0.0) == :no_light and verdict(0, 0, 0.1) == :lost
expect verdict(99, 100, 0.5) == :lost and verdict(100, 100, 0.5) == :marginal
expect verdict(299, 100, 0.5) == :marginal and verdict(300, 100, 0.5) == :visible
