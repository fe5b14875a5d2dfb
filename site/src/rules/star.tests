import ./mask { Shade }
import ./painting { painted }
import ./samples { patchwork }
import ./slow_optics { summed_brightness }

type Sample = Int where -500 <= it <= 500

test "the bare telescope forms Airy's pattern" {
  image = StarImage.of(Mask.filled(:clear))
  expect image.at(Point {}).is_near(1.0, 1e-12)

  // These are the textbook's first dark ring and first two bright ones.
  degrees = each(0, 30, 135, 260)
  expect image.at(Point.polar(1.22, degrees)) < 0.001
  expect image.at(Point.polar(1.635, degrees)).is_near(0.0175, 0.0006)
  expect image.at(Point.polar(2.679, degrees)).is_near(0.0042, 0.0002)
}

test "a strut throws its spike at right angles to itself" {
  strut =
    painted(Mask.filled(:clear), :bar(Point.polar(70.0, 30), Point.polar(70.0, 210), 3.0), :blocked)
  image = StarImage.of(strut)
  expect image.at(Point.polar(12.0, 120)) > 10.0 * image.at(Point.polar(12.0, 30))
  expect image.at(Point.polar(12.0, 120)) > 10.0 * image.at(Point.polar(12.0, 60))
}

test "a filter that passes half of the light halves the image" {
  image = StarImage.of(Mask.filled(:half))
  expect image.at(Point {}).is_near(0.5, 1e-12) and image.total_light().is_near(0.5, 1e-12)
}

test "a solid card gives no light, and a single cell gives a cell's worth" {
  expect StarImage.of(Mask.filled(:blocked)).total_light() == 0.0
  pinhole = Mask.drawn(cell => if cell == 5000 { :dark } else { :blocked })
  expect (StarImage.of(pinhole).total_light() * 12_892.0).is_near(0.25, 1e-12)
}

test "the image is the sum of the cells' waves, and holds their light" (
  first: Shade,
  rest: List<Shade>,
  x: Sample,
  y: Sample,
) {
  set_time_limit(120s)
  mask = patchwork(first, rest)
  image = StarImage.of(mask)
  (right, down) = (F64(x) / 8.0, F64(y) / 8.0)
  expect image.at(Point { x: right, y: down }).is_near(summed_brightness(mask, right, down), 1e-13)
  expect image.total_light().is_near(F64(mask.cells.sum(it => it.quarters)) / 51_568.0, 1e-12)
}
