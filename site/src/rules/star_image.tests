import math { tau }
import ./mask { Shade }
import ./painting { painted }
import ./samples { patchwork, uneven_amplitude }
import ./slow_optics { summed_brightness }
import ./tiles { tile_count }

type Eighths = Int where -500 <= it <= 500

// The brightness on a cubic through the sixteen nearest samples. A picture's straight lines between
// them would fill in the dark rings.
pub fn fitted(image: StarImage, offset: Point) -> F64 {
  (x, y) = (8.0 * offset.x, 8.0 * offset.y)
  var total = 0.0
  for right in steps {
    for down in steps {
      sample = image.brightness_at(Point { x: x.floor() + right, y: y.floor() + down }.times(0.125))
      total += sample * weight(right, x - x.floor()) * weight(down, y - y.floor())
    }
  }

  max(0.0, total)
}

const steps = [-1.0, 0.0, 1.0, 2.0]

// How much one of the steps counts at `t`, by Lagrange's formula.
fn weight(step: F64, t: F64) -> F64 {
  var product = 1.0
  for other in steps {
    if other != step { product *= (t - other) / (step - other) }
  }

  product
}

test "the bare telescope forms Airy's pattern" {
  image = StarImage.of(Mask.filled(:clear))
  expect fitted(image, Point {}).is_near(1.0, 1e-12)

  // These are the textbook's first dark ring and first two bright ones.
  degrees = each(0, 30, 135, 260)
  expect fitted(image, Point.polar(1.22, degrees)) < 0.001
  expect fitted(image, Point.polar(1.635, degrees)).is_near(0.0175, 0.0006)
  expect fitted(image, Point.polar(2.679, degrees)).is_near(0.0042, 0.0002)
}

test "a strut throws its spike at right angles to itself" {
  strut =
    painted(Mask.filled(:clear), :bar(Point.polar(70.0, 30), Point.polar(70.0, 210), 3.0), :blocked)
  image = StarImage.of(strut)
  expect fitted(image, Point.polar(12.0, 120)) > 10.0 * fitted(image, Point.polar(12.0, 30))
  expect fitted(image, Point.polar(12.0, 120)) > 10.0 * fitted(image, Point.polar(12.0, 60))
}

test "a filter that passes half of the light halves the image" {
  image = StarImage.of(Mask.filled(:half))
  expect fitted(image, Point {}).is_near(0.5, 1e-12) and image.total_light().is_near(0.5, 1e-12)
}

test "a solid card gives no light, and a single cell gives a cell's worth" {
  expect StarImage.of(Mask.filled(:blocked)).total_light() == 0.0
  pinhole = Mask.drawn(cell => if cell == 5000 { :dark } else { :blocked })
  expect (StarImage.of(pinhole).total_light() * 12_892.0).is_near(0.25, 1e-12)
}

test "the image is the sum of the cells' waves, and holds their light" (
  first: Shade,
  rest: List<Shade>,
  x: Eighths,
  y: Eighths,
) {
  set_time_limit(120s)
  mask = patchwork(first, rest)
  image = StarImage.of(mask)
  (right, down) = (F64(x) / 8.0, F64(y) / 8.0)
  expect fitted(image, Point { x: right, y: down })
    .is_near(summed_brightness(mask, right, down), 1e-13)
  expect image.total_light().is_near(F64(mask.cells.sum(it => it.quarters)) / 51_568.0, 1e-12)
}

test "the light from tiles is the sum of their waves, and none of it is lost" {
  found = diffract_tiles(1000.0, uneven_amplitude)
  for (column, row) in [(0, 0), (1, -3), (26, 62), (399, 96), (160, -364)] {
    (x, y) = (F64(column) / 8.0, F64(row) / 8.0)
    var re = 0.0, im = 0.0
    for tile in 0..tile_count {
      phase = tau * (x * (F64(tile % 256) - 127.5) + y * (F64(tile / 256) - 127.5)) / 256.0
      re += uneven_amplitude(tile) * phase.cos() / 4000.0
      im -= uneven_amplitude(tile) * phase.sin() / 4000.0
    }

    expect (found.samples[column * size + middle + row] / (re * re + im * im)).is_near(1.0, 1e-6)
  }

  var total = found.outer_light, wanted = 0.0
  for at, light in found.samples { total += twins(at / size) * light }
  for tile in 0..tile_count { wanted += uneven_amplitude(tile).powi(2) / 4.0 }

  expect (total * 1e6 / F64(size * size) / wanted).is_near(1.0, 1e-10)
}
