import ./obstruction { Obstruction, Secondary }
import ./patterns { Pattern }
import ./samples { hidden_behind, hole }

fn width_behind(secondary: Secondary, mask: Mask) -> F64 {
  image_width(mask, Frozen.of(Shadow(Obstruction { secondary }, 200)))
}

test "behind any secondary, the spot is one λ/D wide with no mask, or a card that it hides" {
  secondary = each(0..=50)
  hidden = hidden_behind(secondary, Mask.filled(:blocked))
  for mask in [Mask.filled(:clear), Mask.filled(:dark), hidden] {
    expect width_behind(secondary, mask) == 1.0
  }
}

test "a hole of half the diameter has twice the spot, even round a secondary" {
  expect width_behind(each(0, 20, 40), hole(Point {}, 32.0)).is_near(2.0, 0.005)
}

test "a hole that the secondary covers part of keeps its spot, or gets a wider one" {
  whole = width_behind(50, hole(Point { x: 48.0 }, 8.0))
  expect width_behind(50, hole(Point { x: F64(each(26..=40)) }, 8.0)) >= 0.99 * whole
}

test "the patterns have the spots that the README gives" {
  widths = [Pattern.hexagon, Pattern.cats_eye, Pattern.bahtinov, Pattern.soft_edge].map(
    it => width_behind(0, it.mask()).round_to(1)
  )
  expect widths == [1.1, 1.4, 1.5, 1.0]
}

expect image_width(Mask.filled(:clear), none) == 1.0
expect image_width(hole(Point {}, 32.0), none) == width_behind(0, hole(Point {}, 32.0))
