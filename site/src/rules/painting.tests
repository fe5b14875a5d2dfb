import math { tau }

type Coordinate = Int where -140 <= it <= 140
type Thickness = Int where 1 <= it <= 30

// A bar whose ends are on cells' centers or edges, where rounding is likeliest to break a tie.
data Bar { from: (Coordinate, Coordinate), to: (Coordinate, Coordinate), width: Thickness }

fn Bar.shape(self) -> Shape {
  :bar(
    Point { x: F64(@from.0), y: F64(@from.1) }.times(0.5),
    Point { x: F64(@to.0), y: F64(@to.1) }.times(0.5),
    F64(@width),
  )
}

fn clear_cells(shape: Shape, symmetry: Symmetry = Symmetry {}) -> List<(Int, Int)> {
  mask = painted(Mask.filled(:blocked), shape, :clear, symmetry)
  var found = List<(Int, Int)>()
  for cell, shade in mask.cells {
    if shade == :clear { found.push((cell % side, cell / side)) }
  }

  found
}

test "a thin bar paints the cells along it" {
  bar = Shape.bar(Point { x: 0.5, y: -10.5 }, Point { x: 2.5, y: -10.5 }, 1.0)
  expect clear_cells(bar) == [(64, 53), (65, 53), (66, 53)]
}

test "a dot is repeated by each kind of symmetry" {
  dot = Shape.disc(Point { x: 10.5, y: -30.5 }, 0.5)
  expect clear_cells(dot) == [(74, 33)]
  expect clear_cells(dot, Symmetry { is_mirrored: true }) == [(53, 33), (74, 33)]
  expect clear_cells(dot, Symmetry { folds: 2 }) == [(74, 33), (53, 94)]
  expect clear_cells(dot, Symmetry { folds: 3 }) == [(74, 33), (32, 70), (85, 88)]
  expect clear_cells(dot, Symmetry { folds: 4 }) == [(74, 33), (33, 53), (94, 74), (53, 94)]
}

test "a disc and a ring have the areas that geometry gives them" {
  open = Mask.filled(:clear)
  expect painted(open, :disc(Point {}, 32.0), :blocked).light().is_near(0.75, 0.002)
  expect painted(open, :ring(16.0, 32.0), :half).light().is_near(1.0 - 0.1875 / 2.0, 0.002)
}

test "painting past the rim opens nothing outside it" {
  expect painted(Mask.filled(:blocked), :disc(Point {}, 500.0), :clear) == Mask.filled(:clear)
}

test "a mirrored stroke is the same on both sides" (bar: Bar, folds: Folds) {
  mask = painted(Mask.filled(:clear), bar.shape(), :dark, Symmetry { folds, is_mirrored: true })
  expect mask == Mask.drawn(cell => mask.at(side - 1 - cell % side, cell / side))
}

test "four or eight folds are unchanged by a quarter turn" (
  bar: Bar,
  is_eight: Bool,
  is_mirrored: Bool,
) {
  symmetry = Symmetry { folds: if is_eight { 8 } else { 4 }, is_mirrored }
  mask = painted(Mask.filled(:clear), bar.shape(), :blocked, symmetry)
  expect mask == Mask.drawn(cell => mask.at(side - 1 - cell / side, cell % side))
}

type Distance = Int where 0 <= it <= 70
type Degrees = Int where 0 <= it < 360

test "every symmetry spaces a disc's copies evenly round the middle" (
  distance: Distance,
  degrees: Degrees,
  is_mirrored: Bool,
) {
  (radius, angle) = (6.3, F64(degrees).to_radians())
  disc = Shape.disc(Point { x: angle.cos(), y: angle.sin() }.times(F64(distance)), radius)
  for folds in fold_choices {
    centers = List.filled_by(folds, fold => {
      toward = angle + tau * F64(fold) / F64(folds)
      (F64(distance) * toward.cos(), F64(distance) * toward.sin())
    })

    mask = painted(Mask.filled(:blocked), disc, :clear, Symmetry { folds, is_mirrored })
    for cell, shade in mask.cells {
      (x, y) = (F64(cell % 128) - 63.5, F64(cell / 128) - 63.5)
      is_hit = centers.any(
        ((right, down)) => (x - right).hypot(y - down) <= radius
          or (is_mirrored and (x + right).hypot(y - down) <= radius)
      )
      expect (shade == :clear) == (is_hit and x.hypot(y) <= 64.0)
    }
  }
}
