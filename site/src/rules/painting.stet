// Painting shapes on a mask. Lengths are in cells, and the origin is the middle of the aperture.
import ./mask { Cell, Mask, Shade, cell_count, is_in_aperture, side }
import ./point { Point, Turn }

pub type Shape =
  | bar(from: Point, to: Point, width: F64)
  | disc(center: Point, radius: F64)
  | ring(inner: F64, outer: F64)

pub fn Shape.has(self, point: Point) -> Bool {
  match self {
    :bar(from, to, width) => distance_to_segment(point, from, to) <= width / 2.0
    :disc(center, radius) => point.minus(center).length() <= radius
    :ring(inner, outer) => inner <= point.length() <= outer
  }
}

fn distance_to_segment(point: Point, from: Point, to: Point) -> F64 {
  along = to.minus(from)
  offset = point.minus(from)
  length_squared = along.dot(along)
  if length_squared == 0.0 { return offset.length() }
  offset.minus(along.times((offset.dot(along) / length_squared).clamp(0.0, 1.0))).length()
}

// Each of these divides a circle into whole degrees.
pub type Folds = Int where it is 1..=6 | 8
pub const fold_choices: List<Folds> = [1, 2, 3, 4, 5, 6, 8]

// A shape is repeated `folds` times round the middle, and each copy may be mirrored left to right.
pub data Symmetry { folds: Folds = 1, is_mirrored: Bool = false }

pub fn Symmetry.turns(self) -> List<Turn> {
  List.filled_by(@folds, fold => Turn.by(fold * 360 / @folds))
}

pub fn center_of(cell: Cell) -> Point {
  Point { x: F64(2 * (cell % side) + 1 - side) / 2.0, y: F64(2 * (cell / side) + 1 - side) / 2.0 }
}

// Whether the shape, or one of its symmetric copies, covers the cell's center.
fn covers(shape: Shape, turns: [Turn], is_mirrored: Bool, cell: Cell) -> Bool {
  center = center_of(cell)
  turns.any(turn => shape.has(center.turned(turn)))
    or (is_mirrored and turns.any(turn => shape.has(center.mirrored().turned(turn))))
}

pub fn painted(mask: Mask, shape: Shape, shade: Shade, symmetry: Symmetry = Symmetry {}) -> Mask {
  claim every cell in 0..cell_count {
    is_hit = is_in_aperture(cell) and covers(shape, symmetry.turns(), symmetry.is_mirrored, cell)
    result.cells[cell] == if is_hit { shade } else { mask.cells[cell] }
  }

  turns = symmetry.turns()
  Mask.drawn(cell => if covers(shape, turns, symmetry.is_mirrored, cell) {
    shade
  } else {
    mask.cells[cell]
  })
}
