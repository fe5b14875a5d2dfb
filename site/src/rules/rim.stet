// How the telescope's round rim differs from the staircase of the card's cells.
import ./mask { Cell, cell_count, is_in_aperture, side }
import ./painting { center_of }
import ./point { Point }
import ./polygon { Bound, clipped }
import ./tiles { patches_under }

const radius = F64(side) / 2.0

// Where the rim crosses a cell, this is the part that's on the other side from its center. `sign`
// is 1 for a part that the rim covers, and -1 for one that it leaves open. Corners are in cells.
pub data Sliver { corners: List<Point>, sign: Int }

pub const slivers = List.filled_by(cell_count, it => it).filter_map(it => sliver_of(it))

// What makes the staircase of cells into a round rim.
pub const rim_patches = slivers.flat_map(it => patches_under(it.corners, it.sign))

// Over one cell, the rim is straight to within a 250th of it.
fn sliver_of(cell: Cell) -> Sliver? {
  (center, sign) = (center_of(cell), if is_in_aperture(cell) { 1 } else { -1 })
  square = [(-0.5, -0.5), (0.5, -0.5), (0.5, 0.5), (-0.5, 0.5)].map(((x, y)) => center.plus(Point {
    x,
    y,
  }))

  normal = center.times(-F64(sign) / center.length())
  corners = clipped(square, Bound { normal, limit: -F64(sign) * radius })
  if corners.is_empty() { none } else { Sliver { corners, sign } }
}

// The cell whose shade is seen in this one. A cell that's outside the staircase can't be painted,
// so any of it that's inside the rim goes with the next cell toward the middle.
pub fn painted_cell(cell: Cell) -> Cell {
  if is_in_aperture(cell) { return cell }
  at = center_of(cell)
  right = if at.x.abs() < at.y.abs() { 0 } else if at.x < 0.0 { 1 } else { -1 }
  down = if at.y.abs() < at.x.abs() { 0 } else if at.y < 0.0 { 1 } else { -1 }
  cell + down * side + right
}

test "every part of the rim has a shade that can be painted" {
  for cell in 0..cell_count {
    expect sliver_of(cell) is none or is_in_aperture(painted_cell(cell))
  }
}
