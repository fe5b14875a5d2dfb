// The spot of sky over which glare is measured, which is as wide as the companion's own image. A
// single point might fall in a dark line that's too thin to see anything in.
import ./mask { Cell, Mask, open_area, side }
import ./point { Point, Turn }
import ./shadow { Shadow }
import ./sky { Place, Rotation, on_star }
import ./tiles { cell_of }

const spot = [Point {}] + List.filled_by(6, corner => Point.polar(0.5, 60 * corner))

// A spot that's `width` λ/D across, as the turned mask sees it: its center, and then six points in
// order.
pub fn spot_at(place: Place, rotation: Rotation, width: F64) -> List<Point> {
  // Turning the mask one way is the same as turning the sky the other.
  turn = Turn.by(place.bearing - rotation)
  spot.map(point => point.times(width).plus(Point { y: -place.distance }).turned(turn))
}

// Round the star, each point of the spot is as bright as the one that's opposite it. So this has
// just the center and three more.
pub fn core_points(width: F64) -> List<Point> { spot_at(on_star, 0, width)[..4] }

// How many λ/D wide a star's image is taken to be. It's that of a round hole with the opening's
// area, where film counts as open and struts are left out.
pub fn image_width(mask: Mask, shadow: Frozen<Shadow>?) -> F64 {
  hidden = shadow.map(it => hidden_cells(it.value)) else []
  seen = mask.cells.count(it => it != :blocked) - count_open(mask, hidden)
  if seen == 0 { return 1.0 }

  // A secondary doesn't widen the image of an opening that's all round it, so then its area counts.
  // A hole that reaches only part of its edge gets the square of that share, as areas go.
  share = shadow.map(it => open_share(mask, it.secondary_outline)) else 0.0
  (F64(open_area) / (F64(seen) + share * share * F64(hidden.size))).sqrt()
}

// The cells that are wholly behind the secondary.
fn hidden_cells(shadow: Shadow) -> List<Cell> {
  shadow.secondary_patches.filter(it => it.is_whole_cell()).map(it => cell_of(it.tile))
}

fn count_open(mask: Mask, cells: [Cell]) -> Int { cells.count(it => mask.cells[it] != :blocked) }

// The share of an outline's sides whose middles are in open cells.
fn open_share(mask: Mask, outline: [Point]) -> F64 {
  edge = List.filled_by(outline.size, at => {
    cell_at(outline[at].halfway_to(outline[(at + 1) % outline.size]))
  })

  F64(count_open(mask, edge)) / F64(edge.size)
}

// The cell that holds a point, which is in cells from the card's middle.
fn cell_at(point: Point) -> Cell {
  [column, row] = [point.x, point.y].map(
    it => (it + F64(side / 2)).floor().to_int() else panic("the point is on the card")
  ) else panic("there are two")
  row * side + column
}
