// Where the secondary and struts fall on the card, at each of its rotations.
//
// The card is divided into tiles, four to a cell, which are numbered row by row. What's covered of
// a tile is worked out from the true outlines, so a strut may be much thinner than one.
import ./mask { Cell, cell_count, is_in_aperture, side }
import ./obstruction { Obstruction }
import ./painting { center_of }
import ./point { Point, Turn }
import ./polygon { Bound, Piece, clipped, pieces }
import ./rim { slivers }
import ./sky { Diameter, Rotation }

pub const tiles_across = 2 * side
pub const tile_count = tiles_across * tiles_across
pub type Tile = Int where 0 <= it < tile_count

pub fn cell_of(tile: Tile) -> Cell { tile / tiles_across / 2 * side + tile % tiles_across / 2 }

// Areas are in whole grains, so that they add up to the same in any order.
pub const grains_in_tile = 1 << 30
pub const grains_in_cell = 4 * grains_in_tile

pub fn in_cells(area: Int) -> F64 { F64(area) / F64(grains_in_cell) }

// Part of a tile that's covered. Its `center` is in cells from the card's middle. A patch whose
// area is negative takes back a part that's counted as covered already.
pub data Patch { tile: Tile, area: Int, center: Point }

// Where all four tiles of a cell are covered, one patch stands for them, which is quicker.
pub fn Patch.is_whole_cell(self) -> Bool { @area == grains_in_cell }

fn tiles_of(cell: Cell) -> [Tile; 4] {
  first = cell / side * 2 * tiles_across + cell % side * 2
  [first, first + 1, first + tiles_across, first + tiles_across + 1]
}

fn with_whole_cells(patches: [Patch]) -> List<Patch> {
  var covered = List.filled(cell_count, 0), joined = List<Patch>()
  for patch in patches {
    if patch.area == grains_in_tile { covered[cell_of(patch.tile)] += 1 }
  }

  for patch in patches {
    cell = cell_of(patch.tile)
    if covered[cell] < 4 or patch.area != grains_in_tile {
      joined.push(patch)
    } else if patch.tile == tiles_of(cell)[0] {
      joined.push(Patch { tile: patch.tile, area: grains_in_cell, center: center_of(cell) })
    }
  }

  joined
}

// What makes the staircase of cells into a round rim.
pub const rim_patches =
  slivers.flat_map(it => patches_under(it.corners.map(corner => corner.times(2.0)), 0, it.sign))

// One strut's patches on the staircase of cells, and the sum of their areas. `end` is what makes it
// stop at the round rim instead.
type Strut { patches: List<Patch>, area: Int, end: List<Patch> }

// `open` is what the staircase and the secondary leave of each tile, which is the same at every
// rotation. `secondary_edge` has the cell that each degree of its edge is in. `struts` has a strut
// toward each degree of a quarter turn, if there are any.
pub type Shadow {
  pub readonly open: List<Int>,
  pub readonly secondary: List<Patch>,
  pub readonly secondary_edge: List<Cell>,
  open_area: Int,
  struts: List<Strut>,
  directions: List<Int>,
}

pub fn Shadow.new(obstruction: Obstruction, diameter: Diameter) -> Shadow {
  // With a corner at each degree, this is the same polygon however the card is turned.
  secondary = List.filled_by(360, it => Point.polar(2.0 * obstruction.secondary_radius(), it))
  var open =
    List.filled_by(tile_count, it => if is_in_aperture(cell_of(it)) { grains_in_tile } else { 0 })

  hidden = patches_under(secondary, 0, 1)
  for patch in hidden { open[patch.tile] -= patch.area }

  var struts = List<Strut>()
  if obstruction.struts > 0 {
    outline = within_strut(beyond_rim, obstruction, diameter)
    overlap = within_strut(secondary, obstruction, diameter)
    for degrees in 0..90 {
      patches = (patches_under(outline, degrees, 1) + patches_under(overlap, degrees, -1)).filter(
        it => open[it.tile] > 0
      )
      struts.push(Strut {
        patches: with_whole_cells(patches),
        area: patches.sum(it => it.area),
        end: end_of_strut(degrees, obstruction, diameter),
      })
    }
  }

  Shadow {
    open,
    secondary: with_whole_cells(hidden),
    secondary_edge: List.filled_by(
      360,
      it => cell_at(secondary[it].plus(secondary[(it + 1) % 360]).times(0.25)),
    ),
    open_area: open.sum(),
    struts,
    directions: obstruction.strut_directions(),
  }
}

// With no struts, the diameter makes no difference.
pub fn Shadow.of_nothing() -> Shadow { Shadow(Obstruction {}, 200) }

// The cell that holds a point, which is in cells from the card's middle.
fn cell_at(point: Point) -> Cell {
  [column, row] = [point.x, point.y].map(
    it => (it + F64(side / 2)).floor().to_int() else panic("the point is on the card")
  ) else panic("there are two")
  row * side + column
}

// Takes back the rim's patches that are under a strut.
fn end_of_strut(degrees: Int, obstruction: Obstruction, diameter: Diameter) -> List<Patch> {
  (back, toward) = (Turn.by(-degrees), Point.polar(1.0, degrees))

  // Even the thickest strut meets the rim more than 60 cells along.
  slivers.filter(it => it.corners[0].dot(toward) > 60.0).flat_map(sliver => {
    corners = sliver.corners.map(corner => corner.times(2.0).turned(back))
    patches_under(within_strut(corners, obstruction, diameter), degrees, -sliver.sign)
  })
}

// A square that holds every cell inside the rim, however it's turned. Outlines are in tiles.
const beyond_rim = [45, 135, 225, 315].map(degrees => Point.polar(1.5 * F64(side), degrees))

// The part of a polygon that a strut toward the top covers. Where struts meet, each is left with
// the part that's nearest to it, so that nothing is counted twice.
fn within_strut(corners: [Point], obstruction: Obstruction, diameter: Diameter) -> List<Point> {
  half_width = obstruction.strut_width(diameter)
  half_angle = 180 / max(obstruction.struts, 2)
  var part = corners.list()
  for way in [-1, 1] {
    part = clipped(part, Bound { normal: Point.polar(1.0, way * 90), limit: half_width })
    part = clipped(part, Bound { normal: Point.polar(1.0, way * (90 + half_angle)), limit: 0.0 })
  }

  part
}

fn patches_under(outline: [Point], degrees: Int, sign: Int) -> List<Patch> {
  turn = Turn.by(degrees)
  pieces(outline.map(corner => corner.turned(turn))).filter_map(it => patch_of(it, sign))
}

// It's none for a piece that's off the card.
fn patch_of(piece: Piece, sign: Int) -> Patch? {
  (column, row) = (piece.column + side, piece.row + side)
  if not (0 <= column < tiles_across and 0 <= row < tiles_across) { return none }
  area = (piece.area * F64(grains_in_tile)).round().to_int() else panic("a piece is within a tile")
  Patch { tile: row * tiles_across + column, area: sign * area, center: piece.center.times(0.5) }
}

// All that the struts cover of a card that's turned by `rotation`.
pub fn Shadow.patches(self, rotation: Rotation) -> List<Patch> {
  @of_each_strut(rotation, strut => strut.patches)
}

// What to add to those, for the struts to stop at the round rim.
pub fn Shadow.ends(self, rotation: Rotation) -> List<Patch> {
  @of_each_strut(rotation, strut => strut.end)
}

fn Shadow.of_each_strut(self, rotation: Rotation, part: fn(Strut) -> List<Patch>) -> List<Patch> {
  var found = List<Patch>()
  for direction in @directions {
    // Turning the card one way is the same as turning the struts the other.
    degrees = (direction - rotation).floor_mod(360)
    for patch in part(@struts[degrees % 90]) {
      var turned = patch
      for _ in 0..degrees / 90 { turned = turned.after_quarter_turn() }

      found.push(turned)
    }
  }

  found
}

fn Patch.after_quarter_turn(self) -> Patch {
  (column, row) = (@tile % tiles_across, @tile / tiles_across)
  Patch {
    tile: (tiles_across - 1 - column) * tiles_across + row,
    area: @area,
    center: Point { x: @center.y, y: -@center.x },
  }
}

// What the whole telescope leaves of each tile.
pub fn Shadow.open_at(self, rotation: Rotation) -> List<Int> {
  var left = copy @open
  for patch in @patches(rotation) {
    if patch.is_whole_cell() {
      for tile in tiles_of(cell_of(patch.tile)) { left[tile] -= grains_in_tile }
    } else {
      left[patch.tile] -= patch.area
    }
  }

  left
}

// The area that's open with no mask. The rim is the staircase of the card's cells, so this differs
// by a few cells from one rotation to another.
pub fn Shadow.bare_area(self, rotation: Rotation) -> Int {
  @open_area - @directions.sum(direction => @struts[(direction - rotation).floor_mod(90)].area)
}
