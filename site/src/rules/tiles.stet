// Tiles, and the patches of them that an outline covers.
//
// The card is divided into tiles, four to a cell, which are numbered row by row. What's covered of
// a tile is worked out from the true outline, so a strut may be much thinner than one. Outlines and
// centers are in cells from the card's middle, and only `patches_under` measures in tiles.
import ./mask { Cell, cell_count, side }
import ./painting { center_of }
import ./point { Point }
import ./polygon { Piece, pieces }

const tiles_across_cell = 2
pub const tiles_across = tiles_across_cell * side
pub const tile_count = tiles_across * tiles_across
pub type Tile = Int where 0 <= it < tile_count

pub fn cell_of(tile: Tile) -> Cell {
  tile / tiles_across / tiles_across_cell * side + tile % tiles_across / tiles_across_cell
}

// They come in the order top left, top right, bottom left and bottom right.
pub fn tiles_of(cell: Cell) -> [Tile; 4] {
  first = tiles_across_cell * (cell / side * tiles_across + cell % side)
  [first, first + 1, first + tiles_across, first + tiles_across + 1]
}

// Areas are in whole grains, so that they add up to the same in any order.
pub const grains_in_tile = 1 << 30
pub const grains_in_cell = 4 * grains_in_tile

pub fn in_tiles(area: Int) -> F64 { F64(area) / F64(grains_in_tile) }

pub fn in_cells(area: Int) -> F64 { F64(area) / F64(grains_in_cell) }

// Part of a tile that's covered. One whose area is negative takes back a part that's counted as
// covered already.
pub data Patch { tile: Tile, area: Int, center: Point }

pub fn Patch.is_whole_cell(self) -> Bool { @area == grains_in_cell }

// What a convex outline covers. `sign` is 1, or -1 to take that back.
pub fn patches_under(outline: [Point], sign: Int) -> List<Patch> {
  pieces(outline.map(it => it.times(F64(tiles_across_cell)))).filter_map(it => patch_of(it, sign))
}

// It's none for a piece that's off the card.
fn patch_of(piece: Piece, sign: Int) -> Patch? {
  (column, row) = (piece.column + tiles_across / 2, piece.row + tiles_across / 2)
  if not (0 <= column < tiles_across and 0 <= row < tiles_across) { return none }
  area = (piece.area * F64(grains_in_tile)).round().to_int() else panic("a piece is within a tile")
  center = piece.center.times(1.0 / F64(tiles_across_cell))
  Patch { tile: row * tiles_across + column, area: sign * area, center }
}

// Where all four tiles of a cell are covered, one patch stands for them, which is quicker.
pub fn with_whole_cells(patches: [Patch]) -> List<Patch> {
  var covered = List.filled(cell_count, 0), joined = List<Patch>()
  for patch in patches {
    if patch.area == grains_in_tile { covered[cell_of(patch.tile)] += 1 }
  }

  for patch in patches {
    cell = cell_of(patch.tile)
    if covered[cell] < 4 or patch.area != grains_in_tile {
      joined.push(patch)
    } else if patch.tile == tiles_of(cell)[0] {
      joined.push(Patch { tile: patch.tile, area: grains_in_cell, center: center_of(cell) })
    }
  }

  joined
}

pub fn Patch.after_quarter_turn(self) -> Patch {
  (column, row) = (@tile % tiles_across, @tile / tiles_across)
  Patch {
    tile: (tiles_across - 1 - column) * tiles_across + row,
    area: @area,
    center: Point { x: @center.y, y: -@center.x },
  }
}
