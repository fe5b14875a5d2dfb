// The shadow that a telescope's secondary and struts cast on the card. A plain telescope, which has
// neither, has no Shadow.
import ./mask { is_in_aperture }
import ./obstruction { Obstruction }
import ./point { Point }
import ./sky { Diameter, Rotation }
import ./struts { Struts }
import ./tiles {
  Patch, cell_of, grains_in_tile, patches_under, tile_count, tiles_of, with_whole_cells,
}

// The secondary's outline is in cells. `open` is what the staircase and the secondary leave of each
// tile, which is the same at every rotation, and `open_area` is its sum.
pub type Shadow {
  pub readonly secondary_outline: List<Point>,
  pub readonly secondary_patches: List<Patch>,
  pub readonly struts: Struts,
  pub readonly open: List<Int>,
  open_area: Int,
}

pub fn Shadow.new(obstruction: Obstruction, diameter: Diameter) -> Shadow {
  // With a corner at each degree, this is the same polygon however the card is turned.
  outline = List.filled_by(360, it => Point.polar(obstruction.secondary_radius(), it))
  var open =
    List.filled_by(tile_count, it => if is_in_aperture(cell_of(it)) { grains_in_tile } else { 0 })

  hidden = patches_under(outline, 1)
  for patch in hidden { open[patch.tile] -= patch.area }

  struts = Struts(obstruction, diameter, outline, open)
  open_area = open.sum()
  Shadow {
    secondary_outline: outline,
    secondary_patches: with_whole_cells(hidden),
    struts,
    open,
    open_area,
  }
}

// What the whole telescope leaves of each tile.
pub fn Shadow.open_at(self, rotation: Rotation) -> List<Int> {
  var left = copy @open
  for patch in @struts.patches(rotation) {
    if patch.is_whole_cell() {
      for tile in tiles_of(cell_of(patch.tile)) { left[tile] -= grains_in_tile }
    } else {
      left[patch.tile] -= patch.area
    }
  }

  left
}

// The area that's open with no mask. The rim is the staircase of the card's cells, so this differs
// by a few cells from one rotation to another.
pub fn Shadow.bare_area(self, rotation: Rotation) -> Int { @open_area - @struts.area(rotation) }
