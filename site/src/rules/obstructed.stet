// A mask on a telescope that has a secondary or struts. Everything is worked out as the card sees
// it.
import ./glare { GlareMeter }
import ./mask { Mask, Shade }
import ./measure { Measure, signal_of }
import ./shadow { Shadow }
import ./sky { Place, Rotation }
import ./star_image { StarImage, diffract_tiles }
import ./tiles { Patch, Tile, cell_of, grains_in_cell, in_cells, in_tiles }
import ./transform { size }

// Less than a millionth of a cell is only what rounding leaves of a hole that's covered.
const least_area = grains_in_cell / 1_000_000

// `meter` and `quarters` are for what would get through if there were no struts. The latter is in
// quarters of a grain's light.
pub type Obstructed { mask: Mask, shadow: Frozen<Shadow>, meter: GlareMeter, quarters: Int }

pub fn Obstructed.new(mask: Mask, shadow: Frozen<Shadow>) -> Obstructed {
  var quarters = 0
  for tile, area in shadow.open { quarters += area * shade_of(mask, tile).quarters }

  Obstructed { mask, shadow, meter: GlareMeter(mask, shadow), quarters }
}

fn shade_of(mask: Mask, tile: Tile) -> Shade { mask.cells[cell_of(tile)] }

// The share of the light that gets through, of what would with no mask.
pub fn Obstructed.light(self, rotation: Rotation) -> F64 {
  @light_past(@shadow.struts.patches(rotation), rotation)
}

fn Obstructed.light_past(self, patches: [Patch], rotation: Rotation) -> F64 {
  quarters = @quarters - patches.sum(it => it.area * shade_of(@mask, it.tile).quarters)
  if quarters < 4 * least_area { 0.0 } else { F64(quarters) / F64(4 * @shadow.bare_area(rotation)) }
}

pub fn Obstructed.measure(self, place: Place, contrast: F64, rotation: Rotation) -> Measure {
  claim identical(result.light, @light(rotation))

  patches = @shadow.struts.patches(rotation)
  light = @light_past(patches, rotation)
  if light == 0.0 { return Measure { light, signal: 0, glare: 0 } }

  struts = @meter.stopped_by(patches + @shadow.struts.ends(rotation))
  Measure {
    light,
    signal: signal_of(@meter.core(struts), contrast),
    glare: @meter.glare(struts, place, rotation),
  }
}

// The whole image at one rotation. Here a tile that's partly covered is evenly dimmed instead, and
// the detail that this smooths away throws its light past the transform's edge.
pub fn Obstructed.image(self, rotation: Rotation) -> StarImage {
  claim (result.total_light() - @light(rotation)).abs() <= 1e-9 * @light(rotation)

  light = @light(rotation)
  var open = @shadow.open_at(rotation)
  if light == 0.0 { open.fill(0) }

  var thrown = 0.0
  for tile, area in open {
    share = in_tiles(area)
    thrown += F64(shade_of(@mask, tile).quarters) / 4.0 * in_cells(area) * (1.0 - share)
  }

  // Brightness is counted against the peak with no mask at 0°, at every rotation.
  (peak, bare) = (in_cells(@shadow.bare_area(0)), in_cells(@shadow.bare_area(rotation)))
  tiles = diffract_tiles(peak, tile => shade_of(@mask, tile).amplitude() * in_tiles(open[tile]))
  unit = peak * peak / F64(size * size) / bare
  StarImage.holding(light, tiles.samples, unit, tiles.outer_light * unit + thrown / bare)
}
