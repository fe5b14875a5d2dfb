// A mask on a telescope that has a secondary or struts. Everything is worked out as the card sees
// it.
//
// The secondary is round, so the card and the secondary are transformed just once. At each
// rotation, the waves that the struts stop are then taken away.
import math { pi }
import ./brightness { Brightness, from_share }
import ./delays { Delays, Source, bands }
import ./mask { Mask, Shade, side }
import ./point { Point }
import ./shadow { Patch, Shadow, Tile, cell_of, grains_in_cell, grains_in_tile }
import ./sky { Place, Rotation, on_star, spot_at }
import ./star { StarImage, size }
import ./waves { Wave, Waves }

// Less than a millionth of a cell is only what rounding leaves of a hole that's covered.
const least_area = grains_in_cell / 1_000_000

// `waves` and `quarters` are what would get through if there were no struts. The latter is in
// quarters of a grain's light.
pub type Obstructed {
  mask: Mask,
  shadow: Frozen<Shadow>,
  waves: Waves,
  quarters: Int,
  delays: Delays,
}

pub fn Obstructed.new(mask: Mask, shadow: Frozen<Shadow>) -> Obstructed {
  var quarters = 0
  for tile, area in shadow.open { quarters += area * shade_of(mask, tile).quarters }

  waves = waves_through(mask, shadow.open, peak_area(shadow.value))
  Obstructed { mask, shadow, waves, quarters, delays: Delays() }
}

fn shade_of(mask: Mask, tile: Tile) -> Shade { mask.cells[cell_of(tile)] }

fn in_cells(area: Int) -> F64 { F64(area) / F64(grains_in_cell) }

fn in_tiles(area: Int) -> F64 { F64(area) / F64(grains_in_tile) }

// Brightness is counted against the peak from this many clear cells, at every rotation.
fn peak_area(shadow: Shadow) -> F64 { in_cells(shadow.bare_area(0)) }

// `open` has the area that the telescope leaves of each tile.
fn waves_through(mask: Mask, open: [Int], peak: F64) -> Waves {
  Waves.of(peak, tile => shade_of(mask, tile).amplitude() * in_tiles(open[tile]))
}

// The share of the light that gets through, of what would with no mask.
pub fn Obstructed.light(self, rotation: Rotation) -> F64 {
  @light_past(@shadow.patches(rotation), rotation)
}

fn Obstructed.light_past(self, patches: [Patch], rotation: Rotation) -> F64 {
  quarters = @quarters - patches.sum(it => it.area * shade_of(@mask, it.tile).quarters)
  if quarters < 4 * least_area { 0.0 } else { F64(quarters) / F64(4 * @shadow.bare_area(rotation)) }
}

// The light that gets through, the star's light at its own center, and its glare at a place.
pub fn Obstructed.measure(self, place: Place, rotation: Rotation) -> (F64, Brightness, Brightness) {
  claim identical(result.0, @light(rotation))

  patches = @shadow.patches(rotation)
  light = @light_past(patches, rotation)
  if light == 0.0 { return (light, 0, 0) }

  peak = peak_area(@shadow.value)
  var stopped = Stopped {}
  for patch in patches {
    amplitude = shade_of(@mask, patch.tile).amplitude() * in_cells(patch.area) / peak
    edit sources = if patch.is_whole_cell() { stopped.cells } else { stopped.tiles }
    sources.push(Source { amplitude, center: patch.center })
  }

  // Round the star, each point of the spot is as bright as the one that's opposite it.
  core = spot_at(on_star, 0)[..4].map(it => @in_white_light(it, stopped))
  spot = spot_at(place, rotation).map(it => @in_white_light(it, stopped))
  (light, from_share((core[0] + 2.0 * core[1..].sum()) / 7.0), from_share(spot.sum() / 7.0))
}

// The waves that the struts stop, from whole cells and from tiles or parts of them.
data Stopped { cells: List<Source> = [], tiles: List<Source> = [] }

// The star's light at an offset, averaged over the spectrum.
fn Obstructed.in_white_light(self, offset: Point, stopped: Stopped) -> F64 {
  from_cells = @delays.waves(stopped.cells, offset)
  from_tiles = @delays.waves(stopped.tiles, offset)
  var total = 0.0
  for band, shrink in bands {
    there = offset.times(shrink)

    // A cell's four tiles are a quarter of a cell each way from its center.
    phase = there.times(pi / F64(2 * side))
    from_whole = from_cells[band].times(Wave { re: phase.x.cos() * phase.y.cos() })
    total += @waves.at(there).minus(from_whole).minus(from_tiles[band]).light() * shrink * shrink
  }

  total / F64(bands.size)
}

// The whole image at one rotation. Here a tile that's partly covered is evenly dimmed instead, and
// the detail that this smooths away throws its light past the transform's edge.
pub fn Obstructed.image(self, rotation: Rotation) -> StarImage {
  claim (result.total_light() - @light(rotation)).abs() <= 1e-9 * @light(rotation)

  light = @light(rotation)
  var open = @shadow.open_at(rotation)
  if light == 0.0 { open.fill(0) }

  var thrown = 0.0
  for tile, area in open {
    share = in_tiles(area)
    thrown += F64(shade_of(@mask, tile).quarters) / 4.0 * in_cells(area) * (1.0 - share)
  }

  (peak, bare) = (peak_area(@shadow.value), in_cells(@shadow.bare_area(rotation)))
  waves = waves_through(@mask, open, peak)
  unit = peak * peak / F64(size * size) / bare
  samples = waves.samples.map(wave => wave.light())
  StarImage.holding(light, samples, unit, waves.outer_light * unit + thrown / bare)
}
