// Measures glare, which is the star's light on a spot of the sky, from the opening's true outlines.
// Everything is worked out as the card sees it.
//
// The cells are squares, and are transformed just once. The waves from whatever the round rim, the
// secondary and the struts cover of them are then taken away.
import math { pi }
import ./brightness { Brightness, from_share }
import ./cell_waves { CellWaves }
import ./delays { Delays, Source, bands }
import ./mask { Mask, cell_count, open_area, side }
import ./point { Point }
import ./rim { painted_cell, rim_patches }
import ./shadow { Shadow }
import ./sky { Place, Rotation, farthest }
import ./spot { core_points, image_width, spot_at }
import ./tiles { Patch, cell_of, grains_in_cell, in_cells }
import ./wave { Wave }

// One mask on one telescope, ready to be measured at any place and rotation.
//
// `amplitudes` has each cell's wave, as a share of the one that there'd be with no mask. `edges`
// are the waves that the rim and the secondary's edge stop, which they do at every rotation.
// `edges_at_core` has their sum in each band, at each of the `core_points`.
pub type GlareMeter {
  amplitudes: List<F64>,
  waves: CellWaves,
  edges: List<Source>,
  edges_at_core: List<List<Wave>>,
  spot_width: F64,
  delays: Delays,
}

// `shadow` is none for a plain telescope.
pub fn GlareMeter.new(mask: Mask, shadow: Frozen<Shadow>?) -> GlareMeter {
  secondary = shadow?.secondary_patches else []
  bare_area = shadow?.bare_area(0) else open_area * grains_in_cell
  peak = in_cells(bare_area - rim_patches.sum(it => it.area))
  var amplitudes = List.filled_by(cell_count, it => mask.cells[painted_cell(it)].amplitude() / peak)
  for patch in secondary {
    if patch.is_whole_cell() { amplitudes[cell_of(patch.tile)] = 0.0 }
  }

  waves = CellWaves.of(cell => if mask.cells[cell] == :blocked { 0.0 } else { amplitudes[cell] })
  edges = Stopped.by(rim_patches + secondary, amplitudes).pieces
  spot_width = image_width(mask, shadow)
  delays = Delays(farthest + spot_width / 2.0)
  edges_at_core = core_points(spot_width).map(it => delays.waves(edges, it))
  GlareMeter { amplitudes, waves, edges, edges_at_core, spot_width, delays }
}

// The waves that some patches stop, from whole cells and from pieces of them.
pub type Stopped { cells: List<Source> = [], pieces: List<Source> = [] }

pub const no_struts = Stopped {}

fn Stopped.by(patches: [Patch], amplitudes: [F64]) -> Stopped {
  var stopped = Stopped {}
  for patch in patches {
    area = in_cells(patch.area)
    amplitude = amplitudes[cell_of(patch.tile)] * area
    if amplitude == 0.0 { continue }
    if patch.is_whole_cell() {
      stopped.cells.push(Source { amplitude, center: patch.center })
    } else {
      stopped.pieces.push(Source { amplitude, center: patch.center, area: area.abs() })
    }
  }

  stopped
}

pub fn GlareMeter.stopped_by(self, struts: [Patch]) -> Stopped { Stopped.by(struts, @amplitudes) }

// The star's light at a place, averaged over the spot and the spectrum, with the mask turned.
// `struts` is what they stop at that rotation.
pub fn GlareMeter.glare(self, struts: Stopped, place: Place, rotation: Rotation) -> Brightness {
  pieces = @edges + struts.pieces
  spot = spot_at(place, rotation, @spot_width)
  from_share(spot.sum(it => @in_white_light(it, struts.cells, @delays.waves(pieces, it))) / 7.0)
}

// The star's light at its own center, measured as glare is.
pub fn GlareMeter.core(self, struts: Stopped) -> Brightness {
  // This is `glare` on the star itself, by a quicker way, since each rotation needs it again.
  var total = 0.0
  for at, offset in core_points(@spot_width) {
    var from_pieces = @delays.waves(struts.pieces, offset)
    for band, wave in @edges_at_core[at] { from_pieces[band] = from_pieces[band].plus(wave) }

    light = @in_white_light(offset, struts.cells, from_pieces)
    total += if at == 0 { light } else { 2.0 * light }
  }

  from_share(total / 7.0)
}

// The star's light at an offset, averaged over the spectrum. What's stopped is some whole cells,
// and `from_pieces` in each band.
fn GlareMeter.in_white_light(self, offset: Point, cells: [Source], from_pieces: [Wave]) -> F64 {
  from_cells = @delays.waves(cells, offset)
  var total = 0.0
  for band, shrink in bands {
    there = offset.times(shrink)
    square = Wave { re: across_cell(there.x) * across_cell(there.y) }
    from_squares = @waves.at(there).minus(from_cells[band]).times(square)
    total += from_squares.minus(from_pieces[band]).light() * shrink * shrink
  }

  total / F64(bands.size)
}

// How much weaker a wave is for being spread across a cell, at an angle from the star.
fn across_cell(angle: F64) -> F64 {
  phase = pi * angle / F64(side)
  if phase == 0.0 { 1.0 } else { phase.sin() / phase }
}
