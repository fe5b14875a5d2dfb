// The star's light on a spot of the sky, from the opening's true outlines. Everything is worked out
// as the card sees it.
//
// The cells are squares, and are transformed just once. The waves from whatever the round rim, the
// secondary and the struts cover of them are then taken away.
import math { pi }
import ./brightness { Brightness, from_share }
import ./delays { Delays, Source, bands }
import ./mask { Mask, cell_count, side }
import ./point { Point }
import ./rim { painted_cell }
import ./shadow { Patch, cell_of, in_cells, rim_patches }
import ./sky { Place, Rotation, on_star, spot_at }
import ./waves { CellWaves, Wave }

// `amplitudes` has each cell's wave, as a share of the one that there'd be with no mask. `edges`
// are the waves that the rim and the secondary's edge stop, which they do at every rotation.
pub type Opening { amplitudes: List<F64>, waves: CellWaves, edges: List<Source>, delays: Delays }

// `secondary` is what that covers, and `bare_area` is how many cells would be open with no mask.
pub fn Opening.new(mask: Mask, secondary: [Patch], bare_area: F64) -> Opening {
  peak = bare_area - in_cells(rim_patches.sum(it => it.area))
  var amplitudes = List.filled_by(cell_count, it => mask.cells[painted_cell(it)].amplitude() / peak)
  for patch in secondary {
    if patch.is_whole_cell() { amplitudes[cell_of(patch.tile)] = 0.0 }
  }

  waves = CellWaves.of(cell => if mask.cells[cell] == :blocked { 0.0 } else { amplitudes[cell] })
  var stopped = Stopped {}
  stopped.add(rim_patches + secondary, amplitudes)
  Opening { amplitudes, waves, edges: stopped.pieces, delays: Delays() }
}

// The waves that are stopped at one rotation, from whole cells and from pieces of them.
pub type Stopped { cells: List<Source> = [], pieces: List<Source> = [] }

fn Stopped.add(edit self, patches: [Patch], amplitudes: [F64]) {
  for patch in patches {
    area = in_cells(patch.area)
    amplitude = amplitudes[cell_of(patch.tile)] * area
    if amplitude == 0.0 { continue }
    if patch.is_whole_cell() {
      @cells.push(Source { amplitude, center: patch.center })
    } else {
      @pieces.push(Source { amplitude, center: patch.center, area: area.abs() })
    }
  }
}

// `struts` is what they cover at that rotation.
pub fn Opening.stopped(self, struts: [Patch]) -> Stopped {
  var stopped = Stopped { pieces: @edges }
  stopped.add(struts, @amplitudes)
  stopped
}

// The star's light at a place, averaged over the spot and the spectrum, with the mask turned.
pub fn Opening.glare(self, stopped: Stopped, place: Place, rotation: Rotation) -> Brightness {
  from_share(spot_at(place, rotation).sum(it => @in_white_light(it, stopped)) / 7.0)
}

// The star's light at its own center, measured as glare is.
pub fn Opening.core(self, stopped: Stopped) -> Brightness {
  // Round the star, each point of the spot is as bright as the one that's opposite it.
  half = spot_at(on_star, 0)[..4].map(it => @in_white_light(it, stopped))
  from_share((half[0] + 2.0 * half[1..].sum()) / 7.0)
}

// The star's light at an offset, averaged over the spectrum.
fn Opening.in_white_light(self, offset: Point, stopped: Stopped) -> F64 {
  from_cells = @delays.waves(stopped.cells, offset)
  from_pieces = @delays.waves(stopped.pieces, offset)
  var total = 0.0
  for band, shrink in bands {
    there = offset.times(shrink)
    square = Wave { re: across_cell(there.x) * across_cell(there.y) }
    from_squares = @waves.at(there).minus(from_cells[band]).times(square)
    total += from_squares.minus(from_pieces[band]).light() * shrink * shrink
  }

  total / F64(bands.size)
}

// How much weaker a wave is for being spread across a cell, at an angle from the star.
fn across_cell(angle: F64) -> F64 {
  phase = pi * angle / F64(side)
  if phase == 0.0 { 1.0 } else { phase.sin() / phase }
}
