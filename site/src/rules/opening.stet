// The star's light on a spot of the sky, from the opening's true outlines. Everything is worked out
// as the card sees it.
//
// The cells are squares, and are transformed just once. The waves from whatever the round rim, the
// secondary and the struts cover of them are then taken away.
import math { pi }
import ./brightness { Brightness, from_share }
import ./delays { Delays, Source, bands }
import ./mask { Cell, Mask, cell_count, open_area, side }
import ./point { Point }
import ./rim { painted_cell }
import ./shadow { Patch, Shadow, cell_of, in_cells, rim_patches }
import ./sky { Place, Rotation, farthest, on_star, spot_at }
import ./waves { CellWaves, Wave }

// `amplitudes` has each cell's wave, as a share of the one that there'd be with no mask. `edges`
// are the waves that the rim and the secondary's edge stop, which they do at every rotation.
pub type Opening {
  amplitudes: List<F64>,
  waves: CellWaves,
  edges: List<Source>,
  spot_width: F64,
  delays: Delays,
}

pub fn Opening.new(mask: Mask, shadow: Shadow) -> Opening {
  peak = in_cells(shadow.bare_area(0) - rim_patches.sum(it => it.area))
  var amplitudes = List.filled_by(cell_count, it => mask.cells[painted_cell(it)].amplitude() / peak)
  for patch in shadow.secondary {
    if patch.is_whole_cell() { amplitudes[cell_of(patch.tile)] = 0.0 }
  }

  waves = CellWaves.of(cell => if mask.cells[cell] == :blocked { 0.0 } else { amplitudes[cell] })
  var stopped = Stopped {}
  stopped.add(rim_patches + shadow.secondary, amplitudes)
  spot_width = image_width(mask, shadow)
  delays = Delays(farthest + spot_width / 2.0)
  Opening { amplitudes, waves, edges: stopped.pieces, spot_width, delays }
}

// How many λ/D wide a star's image is taken to be. It's that of a round hole with the opening's
// area, where film counts as open and struts are left out.
fn image_width(mask: Mask, shadow: Shadow) -> F64 {
  hidden = shadow.secondary.filter(it => it.is_whole_cell()).map(it => cell_of(it.tile))
  seen = mask.cells.count(it => it != :blocked) - count_open(mask, hidden)
  if seen == 0 { return 1.0 }

  // A secondary doesn't widen the image of an opening that's all round it, so then its area counts.
  // A hole that reaches only part of its edge gets the square of that share, as areas go.
  share = F64(count_open(mask, shadow.secondary_edge)) / F64(shadow.secondary_edge.size)
  (F64(open_area) / (F64(seen) + share * share * F64(hidden.size))).sqrt()
}

fn count_open(mask: Mask, cells: [Cell]) -> Int { cells.count(it => mask.cells[it] != :blocked) }

// The waves that are stopped at one rotation, from whole cells and from pieces of them.
pub type Stopped { cells: List<Source> = [], pieces: List<Source> = [] }

fn Stopped.add(edit self, patches: [Patch], amplitudes: [F64]) {
  for patch in patches {
    area = in_cells(patch.area)
    amplitude = amplitudes[cell_of(patch.tile)] * area
    if amplitude == 0.0 { continue }
    if patch.is_whole_cell() {
      @cells.push(Source { amplitude, center: patch.center })
    } else {
      @pieces.push(Source { amplitude, center: patch.center, area: area.abs() })
    }
  }
}

// `struts` is what they cover at that rotation.
pub fn Opening.stopped(self, struts: [Patch]) -> Stopped {
  var stopped = Stopped { pieces: @edges }
  stopped.add(struts, @amplitudes)
  stopped
}

// The star's light at a place, averaged over the spot and the spectrum, with the mask turned.
pub fn Opening.glare(self, stopped: Stopped, place: Place, rotation: Rotation) -> Brightness {
  from_share(spot_at(place, rotation, @spot_width).sum(it => @in_white_light(it, stopped)) / 7.0)
}

// The star's light at its own center, measured as glare is.
pub fn Opening.core(self, stopped: Stopped) -> Brightness {
  // Round the star, each point of the spot is as bright as the one that's opposite it.
  half = spot_at(on_star, 0, @spot_width)[..4].map(it => @in_white_light(it, stopped))
  from_share((half[0] + 2.0 * half[1..].sum()) / 7.0)
}

// The star's light at an offset, averaged over the spectrum.
fn Opening.in_white_light(self, offset: Point, stopped: Stopped) -> F64 {
  from_cells = @delays.waves(stopped.cells, offset)
  from_pieces = @delays.waves(stopped.pieces, offset)
  var total = 0.0
  for band, shrink in bands {
    there = offset.times(shrink)
    square = Wave { re: across_cell(there.x) * across_cell(there.y) }
    from_squares = @waves.at(there).minus(from_cells[band]).times(square)
    total += from_squares.minus(from_pieces[band]).light() * shrink * shrink
  }

  total / F64(bands.size)
}

// How much weaker a wave is for being spread across a cell, at an angle from the star.
fn across_cell(angle: F64) -> F64 {
  phase = pi * angle / F64(side)
  if phase == 0.0 { 1.0 } else { phase.sin() / phase }
}
