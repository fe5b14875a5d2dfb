// The waves that reach the sky from an opening that's given tile by tile, or cell by cell. Unlike
// an image, they keep their phases, so the waves that a strut stops can still be taken from them.
import math { tau }
import ./fourier { Spectrum, padding }
import ./mask { Cell, side }
import ./point { Point }
import ./shadow { Tile, tiles_across }
import ./star { cubic, middle, size, transform_rows, twins }

// A complex amplitude. A wave from the middle of the opening has no phase.
pub data Wave { re: F64 = 0.0, im: F64 = 0.0 }

pub fn Wave.delayed_by(cycles: F64) -> Wave {
  Wave { re: (tau * cycles).cos(), im: -(tau * cycles).sin() }
}

pub fn Wave.plus(self, other: Wave) -> Wave { Wave { re: @re + other.re, im: @im + other.im } }

pub fn Wave.minus(self, other: Wave) -> Wave { Wave { re: @re - other.re, im: @im - other.im } }

pub fn Wave.times(self, other: Wave) -> Wave {
  Wave { re: @re * other.re - @im * other.im, im: @re * other.im + @im * other.re }
}

pub fn Wave.light(self) -> F64 { @re * @re + @im * @im }

// `samples` is laid out as a StarImage's is. A transform of tiles goes twice as far from the star
// as that, and `outer_light` is the sum of the light in the rest of its samples.
pub type Waves { pub readonly samples: List<Wave>, pub readonly outer_light: F64 }

// The tiles in one corner of each cell make a grid like the cells' own, so this joins the
// transforms of four such grids. The waves are shares of the one from `peak` clear cells.
pub fn Waves.of(peak: F64, amplitude_of: fn(Tile) -> F64) -> Waves {
  grids = List.filled_by(4, corner => transform_rows(4.0 * peak, (column, row) => {
    amplitude_of((2 * row + corner / 2) * tiles_across + 2 * column + corner % 2)
  }))

  // A transform counts its phases from its first tile, which is this many cells from the middle.
  [first, second] = [-63.75, -63.25].map(cells => {
    List.filled_by(size + 1, at => Wave.delayed_by(cells * F64(at - middle) / F64(size)))
  }) else panic("there are two")

  var spectra = List.filled_by(4, _ => Spectrum())
  var samples = List.filled((middle + 1) * size, Wave {}), outer_light = 0.0
  for column in 0..=middle {
    start = column * side
    for corner, (re, im) in grids {
      spectra[corner].transform(re[start..start + side], im[start..start + side])
    }

    (left, right) = (first[middle + column], second[middle + column])
    for row in 0..size {
      entry = (row + middle) % size
      top_left = entry_of(spectra[0], entry).times(left).times(first[row])
      top_right = entry_of(spectra[1], entry).times(right).times(first[row])
      bottom_left = entry_of(spectra[2], entry).times(left).times(second[row])
      bottom_right = entry_of(spectra[3], entry).times(right).times(second[row])
      (top, bottom) = (top_left.plus(top_right), bottom_left.plus(bottom_right))
      samples[column * size + row] = top.plus(bottom)

      // A whole image farther across or down, every other tile's wave is reversed.
      (top_across, bottom_across) = (top_left.minus(top_right), bottom_left.minus(bottom_right))
      outer_light += twins(column) * (
        top.minus(bottom).light() + top_across.plus(bottom_across).light()
          + top_across.minus(bottom_across).light()
      )
    }
  }

  Waves { samples, outer_light }
}

fn entry_of(spectrum: Spectrum, entry: Int) -> Wave {
  Wave { re: spectrum.re[entry], im: spectrum.im[entry] }
}

// The waves from a point at each cell's center. `samples` goes column by column from the star
// outward, each from the star down. They count their phases from the cell that's just right of and
// below the middle, so they repeat every `size` samples, both ways.
pub type CellWaves { samples: List<Wave> }

pub fn CellWaves.of(amplitude_of: fn(Cell) -> F64) -> CellWaves {
  (rows_re, rows_im) = transform_rows(1.0, (column, row) => amplitude_of(row * side + column))

  // A transform counts its phases from its first cell.
  shifts = List.filled_by(size, at => Wave.delayed_by(-F64(at * side / 2) / F64(size)))
  var spectrum = Spectrum(), samples = List.filled((middle + 1) * size, Wave {})
  for column in 0..=middle {
    start = column * side
    spectrum.transform(rows_re[start..start + side], rows_im[start..start + side])
    for row in 0..size {
      samples[column * size + row] = entry_of(spectrum, row).times(shifts[(column + row) % size])
    }
  }

  CellWaves { samples }
}

// The wave at any offset from the star, fitted to the sixteen nearest samples.
pub fn CellWaves.at(self, offset: Point) -> Wave {
  (column, across) = sample_before(offset.x)
  (row, down) = sample_before(offset.y)
  Wave {
    re: cubic(across, right => cubic(down, below => @sample(column + right, row + below).re)),
    im: cubic(across, right => cubic(down, below => @sample(column + right, row + below).im)),
  }.times(Wave.delayed_by((offset.x + offset.y) / F64(2 * side)))
}

// Splits any angle into the sample before it, and how far it is toward the next.
fn sample_before(angle: F64) -> (Int, F64) {
  position = angle * F64(padding)
  (position.floor().to_int() else panic("an angle is finite"), position - position.floor())
}

// Counts columns and rows from the star. A wave's twin on the left has the opposite phase.
fn CellWaves.sample(self, column: Int, row: Int) -> Wave {
  right = column.floor_mod(size)
  if right <= middle { return @samples[right * size + row.floor_mod(size)] }
  twin = @samples[(size - right) * size + (-row).floor_mod(size)]
  Wave { re: twin.re, im: -twin.im }
}
