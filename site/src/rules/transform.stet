// The two-dimensional Fourier transform of a grid of cells, which gives the waves that reach the
// sky. star_image.stet uses it for the pictures, and cell_waves.stet for the glare.
//
// Its samples are in columns and rows that are counted from the star, right and down. The sample on
// the far side of the star from any other is its twin, which has the same light and the opposite
// phase. So only the right half is worked out.
import ./fourier { Spectrum, padding, spectrum_size }
import ./mask { Line, side }
import ./wave { Wave }

// The transform is this many samples square, with `padding` of them to each λ/D.
pub const size = spectrum_size
pub const middle = size / 2

type Column = Int where 0 <= it <= middle
type Row = Int where -middle <= it < middle

// Samples are kept column by column from the star outward, each from the top down.
pub fn index_of(column: Int, row: Int) -> Int { column * size + middle + row }

// Each column stands for its twin on the left too, except the two that are their own twins.
pub fn twins(column: Int) -> F64 {
  if column == 0 or column == middle { 1.0 } else { 2.0 }
}

// Splits an angle in λ/D into the column or row before it, and how far it is toward the next.
pub fn locate(angle: F64) -> (Int, F64) {
  position = angle * F64(padding)
  (position.floor().to_int() else panic("an angle is finite"), position - position.floor())
}

// A grid after the first pass, which transforms each of its rows. It's laid out column by column.
pub type Rows { re: List<F64>, im: List<F64> }

// The waves will be shares of `peak`, and count their phases from the top left cell.
pub fn transform_rows(peak: F64, amplitude_at: fn(Line, Line) -> F64) -> Rows {
  var re = List.filled((middle + 1) * side, 0.0), im = List.filled((middle + 1) * side, 0.0)
  var spectrum = Spectrum()
  zeros = List.filled(side, 0.0)
  for row in 0..side {
    amplitudes = List.filled_by(side, column => amplitude_at(column, row))
    spectrum.transform(amplitudes, zeros)
    for column in 0..=middle {
      re[column * side + row] = spectrum.re[column] / peak
      im[column * side + row] = spectrum.im[column] / peak
    }
  }

  Rows { re, im }
}

// One place in the transform, with the waves that each grid sends there.
pub type Sample { pub readonly column: Column, pub readonly row: Row, spectra: [Spectrum] }

pub fn Sample.wave(self, grid: Int) -> Wave {
  entry = @row.floor_mod(size)
  Wave { re: @spectra[grid].re[entry], im: @spectra[grid].im[entry] }
}

// The second pass, over one grid or several side by side. `keep` says what's wanted of each sample,
// which is quicker than storing every grid's waves.
pub fn transform_columns<T: Copy + Owned>(
  grids: [Rows],
  blank: T,
  keep: fn(Sample) -> T,
) -> List<T> {
  var spectra = grids.map(_ => Spectrum()), kept = List.filled((middle + 1) * size, blank)
  for column in 0..=middle {
    (start, end) = (column * side, (column + 1) * side)
    for at, grid in grids {
      spectra[at].transform(grid.re[start..end], grid.im[start..end])
    }

    for row in -middle..middle {
      kept[index_of(column, row)] = keep(Sample { column, row, spectra })
    }
  }

  kept
}
