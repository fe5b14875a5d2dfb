// For the glare: the waves that reach the sky from a point at each cell's center. They keep their
// phases, so that what the rim, the secondary and the struts stop can be taken from them.
import ./mask { Cell, side }
import ./point { Point }
import ./transform { index_of, locate, middle, size, transform_columns, transform_rows }
import ./wave { Wave }

// The samples count their phases from the cell that's just right of and below the middle. So they
// change slowly, and they repeat every `size` samples, both ways.
pub type CellWaves { samples: List<Wave> }

pub fn CellWaves.of(amplitude_of: fn(Cell) -> F64) -> CellWaves {
  grid = transform_rows(1.0, (column, row) => amplitude_of(row * side + column))
  shifts = List.filled_by(size, at => Wave.delayed_by(-F64(at * side / 2) / F64(size)))
  samples = transform_columns([grid], Wave {}, sample => {
    sample.wave(0).times(shifts[(sample.column + sample.row).floor_mod(size)])
  })

  CellWaves { samples }
}

// The wave at any offset from the star. It's fitted to the sixteen nearest samples, since straight
// lines between them would fill in the dark rings.
pub fn CellWaves.at(self, offset: Point) -> Wave {
  (column, across) = locate(offset.x)
  (row, down) = locate(offset.y)
  cubic(across, right => cubic(down, below => @sample(column + right, row + below)))
    .times(Wave.delayed_by((offset.x + offset.y) / F64(2 * side)))
}

// The cubic through the waves at -1, 0, 1 and 2, at `t` between the middle two.
fn cubic(t: F64, wave_at: fn(Int) -> Wave) -> Wave {
  (a, b, c, d) = (wave_at(-1), wave_at(0), wave_at(1), wave_at(2))
  Wave { re: cubic_part(t, a.re, b.re, c.re, d.re), im: cubic_part(t, a.im, b.im, c.im, d.im) }
}

fn cubic_part(t: F64, a: F64, b: F64, c: F64, d: F64) -> F64 {
  outer = (t - 1.0) * t * ((t + 1.0) * d - (t - 2.0) * a) / 6.0
  inner = (t + 1.0) * (t - 2.0) * ((t - 1.0) * b - t * c) / 2.0
  outer + inner
}

// A very wide spot reaches past the transform's edge, so this takes any column and row.
fn CellWaves.sample(self, column: Int, row: Int) -> Wave {
  right = column.floor_mod(size)
  if right <= middle { return @samples[index_of(right, wrapped(row))] }
  twin = @samples[index_of(size - right, wrapped(-row))]
  Wave { re: twin.re, im: -twin.im }
}

fn wrapped(row: Int) -> Int { (row + middle).floor_mod(size) - middle }
