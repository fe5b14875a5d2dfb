import math { tau }
import ./samples { uneven_amplitude }

test "each grid's waves are the sum of its cells' own, in their phases too" {
  grids = List.filled_by(2, grid => {
    transform_rows(1000.0, (column, row) => uneven_amplitude(row * 256 + 2 * column + grid))
  })

  grid = each(0, 1)
  samples = transform_columns(grids, (0, 0, Wave {}), it => (it.column, it.row, it.wave(grid)))
  for (column, row) in [(0, 0), (1, -3), (26, 62), (399, 96), (160, -364), (512, -512), (7, 511)] {
    var re = 0.0, im = 0.0
    for cell in 0..128 * 128 {
      phase = tau * F64(column * (cell % 128) + row * (cell / 128)) / 1024.0
      re += uneven_amplitude(2 * cell + grid) * phase.cos() / 1000.0
      im -= uneven_amplitude(2 * cell + grid) * phase.sin() / 1000.0
    }

    (found_column, found_row, wave) = samples[index_of(column, row)]
    expect (found_column, found_row) == (column, row)
    expect wave.minus(Wave { re, im }).light() < 1e-12 * (re * re + im * im)
  }
}
