import ./mask { cell_count }
import ./shadow { tile_count }

// This has no symmetry, and tiles in one cell differ.
fn amplitude(tile: Tile) -> F64 { F64((tile % 256 / 7 + tile / 256 * (tile % 256) / 300) % 5) }

test "the waves are the sum of the tiles' own, and hold their light" {
  waves = Waves.of(1000.0, amplitude)
  for (column, row) in [(0, 0), (1, -3), (26, 62), (399, 96), (160, -364)] {
    (x, y) = (F64(column) / 8.0, F64(row) / 8.0)
    var re = 0.0, im = 0.0
    for tile in 0..tile_count {
      phase = tau * (x * (F64(tile % 256) - 127.5) + y * (F64(tile / 256) - 127.5)) / 256.0
      re += amplitude(tile) * phase.cos() / 4000.0
      im -= amplitude(tile) * phase.sin() / 4000.0
    }

    found = waves.samples[column * size + middle + row]
    expect found.minus(Wave { re, im }).light() < 1e-12 * (re * re + im * im)
  }

  var total = waves.outer_light, wanted = 0.0
  for at, wave in waves.samples { total += twins(at / size) * wave.light() }
  for tile in 0..tile_count { wanted += amplitude(tile).powi(2) / 4.0 }

  expect (total * 1e6 / F64(size * size) / wanted).is_near(1.0, 1e-10)
}

test "between the samples, the cells' waves are the sum of their own" {
  waves = CellWaves.of(cell => amplitude(cell))
  for (x, y) in [
    (0.0, 0.0), (0.05, -0.3), (-3.3, 7.77), (49.9, 12.0), (-20.01, -45.5), (63.95, -64.0),
    (-118.3, 77.7),
  ] {
    var re = 0.0, im = 0.0
    for cell in 0..cell_count {
      phase = tau * (x * (F64(cell % 128) - 63.5) + y * (F64(cell / 128) - 63.5)) / 128.0
      re += amplitude(cell) * phase.cos()
      im -= amplitude(cell) * phase.sin()
    }

    expect waves.at(Point { x, y }).minus(Wave { re, im }).light() < 1e-5 * (re * re + im * im)
  }
}
