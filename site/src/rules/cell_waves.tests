import math { tau }
import ./mask { cell_count }
import ./samples { uneven_amplitude }

test "between the samples, the cells' waves are the sum of their own" {
  waves = CellWaves.of(cell => uneven_amplitude(cell))
  for (x, y) in [
    (0.0, 0.0), (0.05, -0.3), (-3.3, 7.77), (49.9, 12.0), (-20.01, -45.5), (63.95, -64.0),
    (-118.3, 77.7),
  ] {
    var re = 0.0, im = 0.0
    for cell in 0..cell_count {
      phase = tau * (x * (F64(cell % 128) - 63.5) + y * (F64(cell / 128) - 63.5)) / 128.0
      re += uneven_amplitude(cell) * phase.cos()
      im -= uneven_amplitude(cell) * phase.sin()
    }

    expect waves.at(Point { x, y }).minus(Wave { re, im }).light() < 1e-5 * (re * re + im * im)
  }
}
