// A slow, plain model of the optics, which shares no arithmetic with the code that it checks.
import math { tau }
import ./mask { Mask }

// Adds up the wave from every cell, at `right` and `down` λ/D from the star.
pub fn summed_brightness(mask: Mask, right: F64, down: F64) -> F64 {
  var re = 0.0, im = 0.0
  for cell, shade in mask.cells {
    amplitude = (F64(shade.quarters) * 0.25).sqrt()
    phase = tau * (F64(cell % 128) * right + F64(cell / 128) * down) / 128.0
    re += amplitude * phase.cos()
    im += amplitude * phase.sin()
  }

  (re * re + im * im) / (12_892.0 * 12_892.0)
}
