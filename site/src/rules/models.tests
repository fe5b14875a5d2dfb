// A slow, plain model of the optics, which shares no arithmetic with the code that it checks.
import math { tau }
import ./mask { Mask }

// Adds up the wave from every cell, at `right` and `down` λ/D from the star.
pub fn summed_brightness(mask: Mask, right: F64, down: F64) -> F64 {
  var re = 0.0, im = 0.0
  for cell, shade in mask.cells {
    amplitude = (F64(shade.quarters) * 0.25).sqrt()
    phase = tau * (F64(cell % 128) * right + F64(cell / 128) * down) / 128.0
    re += amplitude * phase.cos()
    im += amplitude * phase.sin()
  }

  (re * re + im * im) / (12_892.0 * 12_892.0)
}

// The glare `distance` λ/D from the star, toward a position angle that's counted from the mask's
// top. It's the mean over three colors, at that place and at six more that are half a λ/D from it.
pub fn summed_glare(mask: Mask, distance: F64, degrees: Int) -> F64 {
  angle = F64(degrees).to_radians()
  var total = 0.0
  for index in 0..7 {
    step = if index == 6 { 0.0 } else { 0.5 }
    toward = angle + F64(index) * tau / 6.0
    east = distance * angle.sin() + step * toward.sin()
    north = distance * angle.cos() + step * toward.cos()
    for scale in [550.0 / 610.0, 1.0, 550.0 / 480.0] {
      total += summed_brightness(mask, -east * scale, -north * scale) * scale * scale
    }
  }

  total / 21.0
}
