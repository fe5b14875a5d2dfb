// Masks and telescopes that several tests use.
import ./mask { Mask, Shade }
import ./obstruction { Obstruction, Secondary }
import ./optics { Optics }
import ./painting { center_of, painted }
import ./patterns { Pattern }
import ./point { Point }
import ./shadow { Shadow }
import ./sky { Diameter }

// Repeats some shades over the aperture, in a pattern that has no symmetry.
pub fn patchwork(first: Shade, rest: [Shade]) -> Mask {
  shades = [first] + rest
  Mask.drawn(cell => shades[(cell % 128 / 5 + cell / 128 * (cell % 128) / 90) % shades.size])
}

// A round hole in a solid card. Its center and radius are in cells.
pub fn hole(center: Point, radius: F64) -> Mask {
  painted(Mask.filled(:blocked), :disc(center, radius), :clear)
}

// Has `paint`'s shades wherever the secondary hides a whole cell, and is clear everywhere else.
pub fn hidden_behind(secondary: Secondary, paint: Mask) -> Mask {
  Mask.drawn(cell => {
    at = center_of(cell)
    far_corner = Point { x: at.x.abs() + 0.5, y: at.y.abs() + 0.5 }
    if far_corner.length() < 0.64 * F64(secondary) { paint.cells[cell] } else { :clear }
  })
}

// Puts a mask on a telescope.
pub fn mount(mask: Mask, obstruction: Obstruction, diameter: Diameter = 200) -> Optics {
  if obstruction.is_absent() { return Optics(mask, none) }
  Optics(mask, Frozen.of(Shadow(obstruction, diameter)))
}

// The top half of Cat's eye, which a half turn changes.
pub fn half_eye() -> Mask {
  eye = Pattern.cats_eye.mask()
  Mask.drawn(cell => if cell / 128 < 64 { eye.cells[cell] } else { :blocked })
}

// An amplitude for each tile or cell. It has no symmetry, and the tiles in one cell differ.
pub fn uneven_amplitude(at: Int) -> F64 { F64((at % 256 / 7 + at / 256 * (at % 256) / 300) % 5) }
