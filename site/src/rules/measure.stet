// What one rotation of a mask gives.
import ./brightness { Brightness, from_share, to_share }

// `light` is the share that gets through, of what would with no mask. `glare` is the star's light
// on the companion's spot, and `signal` is the companion's own.
pub data Measure { light: F64, signal: Brightness, glare: Brightness }

// The companion's image is the star's, `contrast` times as bright. `core` is the star's light on a
// spot at its own center.
pub fn signal_of(core: Brightness, contrast: F64) -> Brightness {
  from_share(contrast * to_share(core))
}
