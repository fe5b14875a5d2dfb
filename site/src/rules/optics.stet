// A mask on a telescope, with as much worked out as doesn't depend on its rotation.
import ./brightness { from_share, to_share }
import ./glare { no_struts }
import ./mask { Mask }
import ./measure { Measure }
import ./obstructed { Obstructed }
import ./plain { Plain }
import ./shadow { Shadow }
import ./sky { Place, Rotation }
import ./star_image { StarImage }

pub type Optics = plain(Plain) | obstructed(Obstructed)

// `shadow` is none for a plain telescope.
pub fn Optics.new(mask: Mask, shadow: Frozen<Shadow>?) -> Optics {
  claim if shadow is none {
    result is :plain(plain) and identical(plain.light, mask.light())
  }

  if shadow is some(cast) { :obstructed(Obstructed(mask, cast)) } else { :plain(Plain(mask)) }
}

// The share of the light that gets through, of what would with no mask.
pub fn Optics.light(self, rotation: Rotation) -> F64 {
  match self {
    :plain(plain) => plain.light
    :obstructed(obstructed) => obstructed.light(rotation)
  }
}

// The star's image, as the turned card sees it.
pub fn Optics.image(self, rotation: Rotation) -> Frozen<StarImage> {
  claim (result.total_light() - @light(rotation)).abs() <= 1e-9 * @light(rotation)

  match self {
    :plain(plain) => plain.image
    :obstructed(obstructed) => Frozen.of(obstructed.image(rotation))
  }
}

// The companion is at `place`, with `contrast` times the star's light.
pub fn Optics.measure(self, place: Place, contrast: F64, rotation: Rotation) -> Measure {
  claim identical(result.light, @light(rotation))
  claim if self is :plain(plain) {
    result.glare == plain.meter.glare(no_struts, place, rotation)
      and result.signal == from_share(contrast * to_share(plain.meter.core(no_struts)))
  }

  match self {
    :plain(plain) => plain.measure(place, contrast, rotation)
    :obstructed(obstructed) => obstructed.measure(place, contrast, rotation)
  }
}
