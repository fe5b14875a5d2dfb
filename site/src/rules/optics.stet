// A mask on a telescope, with as much worked out as doesn't depend on its rotation.
import ./brightness { Brightness, from_share, to_share }
import ./mask { Mask }
import ./obstructed { Obstructed }
import ./opening { Opening, no_struts }
import ./shadow { Shadow }
import ./sky { Place, Rotation }
import ./star_image { StarImage }

// With no secondary and no struts, the image just turns with the mask, so one serves every
// rotation.
pub type Plain { light: F64, opening: Opening, core: Brightness, image: Frozen<StarImage> }
  claim (@image.total_light() - @light).abs() <= 1e-9 * @light
  claim @core == @opening.core(no_struts)

pub type Optics = plain(Plain) | obstructed(Obstructed)

pub fn Optics.new(mask: Mask, shadow: Frozen<Shadow>?) -> Optics {
  claim if shadow is none {
    result is :plain(plain) and identical(plain.light, mask.light())
  }

  if shadow is some(cast) { return :obstructed(Obstructed(mask, cast)) }
  image = StarImage.of(mask)
  opening = Opening(mask, none)
  core = opening.core(no_struts)
  :plain(Plain { light: mask.light(), opening, core, image: Frozen.of(image) })
}

// The share of the light that gets through, of what would with no mask.
pub fn Optics.light(self, rotation: Rotation) -> F64 {
  match self {
    :plain(mask) => mask.light
    :obstructed(mask) => mask.light(rotation)
  }
}

// The star's image, as the turned card sees it.
pub fn Optics.image(self, rotation: Rotation) -> Frozen<StarImage> {
  claim (result.total_light() - @light(rotation)).abs() <= 1e-9 * @light(rotation)

  match self {
    :plain(mask) => mask.image
    :obstructed(mask) => Frozen.of(mask.image(rotation))
  }
}

// What one rotation gives. `signal` is the companion's own light, measured as its glare is.
pub data Measure { light: F64, signal: Brightness, glare: Brightness }

// The companion is at `place`, with `contrast` times the star's light.
pub fn Optics.measure(self, place: Place, contrast: F64, rotation: Rotation) -> Measure {
  claim identical(result.light, @light(rotation))
  claim if self is :plain(plain) {
    result.glare == plain.opening.glare(no_struts, place, rotation)
      and result.signal == from_share(contrast * to_share(plain.opening.core(no_struts)))
  }

  (light, on_star, on_companion) = match self {
    :plain(mask) => (mask.light, mask.core, mask.opening.glare(no_struts, place, rotation))
    :obstructed(mask) => mask.measure(place, rotation)
  }

  Measure { light, signal: from_share(contrast * to_share(on_star)), glare: on_companion }
}
