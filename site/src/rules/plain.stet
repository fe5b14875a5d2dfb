// A mask on a plain telescope, which has no secondary and no struts.
//
// Here the image just turns with the mask. So one image, one share of the light and one core serve
// every rotation, which is much quicker than obstructed.stet's way of working each out again.
import ./brightness { Brightness }
import ./glare { GlareMeter, no_struts }
import ./mask { Mask }
import ./measure { Measure, signal_of }
import ./sky { Place, Rotation }
import ./star_image { StarImage }

pub type Plain {
  pub readonly light: F64,
  pub readonly image: Frozen<StarImage>,
  pub readonly meter: GlareMeter,
  core: Brightness,
}
  claim (@image.total_light() - @light).abs() <= 1e-9 * @light
  claim @core == @meter.core(no_struts)

pub fn Plain.new(mask: Mask) -> Plain {
  image = StarImage.of(mask)
  meter = GlareMeter(mask, none)
  core = meter.core(no_struts)
  Plain { light: mask.light(), image: Frozen.of(image), meter, core }
}

pub fn Plain.measure(self, place: Place, contrast: F64, rotation: Rotation) -> Measure {
  Measure {
    light: @light,
    signal: signal_of(@core, contrast),
    glare: @meter.glare(no_struts, place, rotation),
  }
}
