// Works out all that the page shows about some masks. This part runs as Wasm in a worker, so
// only plain data goes in and out.
import ./brightness { Brightness, from_share, to_share }
import ./mask { Mask }
import ./picture { Scene, Width, photograph }
import ./scale { Scale }
import ./search { Sweep, Verdict, verdict }
import ./setup { Setup }
import ./sky { Place, Rotation, core, glare, rotation_count }
import ./star { StarImage }

// Masks to study side by side, each as its digits. With `turns_to_best`, each is shown at its own
// best rotation.
pub data Order { masks: List<Text>, setup: Setup, width: Width, turns_to_best: Bool }

// A Sweep's findings.
pub data Advice { glares: List<Brightness>, best: Rotation } where glares.size == rotation_count

// Every rotation is measured. None has less glare than the best, and a tie goes to the least turn.
spec fn Advice.is_sound(self, image: StarImage, place: Place) -> Bool {
  every rotation: Rotation {
    @glares[rotation] == glare(image, place, rotation)
      and @glares[@best] <= @glares[rotation]
      and (@glares[@best] < @glares[rotation] or @best <= rotation)
  }
}

// An all-clear mask has nothing to turn, so every rotation has the glare that's measured at 0°.
spec fn Advice.is_unturned(self, image: StarImage, place: Place) -> Bool {
  @best == 0 and every there in @glares { there == glare(image, place, 0) }
}

pub data Study {
  is_all_clear: Bool,
  // These are shares of the bare telescope's light: through the opening, and summed in the image.
  light: F64,
  image_light: F64,
  // The companion's own light, measured as glare is.
  signal: Brightness,
  // This is none if the companion is out of reach.
  advice: Advice?,
  rotation: Rotation,
  pixels: List<u8>,
}

// All that a study says is about this mask and this order.
spec fn Study.is_of(self, mask: Mask, image: StarImage, order: Order) -> Bool {
  @is_all_clear == mask.is_all_clear()
    and @has_light_of(mask, image, order.setup)
    and @has_advice_for(image, order.setup)
    and @is_turned_for(order)
    and @has_picture_of(image, order)
}

spec fn Study.has_light_of(self, mask: Mask, image: StarImage, setup: Setup) -> Bool {
  identical(@light, mask.light())
    and identical(@image_light, image.total_light())
    and @signal == from_share(setup.companion.contrast() * to_share(core(image)))
}

// There's advice whenever the companion is in reach.
spec fn Study.has_advice_for(self, image: StarImage, setup: Setup) -> Bool {
  place = setup.place() else return @advice is none
  advice = @advice else return false
  if @is_all_clear { advice.is_unturned(image, place) } else { advice.is_sound(image, place) }
}

spec fn Study.is_turned_for(self, order: Order) -> Bool {
  if @is_all_clear { return @rotation == 0 }
  if not order.turns_to_best { return @rotation == order.setup.rotation }
  if @advice is some(advice) { @rotation == advice.best } else { @rotation == 0 }
}

// The picture is at the study's rotation, on a scale that nothing but the exposure sets. So
// `pictures_share_a_scale` holds of any two studies with one exposure, even from different orders.
spec fn Study.has_picture_of(self, image: StarImage, order: Order) -> Bool {
  scene = Scene {
    rotation: @rotation,
    place: order.setup.place(),
    contrast: order.setup.companion.contrast(),
    field: order.setup.field,
    width: order.width,
  }

  @pixels == photograph(image, scene, Scale(order.setup.depth))
}

// The transform is the slow step, so the last order's images are kept for the next.
pub unique type Darkroom { images: Map<Text, StarImage> = Map() }
  // A kept image is the one that its mask would form afresh.
  claim every digits, image in @images { identical(image_of(digits), some(image)) }

fn image_of(digits: Str) -> StarImage? { StarImage.of(try Mask.from_digits(digits)) }

export fn Darkroom.new() -> Darkroom { Darkroom {} }

export fn Darkroom.develop(edit self, order: Order) -> List<Study> {
  // Each mask has its own study, in the order's order, whatever was developed before.
  claim result.size == order.masks.size
  claim every at, digits in order.masks {
    Mask.from_digits(digits) is some(mask)
      and image_of(digits) is some(image)
      and result[at].is_of(mask, image, order)
  }

  // No picture is shown whose light is off by more than a part in a billion.
  claim every found in result {
    (found.image_light - found.light).abs() <= 1e-9 * found.light
  }

  @images.retain((digits, _) => order.masks.has(digits))

  // One scale serves every picture in the order.
  scale = Scale(order.setup.depth)
  var studies = List<Study>()
  for digits in order.masks {
    mask = Mask.from_digits(digits) else panic("an order holds only masks")
    if not @images.has(digits) { @images[digits] = StarImage.of(mask) }
    image = @images.get(digits) else panic("the image was just stored")
    studies.push(study(mask, image, order, scale))
  }

  studies
}

fn advise(image: StarImage, place: Place, is_all_clear: Bool) -> Advice {
  claim if is_all_clear { result.is_unturned(image, place) } else { result.is_sound(image, place) }

  if is_all_clear {
    return Advice { glares: List.filled(rotation_count, glare(image, place, 0)), best: 0 }
  }

  sweep = Sweep.of(image, place)
  Advice { glares: sweep.glares, best: sweep.best }
}

fn study(mask: Mask, image: StarImage, order: Order, scale: Scale) -> Study {
  proved require identical(scale, Scale(order.setup.depth))
  claim result.is_of(mask, image, order)

  setup = order.setup
  contrast = setup.companion.contrast()
  is_all_clear = mask.is_all_clear()
  advice = setup.place().map(place => advise(image, place, is_all_clear))
  rotation = if order.turns_to_best or is_all_clear { advice?.best else 0 } else { setup.rotation }
  scene = Scene { rotation, place: setup.place(), contrast, field: setup.field, width: order.width }
  Study {
    is_all_clear,
    light: mask.light(),
    image_light: image.total_light(),
    signal: from_share(contrast * to_share(core(image))),
    advice,
    rotation,
    pixels: photograph(image, scene, scale),
  }
}

// It's none if the companion is out of reach, no light gets through, or there's nothing to turn.
pub fn Study.recommended(self) -> Rotation? {
  claim (result is not none) == (@light > 0.0 and @advice is not none and not @is_all_clear)
  claim if result is some(best) { @advice is some(advice) and best == advice.best }

  if @light > 0.0 and not @is_all_clear { @advice?.best } else { none }
}

// How the companion fares at one rotation. `margin` is how many times brighter it is than its
// glare.
pub data Reading { glare: Brightness, margin: F64, verdict: Verdict }

pub fn Study.reading(self, advice: Advice, rotation: Rotation) -> Reading {
  claim result.glare == advice.glares[rotation]
  claim result.verdict == verdict(@signal, result.glare, @light)

  there = advice.glares[rotation]
  Reading {
    glare: there,
    margin: F64(@signal) / F64(max(there, 1)),
    verdict: verdict(@signal, there, @light),
  }
}

// Whether the worst rotation has less than half as much glare again as the best.
pub fn Advice.is_flat(self) -> Bool { @glares.all(it => 2 * it <= 3 * @glares[@best]) }
