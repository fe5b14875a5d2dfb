// Works out all that the page shows about some masks. This part runs as Wasm in a worker, so
// only plain data goes in and out.
import ./brightness { Brightness, from_share, to_share }
import ./mask { Mask }
import ./picture { Scene, Width, photograph }
import ./scale { Scale }
import ./search { Sweep, Verdict, verdict }
import ./setup { Setup }
import ./sky { Place, Rotation, core, glare, rotation_count }
import ./star { StarImage }

// Masks to study side by side, each as its digits. With `turns_to_best`, each is shown at its own
// best rotation.
pub data Order { masks: List<Text>, setup: Setup, width: Width, turns_to_best: Bool }

// A Sweep's findings.
pub data Advice { glares: List<Brightness>, best: Rotation }

pub data Study {
  // These are shares of the bare telescope's light: through the opening, and summed in the image.
  light: F64,
  image_light: F64,
  // The companion's own light, measured as glare is.
  signal: Brightness,
  // This is none if the companion is out of reach.
  advice: Advice?,
  rotation: Rotation,
  pixels: List<u8>,
}

// The transform is the slow step, so the last order's images are kept for the next.
pub unique type Darkroom { images: Map<Text, StarImage> = Map() }

export fn Darkroom.new() -> Darkroom { Darkroom {} }

export fn Darkroom.develop(edit self, order: Order) -> List<Study> {
  @images.retain((digits, _) => order.masks.has(digits))

  // One scale serves every picture in the order.
  scale = Scale(order.setup.depth)
  var studies = List<Study>()
  for digits in order.masks {
    mask = Mask.from_digits(digits) else panic("an order holds only masks")
    if not @images.has(digits) { @images[digits] = StarImage.of(mask) }
    image = @images.get(digits) else panic("the image was just stored")
    studies.push(study(mask, image, order, scale))
  }

  studies
}

fn advise(image: StarImage, place: Place) -> Advice {
  claim result.glares.size == rotation_count
  claim every rotation: Rotation { result.glares[rotation] == glare(image, place, rotation) }
  claim every rotation: Rotation { result.glares[result.best] <= result.glares[rotation] }

  sweep = Sweep.of(image, place)
  Advice { glares: sweep.glares, best: sweep.best }
}

fn study(mask: Mask, image: StarImage, order: Order, scale: Scale) -> Study {
  setup = order.setup
  contrast = setup.companion.contrast()
  advice = setup.place().map(place => advise(image, place))
  rotation = if order.turns_to_best { advice?.best else 0 } else { setup.rotation }
  scene = Scene { rotation, place: setup.place(), contrast, field: setup.field, width: order.width }
  Study {
    light: mask.light(),
    image_light: image.total_light(),
    signal: from_share(contrast * to_share(core(image))),
    advice,
    rotation,
    pixels: photograph(image, scene, scale),
  }
}

// It's none if the companion is out of reach, or no light gets through.
pub fn Study.recommended(self) -> Rotation? {
  if @light > 0.0 { @advice?.best } else { none }
}

// How the companion fares at one rotation. `margin` is how many times brighter it is than its
// glare.
pub data Reading { glare: Brightness, margin: F64, verdict: Verdict }

pub fn Study.reading(self, advice: Advice, rotation: Rotation) -> Reading {
  there = advice.glares[rotation]
  Reading {
    glare: there,
    margin: F64(@signal) / F64(max(there, 1)),
    verdict: verdict(@signal, there, @light),
  }
}

// Whether the worst rotation has less than half as much glare again as the best.
pub fn Advice.is_flat(self) -> Bool { @glares.all(it => 2 * it <= 3 * @glares[@best]) }
