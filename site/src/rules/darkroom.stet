// Works out all that the page shows about some masks. This part runs as Wasm in a worker, so
// only plain data goes in and out.
import ./brightness { Brightness }
import ./mask { Mask }
import ./measure { Measure }
import ./optics { Optics }
import ./picture { Scene, Width, photograph }
import ./scale { Scale }
import ./search { Verdict, best_among, is_best, verdict }
import ./setup { Setup, Telescope }
import ./shadow { Shadow }
import ./sky { Place, Rotation }

// Masks to study side by side, each as its digits. With `turns_to_best`, each is shown at its own
// best rotation.
pub data Order { masks: List<Text>, setup: Setup, width: Width, turns_to_best: Bool }

// A measure for each degree, and the rotation to recommend, if there is one.
pub data Advice { measures: List<Measure>, best: Rotation? } where measures.size is 180 | 360

// Every rotation is measured, and the best is chosen among them. But an all-clear mask has nothing
// to turn, so it has no best, and every rotation has what's measured at 0°.
spec fn Advice.is_sound(self, mask: Mask, optics: Optics, setup: Setup, place: Place) -> Bool {
  @measures.size == setup.obstruction.rotation_count()
    and (if mask.is_all_clear() { @best is none } else { is_best(@best, @measures) })
    and every rotation, measure in @measures {
      turn = if mask.is_all_clear() { 0 } else { rotation }
      identical(measure, optics.measure(place, setup.companion.contrast(), turn))
    }
}

pub data Study {
  is_all_clear: Bool,
  // These are shares of the telescope's light with no mask: through the opening, and summed in the
  // image. Both are at `rotation`.
  light: F64,
  image_light: F64,
  // The share that gets through at the recommended rotation, or else at 0°.
  advised_light: F64,
  // This is none if the companion is out of reach.
  advice: Advice?,
  rotation: Rotation,
  pixels: List<u8>,
}

// All that a study says is about this mask and this order.
spec fn Study.is_of(self, mask: Mask, optics: Optics, order: Order) -> Bool {
  @is_all_clear == mask.is_all_clear()
    and @has_light_of(optics)
    and @has_advice_for(mask, optics, order.setup)
    and @is_turned_for(order)
    and @has_picture_of(optics, order)
}

spec fn Study.has_light_of(self, optics: Optics) -> Bool {
  identical(@light, optics.light(@rotation))
    and identical(@image_light, optics.image(@rotation).total_light())
    and identical(@advised_light, optics.light(@recommended() else 0))
}

// There's advice whenever the companion is in reach.
spec fn Study.has_advice_for(self, mask: Mask, optics: Optics, setup: Setup) -> Bool {
  place = setup.place() else return @advice is none
  @advice is some(advice) and advice.is_sound(mask, optics, setup, place)
}

spec fn Study.is_turned_for(self, order: Order) -> Bool {
  if @is_all_clear { return @rotation == 0 }
  @rotation == if order.turns_to_best { @recommended() else 0 } else { order.setup.rotation }
}

// The picture is at the study's rotation, on a scale that nothing but the exposure sets. So
// `pictures_share_a_scale` holds of any two studies with one exposure, even from different orders.
spec fn Study.has_picture_of(self, optics: Optics, order: Order) -> Bool {
  scene = Scene {
    rotation: @rotation,
    place: order.setup.place(),
    contrast: order.setup.companion.contrast(),
    field: order.setup.field,
    width: order.width,
  }

  @pixels == photograph(optics.image(@rotation).value, scene, Scale(order.setup.depth))
}

// The transform is a slow step, so the last order's optics are kept for the next.
pub unique type Darkroom {
  telescope: Telescope? = none,
  shadow: Frozen<Shadow>? = none,
  kept: Map<Text, Optics> = Map(),
}
  // What's kept is what this telescope and each mask would give afresh.
  claim identical(@shadow, shadow_of(@telescope))
  claim every digits, optics in @kept { identical(optics_of(digits, @shadow), some(optics)) }

fn shadow_of(telescope: Telescope?) -> Frozen<Shadow>? {
  telescope.map(it => Frozen.of(Shadow(it.obstruction, it.diameter)))
}

fn optics_of(digits: Str, shadow: Frozen<Shadow>?) -> Optics? {
  Optics(try Mask.from_digits(digits), shadow)
}

export fn Darkroom.new() -> Darkroom { Darkroom {} }

export fn Darkroom.develop(edit self, order: Order) -> List<Study> {
  // Each mask has its own study on the order's telescope, in the order's order, whatever was
  // developed before.
  claim result.size == order.masks.size
  claim every at, digits in order.masks {
    Mask.from_digits(digits) is some(mask)
      and optics_of(digits, shadow_of(order.setup.telescope())) is some(optics)
      and result[at].is_of(mask, optics, order)
  }

  // No picture is shown whose light is off by more than a part in a billion.
  claim every found in result {
    (found.image_light - found.light).abs() <= 1e-9 * found.light
  }

  if @telescope != order.setup.telescope() {
    @kept.clear()
    @telescope = order.setup.telescope()
    @shadow = shadow_of(@telescope)
  }

  @kept.retain((digits, _) => order.masks.has(digits))

  // One scale serves every picture in the order.
  scale = Scale(order.setup.depth)
  var studies = List<Study>()
  for digits in order.masks {
    mask = Mask.from_digits(digits) else panic("an order holds only masks")
    if not @kept.has(digits) { @kept[digits] = Optics(mask, @shadow) }
    optics = @kept.get(digits) else panic("the optics were just stored")
    prove identical(optics_of(digits, shadow_of(order.setup.telescope())), some(optics))
    studies.push(study(mask, optics, order, scale))
  }

  studies
}

fn advise(mask: Mask, optics: Optics, setup: Setup, place: Place) -> Advice {
  claim result.is_sound(mask, optics, setup, place)

  // Following the advice never leaves her in the dark, or with more glare than she has now.
  claim if result.best is some(best) {
    optics.light(best) > 0.0 and every now in 0..setup.obstruction.rotation_count() {
      not (optics.light(now) > 0.0)
        or optics.measure(place, setup.companion.contrast(), best).glare
          <= optics.measure(place, setup.companion.contrast(), now).glare
    }
  }

  (count, contrast) = (setup.obstruction.rotation_count(), setup.companion.contrast())
  if mask.is_all_clear() {
    return Advice { measures: List.filled(count, optics.measure(place, contrast, 0)), best: none }
  }

  measures = List.filled_by(count, rotation => optics.measure(place, contrast, rotation))
  best = best_among(measures)
  Advice { measures, best }
}

fn study(mask: Mask, optics: Optics, order: Order, scale: Scale) -> Study {
  proved require identical(scale, Scale(order.setup.depth))
  claim result.is_of(mask, optics, order)
  claim (result.image_light - result.light).abs() <= 1e-9 * result.light

  setup = order.setup
  contrast = setup.companion.contrast()
  is_all_clear = mask.is_all_clear()
  advice = setup.place().map(place => advise(mask, optics, setup, place))
  advised = advice?.best else 0
  rotation = if order.turns_to_best or is_all_clear { advised } else { setup.rotation }
  image = optics.image(rotation)
  scene = Scene { rotation, place: setup.place(), contrast, field: setup.field, width: order.width }
  Study {
    is_all_clear,
    light: optics.light(rotation),
    image_light: image.total_light(),
    advised_light: optics.light(advised),
    advice,
    rotation,
    pixels: photograph(image.value, scene, scale),
  }
}

// It's none if the companion is out of reach, no light gets through, or there's nothing to turn.
pub fn Study.recommended(self) -> Rotation? {
  claim if @advice is some(advice) { result == advice.best } else { result is none }

  @advice?.best
}

// How the companion fares at one rotation. `margin` is how many times brighter it is than its
// glare.
pub data Reading { glare: Brightness, margin: F64, verdict: Verdict }

// If only half a turn was measured, the other half is the same.
pub fn Advice.reading(self, rotation: Rotation) -> Reading {
  spec measure = @measures[if rotation < @measures.size { rotation } else { rotation - 180 }]
  claim result.glare == measure.glare
  claim result.verdict == verdict(measure.signal, measure.glare, measure.light)

  there = @measures[rotation % @measures.size]
  Reading {
    glare: there.glare,
    margin: F64(there.signal) / F64(max(there.glare, 1)),
    verdict: verdict(there.signal, there.glare, there.light),
  }
}

// Whether every rotation lets light through, with less than half as much glare again as the best,
// and with the companion less than half as bright again.
pub fn Advice.is_flat(self) -> Bool {
  best = @measures[@best else return false]
  @measures.all(it => {
    it.light > 0.0 and 2 * it.glare <= 3 * best.glare and 2 * it.signal <= 3 * best.signal
  })
}
