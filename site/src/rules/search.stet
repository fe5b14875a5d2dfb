// Finding the rotation that puts the least glare on the companion, and judging the result.
import ./brightness { Brightness }
import ./sky { Place, Rotation, glare, rotation_count }
import ./star { StarImage }

// The glare at every rotation, and the one to recommend.
pub type Sweep { pub readonly glares: List<Brightness>, pub readonly best: Rotation }
  claim @glares.size == rotation_count
  // No rotation has less glare than the best, and of those that tie it's the smallest turn.
  claim every rotation in 0..rotation_count { @glares[@best] <= @glares[rotation] }
  claim every rotation in 0..@best { @glares[@best] < @glares[rotation] }

pub fn Sweep.of(image: StarImage, place: Place) -> Sweep {
  claim every rotation in 0..rotation_count {
    result.glares[rotation] == glare(image, place, rotation)
  }

  // Following the advice never makes things worse, however the mask is turned now.
  claim every now: Rotation { glare(image, place, result.best) <= glare(image, place, now) }

  Sweep.among(List.filled_by(rotation_count, rotation => glare(image, place, rotation)))
}

fn Sweep.among(take glares: List<Brightness>) -> Sweep {
  require glares.size == rotation_count

  var best: Rotation = 0
  for rotation in 1..rotation_count {
    if glares[rotation] < glares[best] { best = rotation }
  }

  Sweep { glares, best }
}

pub table Verdict | label: Str {
  no_light        | "No light gets through"
  lost            | "Lost in the glare"
  marginal        | "On the edge of being seen"
  visible         | "Clear of the glare"
}

// A companion has to be this many times as bright as its glare to stand out from it.
pub const clear_margin = 3

// `signal` is the companion's own light, over the same spot.
pub fn verdict(signal: Brightness, glare_there: Brightness, light: F64) -> Verdict {
  // Nobody is told that they'll see a companion that's dark, or that the glare outshines.
  claim if result is :visible | :marginal { light > 0.0 and signal > 0 and signal >= glare_there }
  claim (result == :visible) == (light > 0.0 and signal > 0 and signal >= 3 * glare_there)

  // Nor is anyone told to give up on a companion that outshines its glare.
  claim (result == :lost) == (light > 0.0 and (signal == 0 or signal < glare_there))
  claim (result == :no_light) == not (light > 0.0)

  if not (light > 0.0) { return :no_light }
  if signal <= 0 or signal < glare_there { return :lost }
  if signal < clear_margin * glare_there { :marginal } else { :visible }
}
