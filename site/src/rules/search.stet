// Finding the rotation that puts the least glare on the companion, and judging the result.
import ./brightness { Brightness }
import ./measure { Measure }
import ./sky { Rotation }

// Of the rotations that let light through, `best` has the least glare, and of those that tie it's
// the smallest turn. It's none just when none of them does.
pub spec fn is_best(best: Rotation?, measures: [Measure]) -> Bool {
  chosen = best else return every measure in measures { not (measure.light > 0.0) }
  chosen < measures.size and measures[chosen].light > 0.0 and every rotation, measure in measures {
    not (measure.light > 0.0)
      or measures[chosen].glare < measure.glare
      or (measures[chosen].glare == measure.glare and chosen <= rotation)
  }
}

// `measures` has one for each degree.
pub fn best_among(measures: [Measure]) -> Rotation? {
  require measures.size <= 360
  claim is_best(result, measures)

  var best: Rotation? = none
  for rotation, measure in measures {
    if not (measure.light > 0.0) { continue }
    if best is some(so_far) and measures[so_far].glare <= measure.glare { continue }
    best = rotation
  }

  best
}

pub table Verdict | label: Str {
  no_light        | "No light gets through"
  lost            | "Lost in the glare"
  marginal        | "On the edge of being seen"
  visible         | "Clear of the glare"
}

// A companion has to be this many times as bright as its glare to stand out from it.
pub const clear_margin = 3

// `signal` is the companion's own light, over the same spot.
pub fn verdict(signal: Brightness, glare_there: Brightness, light: F64) -> Verdict {
  // Nobody is told that they'll see a companion that's dark, or that the glare outshines.
  claim if result is :visible | :marginal { light > 0.0 and signal > 0 and signal >= glare_there }
  claim (result == :visible) == (light > 0.0 and signal > 0 and signal >= 3 * glare_there)

  // Nor is anyone told to give up on a companion that outshines its glare.
  claim (result == :lost) == (light > 0.0 and (signal == 0 or signal < glare_there))
  claim (result == :no_light) == not (light > 0.0)

  if not (light > 0.0) { return :no_light }
  if signal <= 0 or signal < glare_there { return :lost }
  if signal < clear_margin * glare_there { :marginal } else { :visible }
}
