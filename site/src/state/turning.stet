// Turning the mask, by hand or to the recommended rotation.
import ../rules/sky { Rotation }
import ./bench
import ./results

const glide_steps = 24

pub fn turn_to(rotation: Rotation) {
  turn_to_best.stop()
  set_rotation(rotation)
}

fn set_rotation(rotation: Rotation) { bench.set_setup(bench.setup.turned_to(rotation)) }

// The mask glides round, so that the spikes are seen to sweep off the companion.
pub action turn_to_best() {
  skip if running

  from = bench.setup.rotation
  to = await fresh_best() else return
  if not Window.matches_media("(prefers-reduced-motion: reduce)") {
    for step in 1..glide_steps {
      set_rotation(from + (to - from) * step / glide_steps)
      await sleep(25ms)
    }
  }

  // The mask or the companion may have been changed on the way.
  set_rotation(await fresh_best() else to)
}

fn fresh_best() -> Rotation? {
  await until results.is_current
  results.best
}
