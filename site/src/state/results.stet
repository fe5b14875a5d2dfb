// What's been worked out about the mask on the bench.
import ../rules/darkroom { Order }
import ../rules/sky { Rotation }
import ./bench
import ./developer { Developed, developer }

live work =
  developer(Order { masks: [bench.digits], setup: bench.setup, width: 512, turns_to_best: false })

pub live latest: Developed? = @work.latest
pub live has_failed = @work.has_failed
pub live is_current = @work.is_current

// Whether the latest advice is up to date. Turning the mask doesn't put it out of date.
live is_advised = @latest is some(latest)
  and latest.order.masks == [bench.digits]
  and latest.order.setup.telescope() == bench.setup.telescope()
  and latest.order.setup.place() == bench.setup.place()

// Whether it's still to be seen if there's a rotation to recommend, and which.
pub live is_rotation_pending = not @is_advised and not @has_failed

// The recommended rotation, unless it's out of date or there's nothing to recommend.
pub live best: Rotation? = if @is_advised { @latest?.studies[0].recommended() } else { none }

// The share of the light that gets through at the recommended rotation, or else at 0°. Behind a
// secondary or struts, it's none until that's been worked out.
pub live advised_light: F64? = if bench.setup.obstruction.is_absent() {
  bench.mask.light()
} else if @is_advised {
  @latest?.studies[0].advised_light
} else {
  none
}
