// Keeps the star image up to date with the bench, in a worker so that painting stays smooth.
import worker
import ../rules/darkroom { Darkroom, Order, Study }
import ../rules/sky { Rotation }
import ./bench

// An order and its answer stay together, so that figures are never shown with another's labels.
pub data Developed { order: Order, studies: List<Study> }

pub const picture_width = 512

live wanted = Order {
  masks: [bench.digits],
  setup: bench.setup,
  width: picture_width,
  turns_to_best: false,
}

pub var latest: Developed? = none
pub var has_failed = false

pub live is_current = @latest?.order == @wanted

// The recommended rotation, unless it's out of date or there's nothing to recommend.
pub live best: Rotation? = if @is_current { @latest?.studies[0].recommended() } else { none }

// Changes that come while the worker is busy are skipped, all but the last.
task develop {
  var darkroom = await worker.keep(() => Darkroom()) else {
    @has_failed = true
    return
  }

  loop {
    await until not @is_current
    order = @wanted
    studies = await darkroom.run((edit it) => it.develop(order))
    @latest = Developed { order, studies }
  }
}
