// Keeps the answer to an order up to date, in a worker so that the page stays smooth.
import worker
import ../rules/darkroom { Darkroom, Order, Study }

// An order and its answer stay together, so that figures are never shown with another's labels.
pub data Developed { order: Order, studies: List<Study> }

pub helper developer(wanted: Order) {
  pub var latest: Developed? = none
  pub var has_failed = false
  pub live is_current = @latest?.order == wanted

  live next = wanted

  // Orders that come while the worker is busy are skipped, all but the last.
  task develop {
    // This only ends if the worker can't be started, or panics.
    on_exit(() => @has_failed = true)
    var darkroom = await worker.keep(() => Darkroom()) else return
    loop {
      await until not @is_current
      order = @next
      studies = await darkroom.run((edit it) => it.develop(order))
      @latest = Developed { order, studies }
    }
  }
}
