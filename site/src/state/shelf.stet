// The masks that are kept for comparison.
import json { Json }
import storage
import widgets/toasts
import ../rules/darkroom { Order }
import ../rules/mask { Mask }
import ../rules/patterns { Pattern }
import ../rules/setup { Setup }
import ./bench
import ./developer { Developed, developer }

const capacity = 8

type Digits = Text where Mask.from_digits(it) is not none

pub data Kept { key digits: Digits, name: Text }
pub Kept is Json

live saved = storage.slot<List<Kept>>("shelf", [])

pub live kept: List<Kept> = @saved.value
pub live bare_digits = Pattern.bare.mask().digits()
pub live bench_digits = bench.finished.digits()

// Each mask is shown at its own best rotation, so turning the one on the bench changes nothing
// here.
live work = developer(Order {
  masks: [@bare_digits, @bench_digits] + @kept.map(it => Text(it.digits)),
  setup: Setup { ..bench.setup, rotation: 0 },
  width: 256,
  turns_to_best: true,
})

pub live latest: Developed? = @work.latest
pub live holds_bench = @bench_digits == @bare_digits or @kept.any(it => it.digits == @bench_digits)

fn change<R: Owned>(make_change: pure fn(edit List<Kept>) -> R) -> R {
  outcome = @saved.change(make_change)

  // The slot still holds a change that it couldn't save, and its next save includes that.
  if @saved.has_failed {
    bench.make_room(() => @saved.change(_ => {}))
  }

  outcome
}

pub fn keep_bench() {
  if @holds_bench { return }
  if not add(Kept { digits: @bench_digits, name: name_for(bench.finished) }, @kept.size) {
    toasts.show("Up to {capacity} masks can be kept. Remove one first.", kind: :warning)
  }
}

// Returns whether the mask is now on the shelf.
fn add(entry: Kept, at: Int) -> Bool {
  change(all => {
    if all.any(it => it.digits == entry.digits) { return true }
    if all.size >= capacity { return false }
    all.insert(min(at, all.size), entry)
    true
  })
}

fn name_for(mask: Mask) -> Text {
  if Pattern.all.first_where(it => it.mask() == mask) is some(pattern) { return pattern.label }
  var number = 1
  while @kept.any(it => it.name == "Mask {number}") { number += 1 }

  "Mask {number}"
}

// A blank name is turned down, and the input goes back to the old one.
pub fn rename(digits: Text, typed: Text) {
  if typed.is_blank() { return }
  change(all => {
    for edit entry in all {
      if entry.digits == digits { entry.name = typed.trim() }
    }
  })
}

pub action remove(entry: Kept) {
  overlap if running

  at = @kept.find(entry) else return
  change(all => all.retain(it => it.digits != entry.digits))
  if not await toasts.show_with_button("Removed {entry.name}", "Put back") { return }

  // This may be the only copy of the mask, so the offer stands until there's room or it's
  // dismissed.
  while not add(entry, at) {
    reason = "Up to {capacity} masks can be kept. Remove one to put back {entry.name}."
    if not await toasts.show_with_button(reason, "Put back", kind: :warning, duration: 0s) {
      return
    }
  }
}
