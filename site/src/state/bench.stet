// What's on the bench: the mask that's being designed, its history, and the observation. All three
// are saved in the browser, and are the same in every tab.
import storage
import ../rules/history { History }
import ../rules/mask { Mask }
import ../rules/packed { pack, unpack }
import ../rules/patterns { Pattern }
import ../rules/point { Point }
import ../rules/setup { Setup }
import ../rules/stroke { Pen, Stroke }
import ./saved_history

live saved_digits = storage.slot<Text>("mask", "", on.outside_change: follow_other_tab())
live saved_setup = storage.slot("setup", Setup {})
live other_tabs = storage.watch(saved_history.key, on.outside_change: catch_up())

var stroke: Stroke? = none

pub var pen = Pen {}

pub live setup: Setup = @saved_setup.value

// The mask as it was when the last stroke ended, and as it is with any stroke that's under way.
pub live finished: Mask = Mask.from_digits(@saved_digits.value) else Pattern.hexagon.mask()
pub live mask: Mask = @stroke?.mask else @finished

var history = History(pack(@finished)).caught_up(pack(@finished), saved_history.load())

pub live digits = @mask.digits()
pub live is_painting = @stroke is not none
pub live can_undo = @history.can_undo()
pub live can_redo = @history.can_redo()

pub fn set_setup(next: Setup) {
  @saved_setup.set(next)
  if @saved_setup.has_failed { make_room(() => @saved_setup.set(next)) }
}

pub fn set_pen(next: Pen) { @pen = next }

// Replaces the mask, as one step that can be undone.
pub fn set_mask(next: Mask) {
  @stroke = none
  catch_up()
  if next == @finished { return }
  @history.record(pack(next))
  save()
}

pub fn begin_stroke(at: Point) { @stroke = Stroke.begin(@finished, @pen, at) }

pub fn extend_stroke(to: Point) {
  if edit @stroke is some(current) { current.move_to(to) }
}

pub fn end_stroke() {
  if @is_painting { set_mask(@mask) }
}

pub fn cancel_stroke() { @stroke = none }

// In the middle of a stroke, this takes back just that stroke.
pub fn undo_step() {
  if @is_painting { return cancel_stroke() }
  catch_up()
  if @history.undo() { save() }
}

pub fn redo_step() {
  if @is_painting { return }
  catch_up()
  if @history.redo() { save() }
}

// Saves the history and the mask that it has reached. Other tabs hear of them one at a time, so the
// history goes first, or a change there in between would begin a new one.
fn save() {
  reached = unpack(@history.mask()).digits()
  if not @saved_digits.has_failed {
    saved_history.save(@history)
    @saved_digits.set(reached)
    if not @saved_digits.has_failed { return }
  }

  // Room is short, so the mask goes first.
  _ = saved_history.remove()
  @saved_digits.set(reached)
  save_history()
}

fn save_history() {
  if not @saved_digits.has_failed { saved_history.save(@history) }
}

// For a save that has failed. It's tried again without the history, which gets what room is left.
pub fn make_room(save_again: fn()) {
  catch_up()
  if not saved_history.remove() { return }
  save_again()
  save_history()
}

// Each step begins with this, since a tab that was asleep may not have heard of another's change.
fn catch_up() {
  @saved_digits.read_again()
  saved = saved_history.load()

  // While the mask can't be saved, its slot ignores other tabs, and this tab saves no history. So
  // one that turns up is from a later change.
  if @saved_digits.has_failed and saved is some(theirs) {
    @stroke = none
    if theirs.mask() != @history.mask() { @history.record(theirs.mask()) }
    return save()
  }

  @history = @history.caught_up(pack(@finished), saved)
}

// A stroke that began on the older mask would erase the other tab's work.
fn follow_other_tab() {
  @stroke = none
  catch_up()
}
