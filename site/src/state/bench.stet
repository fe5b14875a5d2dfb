// What's on the bench: the mask that's being designed, its history, and the observation. The mask
// and the observation are saved in the browser, and are the same in every tab.
import storage
import extra/undo
import ../rules/mask { Mask }
import ../rules/patterns { Pattern }
import ../rules/point { Point }
import ../rules/setup { Setup }
import ../rules/stroke { Pen, Stroke }

live saved_digits = storage.slot<Text>("mask", "", on.outside_change: forget_history())
live saved_setup = storage.slot("setup", Setup {})

var history = undo.History<Text>.new(max_steps: 100)
var stroke: Stroke? = none

pub var pen = Pen {}

pub live setup: Setup = @saved_setup.value

// The mask as it was when the last stroke ended, and as it is with any stroke that's under way.
pub live finished: Mask = Mask.from_digits(@saved_digits.value) else Pattern.hexagon.mask()
pub live mask: Mask = @stroke?.mask else @finished

pub live digits = @mask.digits()
pub live is_painting = @stroke is not none
pub live can_undo = @history.can_undo()
pub live can_redo = @history.can_redo()

pub fn set_setup(next: Setup) { @saved_setup.set(next) }

pub fn set_pen(next: Pen) { @pen = next }

// Replaces the mask, as one step that can be undone.
pub fn set_mask(next: Mask) {
  @stroke = none
  if next == @finished { return }
  @history.record(@finished.digits())
  @saved_digits.set(next.digits())
}

pub fn begin_stroke(at: Point) { @stroke = Stroke.begin(@finished, @pen, at) }

pub fn extend_stroke(to: Point) {
  if edit @stroke is some(current) { current.move_to(to) }
}

pub fn end_stroke() { set_mask(@mask) }

pub fn cancel_stroke() { @stroke = none }

// In the middle of a stroke, this takes back just that stroke.
pub fn undo_step() {
  if @is_painting { return cancel_stroke() }
  var restored = @finished.digits()
  if @history.undo(edit restored) { @saved_digits.set(restored) }
}

pub fn redo_step() {
  if @is_painting { return }
  var restored = @finished.digits()
  if @history.redo(edit restored) { @saved_digits.set(restored) }
}

// Once another tab has changed the mask, going on from this tab's older one would erase that work.
fn forget_history() {
  @history.clear()
  @stroke = none
}
