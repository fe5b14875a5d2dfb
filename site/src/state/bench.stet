// What's on the bench: the mask that's being designed, its history, and the observation.
import extra/undo
import ../rules/mask { Mask }
import ../rules/patterns { Pattern }
import ../rules/point { Point }
import ../rules/setup { Setup }
import ../rules/stroke { Pen, Stroke }

// The mask as it was when the last stroke ended.
pub var finished = Pattern.hexagon.mask()
var history = undo.History<Mask>.new(max_steps: 100)
var stroke: Stroke? = none

pub var setup = Setup {}
pub var pen = Pen {}

pub live mask: Mask = @stroke?.mask else @finished
pub live digits = @mask.digits()
pub live is_painting = @stroke is not none
pub live can_undo = @history.can_undo()
pub live can_redo = @history.can_redo()

pub fn set_setup(next: Setup) { @setup = next }

pub fn set_pen(next: Pen) { @pen = next }

// Replaces the mask, as one step that can be undone.
pub fn set_mask(next: Mask) {
  @stroke = none
  if next == @finished { return }
  @history.record(@finished)
  @finished = next
}

pub fn begin_stroke(at: Point) { @stroke = Stroke.begin(@finished, @pen, at) }

pub fn extend_stroke(to: Point) {
  if edit @stroke is some(current) { current.move_to(to) }
}

pub fn end_stroke() { set_mask(@mask) }

pub fn cancel_stroke() { @stroke = none }

// In the middle of a stroke, this takes back just that stroke.
pub fn undo_step() {
  if @is_painting { cancel_stroke() } else { @history.undo(edit @finished) }
}

pub fn redo_step() {
  if not @is_painting { @history.redo(edit @finished) }
}
