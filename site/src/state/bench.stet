// What's on the bench: the observation, the mask that's being designed, and the pen that paints it.
// The pen and its stroke are this tab's own. saves.stet keeps the rest.
import ../rules/mask { Mask }
import ../rules/point { Point }
import ../rules/setup { Setup }
import ../rules/stroke { Pen, Stroke }
import ./saves { saves }

// A stroke that began on the older mask would erase the other tab's work.
live saved = saves(on.outside_change: cancel_stroke())

var stroke: Stroke? = none

pub var pen = Pen {}

pub live setup: Setup = @saved.setup

// The mask as it was when the last stroke ended, and as it is with any stroke that's under way.
pub live finished: Mask = @saved.mask
pub live mask: Mask = @stroke?.mask else @finished

pub live digits = @mask.digits()
pub live is_painting = @stroke is not none
pub live can_undo = @saved.can_undo
pub live can_redo = @saved.can_redo

pub fn set_setup(next: Setup) { @saved.set_setup(next) }

// For the shelf, when it can't be saved.
pub fn make_room(save_again: fn()) { @saved.make_room(save_again) }

pub fn set_pen(next: Pen) { @pen = next }

// Replaces the mask, as one step that can be undone.
pub fn set_mask(next: Mask) {
  cancel_stroke()
  @saved.set_mask(next)
}

pub fn begin_stroke(at: Point) { @stroke = Stroke.begin(@finished, @pen, at) }

pub fn extend_stroke(to: Point) {
  if edit @stroke is some(current) { current.move_to(to) }
}

pub fn end_stroke() {
  if @is_painting { set_mask(@mask) }
}

pub fn cancel_stroke() { @stroke = none }

// In the middle of a stroke, this takes back just that stroke.
pub fn undo_step() {
  if @is_painting { cancel_stroke() } else { @saved.undo() }
}

pub fn redo_step() {
  if not @is_painting { @saved.redo() }
}
