// Keeps the mask, its history and the observation in the browser, and the same in every tab.
//
// What's written first: the history, and then the mask that it has reached. Other tabs hear of them
// one at a time, and a change there in between would otherwise begin a new history.
//
// What gives way: only the history. When any other save fails, the history is removed, that save is
// tried again, and the history's nearest steps get what room is left. While the mask can't be
// saved, no history is.
import storage
import ../rules/history { History }
import ../rules/mask { Mask }
import ../rules/packed { pack, unpack }
import ../rules/patterns { Pattern }
import ../rules/setup { Setup }

// `on.outside_change` runs when another tab has changed the mask.
pub helper saves(on.outside_change) {
  live mask_slot = storage.slot<Text>("mask", "", on.outside_change: hear_of_mask())
  live setup_slot = storage.slot("setup", Setup {})
  live history_watch = storage.watch(history_key, on.outside_change: follow_other_tabs())

  pub live mask: Mask = Mask.from_digits(@mask_slot.value) else Pattern.hexagon.mask()
  pub live setup: Setup = @setup_slot.value

  var history = History(pack(@mask)).caught_up(pack(@mask), read_history())

  pub live can_undo = @history.can_undo()
  pub live can_redo = @history.can_redo()

  pub fn set_setup(next: Setup) {
    @setup_slot.set(next)
    if @setup_slot.has_failed { make_room(() => @setup_slot.set(next)) }
  }

  pub fn set_mask(next: Mask) {
    follow_other_tabs()
    if next == @mask { return }
    @history.record(pack(next))
    save_step()
  }

  pub fn undo() {
    follow_other_tabs()
    if @history.undo() { save_step() }
  }

  pub fn redo() {
    follow_other_tabs()
    if @history.redo() { save_step() }
  }

  // For a save of the observation or the shelf that has failed.
  pub fn make_room(save_again: fn()) {
    follow_other_tabs()
    if not remove_history() { return }
    save_again()
    give_history_the_rest()
  }

  // Saves the history, and the mask that it has reached.
  fn save_step() {
    reached = unpack(@history.mask()).digits()
    if not @mask_slot.has_failed {
      write_what_fits(@history)
      @mask_slot.set(reached)
      if not @mask_slot.has_failed { return }
    }

    // Room is short, so the mask goes first.
    _ = remove_history()
    @mask_slot.set(reached)
    give_history_the_rest()
  }

  fn give_history_the_rest() {
    if not @mask_slot.has_failed { write_what_fits(@history) }
  }

  fn hear_of_mask() {
    on.outside_change()
    follow_other_tabs()
  }

  // Each step begins with this, since a tab that was asleep may not have heard of another's change.
  fn follow_other_tabs() {
    @mask_slot.read_again()
    saved = read_history()
    if @mask_slot.has_failed and saved is some(theirs) {
      save_over_unsaved_mask(theirs)
    } else {
      @history = @history.caught_up(pack(@mask), saved)
    }
  }

  // While the mask can't be saved, its slot ignores other tabs, and this tab saves no history. So
  // one that turns up is from a later change. Its mask becomes the next step here, and only a save
  // can put that in the slot.
  fn save_over_unsaved_mask(theirs: History) {
    on.outside_change()
    if theirs.mask() != @history.mask() { @history.record(theirs.mask()) }
    save_step()
  }
}

// The history isn't in a slot, since a slot warns of a save that fails, and keeps a copy of damaged
// text that would take room from her work.
const history_key = "history"

// What this tab last wrote, so that it isn't parsed again at the end of every stroke.
var written: (Text, History)? = none

// This is none if there's no history, or it's damaged.
fn read_history() -> History? {
  text = try Storage.get(:local, history_key)
  if @written is some((known, history)) and known == text { return history }
  History.from_text(text)
}

// Writes as many of the nearest steps as there's room for.
fn write_what_fits(history: History) {
  if write_history(history) { return }
  _ = remove_history()

  // A try that fails leaves the last one that fitted.
  var fits = 0, too_far = history.reach()
  while too_far - fits > 1 {
    reach = (fits + too_far) / 2
    if write_history(history.within(reach)) { fits = reach } else { too_far = reach }
  }
}

fn write_history(history: History) -> Bool {
  text = history.text()
  if not Storage.set(:local, history_key, text) { return false }
  @written = (text, history)
  true
}

// Returns whether that made any room.
fn remove_history() -> Bool {
  Storage.get(:local, history_key) is not none and Storage.set(:local, history_key, none)
}
