// The history as it's kept in the browser. It isn't in a slot, since a slot warns of a save that
// fails, and keeps a copy of damaged text that would take room from her work.
import ../rules/history { History }

pub const key = "history"

// What this tab last saved, so that it isn't parsed again at the end of every stroke.
var written: (Text, History)? = none

// This is none if there's no history, or it's damaged.
pub fn load() -> History? {
  text = try Storage.get(:local, key)
  if @written is some((known, history)) and known == text { return history }
  History.from_text(text)
}

// Saves as many of the nearest steps as there's room for.
pub fn save(history: History) {
  if write(history) { return }
  _ = remove()

  // A try that fails leaves the last one that fitted.
  var fits = 0, too_far = history.reach()
  while too_far - fits > 1 {
    reach = (fits + too_far) / 2
    if write(history.within(reach)) { fits = reach } else { too_far = reach }
  }
}

fn write(history: History) -> Bool {
  text = history.text()
  if not Storage.set(:local, key, text) { return false }
  @written = (text, history)
  true
}

// Returns whether that made any room.
pub fn remove() -> Bool {
  Storage.get(:local, key) is not none and Storage.set(:local, key, none)
}
