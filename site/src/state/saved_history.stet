// The history as it's kept in the browser. It isn't in a slot, since a slot warns of a save that
// fails, and keeps a copy of damaged text that would take room from her work.
import ../rules/history { History }

pub const key = "history"

// This is none if there's no history, or it's damaged.
pub fn load() -> History? { History.from_text(try Storage.get(:local, key)) }

// Saves as many of the nearest steps as there's room for.
pub fn save(history: History) {
  if Storage.set(:local, key, history.text()) { return }
  _ = remove()

  // A try that fails leaves the last one that fitted.
  var fits = 0, too_far = history.reach()
  while too_far - fits > 1 {
    reach = (fits + too_far) / 2
    if Storage.set(:local, key, history.within(reach).text()) { fits = reach } else { too_far = reach }
  }
}

// Returns whether that made any room.
pub fn remove() -> Bool { Storage.get(:local, key) is not none and Storage.set(:local, key, none) }
