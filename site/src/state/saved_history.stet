// The history as it's kept in the browser. It isn't in a slot, since a slot warns of a save that
// fails, and keeps a copy of damaged text that would take room from her work.
import ../rules/history { History }

pub const key = "history"

// This is none if there's no history, or it's damaged.
pub fn load() -> History? { History.from_text(try Storage.get(:local, key)) }

pub fn save(history: History) { _ = Storage.set(:local, key, history.text()) }
