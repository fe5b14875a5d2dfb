// The masks that Undo and Redo go through, and how they're saved.
import fnv
import json { Json }
import ./packed { Packed }

const max_steps = 100

// The masks are in the order that they were made, and `at` is the one on the bench.
pub type History { masks: List<Packed>, at: Int } where 0 <= at < masks.size <= max_steps + 1

History is Json { is_saved = true }

pub fn History.new(mask: Packed) -> History {
  claim result.mask() == mask and not result.can_undo() and not result.can_redo()

  History { masks: [mask], at: 0 }
}

// The mask that so many Redos would give, or Undos if `steps` is negative.
pub spec fn History.after(self, steps: Int) -> Packed? {
  if 0 <= @at + steps < @masks.size { @masks[@at + steps] } else { none }
}

pub fn History.mask(self) -> Packed {
  claim @after(0) == result

  @masks[@at]
}

pub fn History.can_undo(self) -> Bool {
  claim result == (@after(-1) is not none)

  @at > 0
}

pub fn History.can_redo(self) -> Bool {
  claim result == (@after(1) is not none)

  @at + 1 < @masks.size
}

pub fn History.record(edit self, mask: Packed) {
  claim @after(0) == mask and not @can_redo()

  // No change is lost or put out of order until it's more than a hundred steps back.
  claim every steps in 1..=100 { @after(-steps) == (old self).after(1 - steps) }

  @masks.truncate(@at + 1)
  if @masks.size > max_steps { @masks.remove(0) }
  @masks.push(mask)
  @at = @masks.size - 1
}

// Undo and Redo each go one step, and lose none.
pub fn History.undo(edit self) -> Bool {
  claim result == old @can_undo()
  claim every steps: Int {
    @after(steps) == (old self).after(if result { steps - 1 } else { steps })
  }

  if not @can_undo() { return false }
  @at -= 1
  true
}

pub fn History.redo(edit self) -> Bool {
  claim result == old @can_redo()
  claim every steps: Int {
    @after(steps) == (old self).after(if result { steps + 1 } else { steps })
  }

  if not @can_redo() { return false }
  @at += 1
  true
}

// How many steps away the farthest mask is.
pub fn History.reach(self) -> Size { max(@at, @masks.size - 1 - @at) }

// What's left when the farthest steps give way.
pub fn History.within(self, reach: Size) -> History {
  claim every steps: Int {
    result.after(steps) == if -reach <= steps <= reach { @after(steps) } else { none }
  }

  from = max(@at - reach, 0)
  History { masks: @masks[from..min(@at + reach + 1, @masks.size)], at: @at - from }
}

// The history to go on with, now that `mask` is on the bench and another tab may have saved one.
pub fn History.caught_up(self, mask: Packed, saved: History?) -> History {
  // Going on from any other mask would jump over the change that made this one.
  claim result.mask() == mask
  claim result == self or result == saved or not (result.can_undo() or result.can_redo())

  // Having no room to save a history doesn't cost a tab its own.
  claim if saved is none and @mask() == mask { result == self }

  // Every step that's saved for this mask is there to take.
  claim if saved is some(theirs) and theirs.mask() == mask {
    every steps: Int {
      theirs.after(steps) is none or result.after(steps) == theirs.after(steps)
    }
  }

  // If what's saved is only the part of this history that there was room for, the rest is kept.
  if saved is some(theirs) and theirs.mask() == mask and theirs != @within(theirs.reach()) {
    return theirs
  }

  if @mask() == mask { self } else { History(mask) }
}

// The checksum catches damage that would still read as masks, though not the ones that she painted.
pub fn History.text(self) -> Text {
  body = json.encode(self)
  "{fnv.hash_32(body)} {body}"
}

pub fn History.from_text(text: Str) -> History? {
  (checksum, some(body)) = text.cut(' ') else return none
  if checksum != "{fnv.hash_32(body)}" { return none }
  json.try_decode<History>(body)
}
