import ./mask { Mask }
import ./packed { pack }

// Each number gives a different mask.
fn numbered(number: Int) -> Packed {
  pack(Mask.drawn(cell => if cell == 64 * 128 + number { :dark } else { :clear }))
}

// Masks 0 to `last` have been painted, and then some have been undone.
fn painted(last: Int, undone: Int = 0) -> History {
  var history = History(numbered(0))
  for number in 1..=last { history.record(numbered(number)) }
  for _ in 0..undone { _ = history.undo() }

  history
}

test "Undo goes back a hundred steps, and Redo forward as many" {
  var history = painted(103)
  for number in reverse 3..103 { expect history.undo() and history.mask() == numbered(number) }

  expect not history.undo()
  for number in 4..=103 { expect history.redo() and history.mask() == numbered(number) }

  expect not history.redo()
}

test "a history reads back from its text" {
  history = painted(4, undone: each(0..=4))
  expect History.from_text(history.text()) == history
}

test "text that's been cut short, or has any one byte changed, isn't a history" {
  text = painted(2, undone: 1).text()
  for at in 0..text.size {
    other = if text[at] == '0' { "1" } else { "0" }
    expect History.from_text("{text[..at]}{other}{text[at + 1..]}") is none
    expect History.from_text(text[..at]) is none
  }
}

test "the farthest steps give way first, on either side" {
  history = painted(9, undone: 2)
  expect history.reach() == 7 and history.within(7) == history
  expect history.within(3) == History { masks: [4, 5, 6, 7, 8, 9].map(numbered), at: 3 }
  expect history.within(1) == History { masks: [6, 7, 8].map(numbered), at: 1 }
}

test "a tab keeps the steps that there was no room to save, until the mask changes elsewhere" {
  history = painted(9, undone: 2)
  expect history.caught_up(numbered(7), each(none, history.within(1), painted(3))) == history

  newer = painted(9, undone: 1).within(1)
  expect history.caught_up(numbered(8), newer) == newer
  expect history.caught_up(numbered(8), none) == History(numbered(8))
}
