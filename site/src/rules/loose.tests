import ./patterns { Pattern }

fn with_card_at(cells: [Int]) -> Mask {
  Mask.drawn(cell => if cells.has(cell) { :blocked } else { :clear })
}

test "every pattern holds together" {
  for pattern in Pattern.all {
    expect (pattern, loose_pieces(pattern.mask())) == (pattern, 0)
  }
}

test "cells hold each other by their sides, and not by their corners" {
  expect loose_pieces(with_card_at([8000, 8001, 8129])) == 1
  expect loose_pieces(with_card_at([8000, 8129])) == 2
}

test "a cell on the grid's edge is held by the card beyond it" {
  expect loose_pieces(with_card_at([64, 64 * 128, 64 * 128 + 127, 127 * 128 + 64])) == 0
  expect loose_pieces(with_card_at([128 + 64])) == 1
}
