import random
import ./mask { Shade }
import ./painting { painted }
import ./patterns { Pattern }
import ./point { Point }

fn with_card_at(cells: [Int]) -> Mask {
  Mask.drawn(cell => if cells.has(cell) { :blocked } else { :clear })
}

test "every pattern holds together" {
  for pattern in Pattern.all {
    expect (pattern, loose_pieces(pattern.mask())) == (pattern, 0)
  }
}

test "cells hold each other by their sides, and not by their corners" {
  expect loose_pieces(with_card_at([8000, 8001, 8129])) == 1
  expect loose_pieces(with_card_at([8000, 8129])) == 2
}

test "a cell on the grid's edge is held by the card beyond it" {
  expect loose_pieces(with_card_at([64, 64 * 128, 64 * 128 + 127, 127 * 128 + 64])) == 0
  expect loose_pieces(with_card_at([128 + 64])) == 1
}

test "film falls out as card does" {
  shade = each(Shade.dark, Shade.half, Shade.pale)
  expect loose_pieces(Mask.drawn(cell => if cell == 8000 { shade } else { :clear })) == 1
}

test "film doesn't hold card" {
  expect loose_pieces(painted(Mask.filled(:half), :disc(Point {}, 15.0), :blocked)) == 1
}

test "card in film that's loose already falls out with it, as one piece" {
  film = painted(Mask.filled(:clear), :disc(Point {}, 15.0), :half)
  expect loose_pieces(painted(film, :disc(Point {}, 5.0), :blocked)) == 1
}

// Gives each cell its own number, and card beyond the grid -1. Neighbors then take the lowest
// number among them until nothing changes, which leaves one number for each piece.
fn number_pieces(mask: Mask) -> List<Int> {
  var numbers = List.filled_by(128 * 128, cell => cell), is_settled = false
  while not is_settled {
    is_settled = true
    for cell, shade in mask.cells {
      if shade == :clear { continue }
      for (right, down) in [(-1, 0), (1, 0), (0, -1), (0, 1)] {
        (column, row) = (cell % 128 + right, cell / 128 + down)
        is_on_grid = column is 0..=127 and row is 0..=127
        if is_on_grid and mask.cells[row * 128 + column] == :clear { continue }
        number = if is_on_grid { numbers[row * 128 + column] } else { -1 }
        if number < numbers[cell] {
          numbers[cell] = number
          is_settled = false
        }
      }
    }
  }

  numbers
}

// First the holes are cut, and whatever falls is counted. Then the film is cut away from what's
// left, and any card that falls is counted too.
fn count_by_spreading(mask: Mask) -> Int {
  card = Mask.drawn(cell => if mask.cells[cell] == :blocked { :blocked } else { :clear })
  (with_film, without_film) = (number_pieces(mask), number_pieces(card))
  cells = List.filled_by(128 * 128, cell => cell)
  cells.count(it => mask.cells[it] != :clear and with_film[it] == it)
    + cells.count(it => card.cells[it] != :clear and without_film[it] == it and with_film[it] == -1)
}

type Percent = Int where 0 <= it <= 100

test "scattered card and film have as many loose pieces as a slow count finds" (
  seed: u16,
  percent_open: Percent,
  percent_film: Percent,
) {
  var rng = random.new(seed)
  shades = List.filled_by(128 * 128, _ => if rng.below(100) < percent_open {
    Shade.clear
  } else if rng.below(100) < percent_film {
    Shade.all[1 + rng.below(3)]
  } else {
    Shade.blocked
  })

  mask = Mask.drawn(cell => shades[cell])
  expect loose_pieces(mask) == count_by_spreading(mask)
}
