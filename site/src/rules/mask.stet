// The painted opening: a square grid of cells, with the telescope's round aperture inside it.

// The aperture is this many cells across, whatever its diameter.
pub const side = 128
pub const cell_count = side * side

// `quarters` is how much of the light that falls on a cell gets through it.
pub table Shade | quarters: Int | label: Str {
  blocked       | 0             | "Blocked"
  dark          | 1             | "25% light"
  half          | 2             | "50% light"
  pale          | 3             | "75% light"
  clear         | 4             | "Clear"
}

// A wave's amplitude is the square root of its light.
pub fn Shade.amplitude(self) -> F64 { (F64(@quarters) / 4.0).sqrt() }

// Cells are numbered row by row, from the top left.
pub type Cell = Int where 0 <= it < cell_count
pub type Line = Int where 0 <= it < side

// Whether a cell's center is inside the telescope's rim. This counts in half cells, to stay exact.
pub fn is_in_aperture(cell: Cell) -> Bool {
  // A cell that's wholly inside the rim counts, and one that's wholly outside doesn't.
  spec near_x = max(cell % side - 64, 63 - cell % side)
  spec near_y = max(cell / side - 64, 63 - cell / side)
  claim if result { near_x * near_x + near_y * near_y < 64 * 64 }
  claim result or (near_x + 1) * (near_x + 1) + (near_y + 1) * (near_y + 1) > 64 * 64

  across = 2 * (cell % side) + 1 - side
  down = 2 * (cell / side) + 1 - side
  across * across + down * down <= side * side
}

// The number of cells inside the rim.
pub const open_area = 12_892

pub type Mask { pub readonly cells: List<Shade> }
  claim @cells.size == cell_count
  // No light gets in from outside the rim.
  claim every cell in 0..cell_count { is_in_aperture(cell) or @cells[cell] == :blocked }

// Gives each cell inside the rim the shade that `shade_of` chooses for it.
pub fn Mask.drawn(shade_of: fn(Cell) -> Shade) -> Mask {
  Mask {
    cells: List.filled_by(cell_count, cell => if is_in_aperture(cell) {
      shade_of(cell)
    } else {
      :blocked
    }),
  }
}

pub fn Mask.filled(shade: Shade) -> Mask { Mask.drawn(_ => shade) }

pub fn Mask.at(self, column: Line, row: Line) -> Shade { @cells[row * side + column] }

// The same card, seen from its other side with its top still up.
pub fn Mask.flipped(self) -> Mask {
  claim every row in 0..side {
    every column in 0..side {
      result.cells[row * side + column] == @cells[row * side + (side - 1 - column)]
    }
  }

  Mask.drawn(cell => @at(side - 1 - cell % side, cell / side))
}

// Whether this is no mask at all.
pub fn Mask.is_all_clear(self) -> Bool {
  claim result == every cell in 0..cell_count { not is_in_aperture(cell) or @cells[cell] == :clear }

  for cell in 0..cell_count {
    if is_in_aperture(cell) and @cells[cell] != :clear { return false }
  }

  true
}

// The share of the bare telescope's light that gets through, from 0 to 1.
pub fn Mask.light(self) -> F64 {
  F64(@cells.sum(shade => shade.quarters)) / F64(4 * open_area)
}

// A digit for each cell, which is how a mask is saved.
pub fn Mask.digits(self) -> Text {
  claim result.size == cell_count
  claim every cell in 0..cell_count { result[cell] == '0' + @cells[cell].quarters }

  var digits = ""
  for shade in @cells { digits.add("{shade.quarters}") }

  digits
}

pub fn Mask.from_digits(digits: Str) -> Mask? {
  claim (result is not none)
    == (digits.size == cell_count and every digit in digits.bytes { '0' <= digit <= '4' })
  claim if result is some(mask) {
    every cell in 0..cell_count {
      not is_in_aperture(cell) or '0' + mask.cells[cell].quarters == digits[cell]
    }
  }

  if digits.size != cell_count or not digits.bytes.all(digit => digit is '0'..='4') { return none }
  Mask.drawn(cell => Shade.all[digits[cell] - '0'])
}

// The mask that's saved, or sent to be studied, is the one that was painted.
pub proof fn reads_back(mask: Mask) {
  claim if mask.digits() returns digits and Mask.from_digits(digits) returns found {
    found == some(mask)
  }
}
