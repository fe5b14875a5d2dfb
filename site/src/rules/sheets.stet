// Dividing a full-size template among sheets of paper. Lengths are in millimeters.
import ./sky { Diameter }

// The template has this much card round the opening.
pub const border = 10

// What fits on both A4 and Letter paper, with margins and a heading.
const max_width = 190
const max_height = 220

pub fn card_size(diameter: Diameter) -> Int { diameter + 2 * border }

// The part of the card that one row or column of sheets shows. `number` counts from 1.
pub data Span { number: Int, from: Int, to: Int }

pub fn Span.length(self) -> Int { @to - @from }

spec fn Span.has(self, at: Int) -> Bool { @from <= at < @to }

spec fn Span.is_apart(self, other: Span) -> Bool { @to <= other.from or other.to <= @from }

pub data Sheet { row: Span, column: Span }

pub fn sheets(diameter: Diameter) -> List<Sheet> {
  // Every square millimeter of the card is printed, and different sheets don't overlap.
  claim every y in 0..diameter + 20 {
    every x in 0..diameter + 20 {
      any sheet in result { sheet.column.has(x) and sheet.row.has(y) }
    }
  }

  claim every a in result {
    every b in result {
      a == b or a.row.is_apart(b.row) or a.column.is_apart(b.column)
    }
  }

  // No sheet is so large that a printer would have to shrink it.
  claim every sheet in result { sheet.column.length() <= 190 and sheet.row.length() <= 220 }

  rows = divide(card_size(diameter), max_height)
  columns = divide(card_size(diameter), max_width)
  rows.flat_map(row => columns.map(column => Sheet { row, column }))
}

// Cuts a length into as few parts as will fit in `most`, and makes them about equal.
fn divide(size: Int, most: Int) -> List<Span> {
  require 1 <= size <= 1000 and 1 <= most <= 1000
  claim every at in 0..size {
    any span in result { span.has(at) }
  }

  claim every a in result {
    every b in result { a == b or a.is_apart(b) }
  }

  claim every span in result { span.length() <= most }

  share = size.ceil_div(size.ceil_div(most))
  var spans = List<Span>(), from = 0
  while from < size {
    invariant every span in spans { span.to <= from }
    invariant every at in 0..from {
      any span in spans { span.has(at) }
    }

    to = min(from + share, size)
    spans.push(Span { number: spans.size + 1, from, to })
    from = to
  }

  spans
}

expect [50, 170, 171, 200, 201, 600].map(diameter => sheets(diameter).size) == [1, 1, 2, 2, 4, 12]

expect divide(221, 190)
  == [Span { number: 1, from: 0, to: 111 }, Span { number: 2, from: 111, to: 221 }]
