// Dividing a full-size template among sheets of paper. Lengths are in millimeters.
import ./sky { Diameter }

// The template has this much card round the opening.
pub const border = 10

// What fits on both A4 and Letter paper, with margins and a heading.
const max_width = 190
const max_height = 220

pub fn card_size(diameter: Diameter) -> Int { diameter + 2 * border }

// The part of the card that one row or column of sheets shows. `number` counts from 1.
pub data Span { number: Int, from: Int, to: Int }

pub fn Span.length(self) -> Int {
  claim result == @to - @from

  @to - @from
}

spec fn Span.has(self, at: Int) -> Bool { @from <= at < @to }

spec fn Span.is_apart(self, other: Span) -> Bool { @to <= other.from or other.to <= @from }

spec fn Span.is_within(self, size: Int) -> Bool { 0 <= @from < @to <= size }

// Someone who lays spans out by their numbers finds that they join up.
spec fn Span.is_numbered_with(self, other: Span) -> Bool {
  (@number == other.number) == (self == other)
    and (@number + 1 == other.number) == (@to == other.from)
    and (@number == 1) == (@from == 0)
}

pub data Sheet { row: Span, column: Span }

spec fn Sheet.is_apart(self, other: Sheet) -> Bool {
  @row.is_apart(other.row) or @column.is_apart(other.column)
}

pub fn sheets(diameter: Diameter) -> List<Sheet> {
  // Every square millimeter of the card is printed, and none is printed twice.
  claim every y in 0..diameter + 20 {
    every x in 0..diameter + 20 {
      any sheet in result { sheet.column.has(x) and sheet.row.has(y) }
    }
  }

  claim every later in 0..result.size {
    every earlier in 0..later { result[earlier].is_apart(result[later]) }
  }

  // No sheet is empty, or runs past the card.
  claim every sheet in result {
    sheet.row.is_within(diameter + 20) and sheet.column.is_within(diameter + 20)
  }

  // No sheet is so large that a printer would have to shrink it.
  claim every sheet in result {
    sheet.column.to - sheet.column.from <= 190 and sheet.row.to - sheet.row.from <= 220
  }

  // A sheet's row and column say where to tape it.
  claim every a in result {
    every b in result {
      a.row.is_numbered_with(b.row) and a.column.is_numbered_with(b.column)
    }
  }

  rows = divide(card_size(diameter), max_height)
  columns = divide(card_size(diameter), max_width)
  grid(rows, columns)
}

spec fn are_apart(spans: [Span]) -> Bool {
  every later in 0..spans.size {
    every earlier in 0..later { spans[earlier].is_apart(spans[later]) }
  }
}

// A sheet for each row and column, row by row.
fn grid(rows: [Span], columns: [Span]) -> List<Sheet> {
  proved require are_apart(rows) and are_apart(columns)
  claim every row in rows {
    every column in columns { result.has(Sheet { row, column }) }
  }

  claim every sheet in result { rows.has(sheet.row) and columns.has(sheet.column) }
  claim every later in 0..result.size {
    every earlier in 0..later { result[earlier].is_apart(result[later]) }
  }

  var found = List<Sheet>()
  for down, row in rows {
    invariant every sheet in found { rows[..down].has(sheet.row) }

    for column in columns { found.push(Sheet { row, column }) }
  }

  found
}

// Cuts a length into as few parts as will fit in `most`, and makes them about equal.
fn divide(size: Int, most: Int) -> List<Span> {
  require 1 <= size <= 1000 and 1 <= most <= 1000
  claim every at in 0..size {
    any span in result { span.has(at) }
  }

  claim are_apart(result)
  claim every span in result { span.is_within(size) and span.to - span.from <= most }
  claim every a in result {
    every b in result { a.is_numbered_with(b) }
  }

  share = size.ceil_div(size.ceil_div(most))
  var spans = List<Span>(), from = 0
  while from < size {
    // The spans so far stop at `from`, which only the last of them reaches.
    invariant every span in spans {
      span.is_within(from)
        and 1 <= span.number <= spans.size
        and (span.number == spans.size) == (span.to == from)
    }

    to = min(from + share, size)
    spans.push(Span { number: spans.size + 1, from, to })
    from = to
  }

  spans
}

expect [50, 170, 171, 200, 201, 600].map(diameter => sheets(diameter).size) == [1, 1, 2, 2, 4, 12]

expect divide(221, 190)
  == [Span { number: 1, from: 0, to: 111 }, Span { number: 2, from: 111, to: 221 }]

test "no card takes more sheets than it has to" {
  for diameter in 50..=600 {
    size = diameter + 20
    expect sheets(diameter).size == size.ceil_div(190) * size.ceil_div(220)
  }
}
