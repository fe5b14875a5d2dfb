// A mask as rectangles. The screen, the printed sheets and the download are all drawn from these.
import ./mask { Line, Mask, Shade, side }

// Cells of one shade that are side by side in a row, from column `from` up to but not at `to`.
pub data Run { row: Line, from: Line, to: Int, shade: Shade } where from < to <= side

spec fn Run.covers(self, column: Int, row: Int) -> Bool { @row == row and @from <= column < @to }

pub fn runs(mask: Mask) -> List<Run> {
  // No cell is left out, and none is drawn in any shade but its own.
  claim every row in 0..side {
    every column in 0..side {
      any run in result { run.covers(column, row) }
    }
  }

  claim every run in result {
    every column in run.from..run.to { mask.cells[run.row * side + column] == run.shade }
  }

  var found = List<Run>()
  for row in 0..side { found.append(runs_in_row(mask, row)) }

  found
}

fn runs_in_row(mask: Mask, row: Line) -> List<Run> {
  claim every column in 0..side {
    any run in result { run.covers(column, row) }
  }

  claim every run in result {
    every column in run.from..run.to { mask.cells[run.row * side + column] == run.shade }
  }

  var found = List<Run>(), from = 0
  for to in 1..=side {
    shade = mask.at(from, row)
    if to == side or mask.at(to, row) != shade {
      found.push(Run { row, from, to, shade })
      from = to
    }
  }

  found
}

// Along the top, down one cell, back along the bottom, and up.
spec fn Run.outline(self, overlaps: Bool) -> [u8] {
  "M{@from} {@row}H{@to}v{if overlaps { "1.05" } else { "1" }}H{@from}z".bytes
}

// An SVG path that fills the cells of one shade. A cell is one unit, from the grid's top left.
// With `overlaps`, each row laps a twentieth of a cell over the next.
pub fn fill_path(all: [Run], shade: Shade, overlaps: Bool = false) -> Text {
  claim result == all.flat_map(run => if run.shade == shade { run.outline(overlaps) } else { [] })

  height = if overlaps { "1.05" } else { "1" }
  var path = ""
  for run in all {
    if run.shade == shade {
      path.add("M{run.from} {run.row}H{run.to}v{height}H{run.from}z")
    }
  }

  path
}
