// The lines to cut along, which go wherever one shade meets another.
import ./mask { Mask, Shade, side }

// Along the grid line that's `line` cells from the top, or from the left if it's upright.
data Cut { is_upright: Bool, line: Int, from: Int, to: Int }

spec fn Cut.passes(self, is_upright: Bool, line: Int, at: Int) -> Bool {
  @is_upright == is_upright and @line == line and @from <= at < @to
}

// Whether the cells on the two sides of a grid line differ, `at` cells along it.
spec fn is_edge(mask: Mask, is_upright: Bool, line: Int, at: Int) -> Bool {
  (first, step) = if is_upright { (at * side + line, 1) } else { (line * side + at, side) }
  before = if line == 0 { Shade.blocked } else { mask.cells[first - step] }
  after = if line == side { Shade.blocked } else { mask.cells[first] }
  before != after
}

fn cuts(mask: Mask) -> List<Cut> {
  // There's a cut wherever two shades meet.
  claim every line in 0..=side {
    every at in 0..side {
      every is_upright: Bool {
        not is_edge(mask, is_upright, line, at)
          or any cut in result { cut.passes(is_upright, line, at) }
      }
    }
  }

  // No cut goes through a patch of one shade, such as a strut, or leaves the grid.
  claim every cut in result { cut.is_along_edges(mask) }

  var found = List<Cut>()
  for line in 0..=side {
    found.append(cuts_along(mask, false, line))
    found.append(cuts_along(mask, true, line))
  }

  found
}

spec fn Cut.is_along_edges(self, mask: Mask) -> Bool {
  0 <= @line <= side
    and 0 <= @from < @to <= side
    and every at in @from..@to { is_edge(mask, @is_upright, @line, at) }
}

fn cuts_along(mask: Mask, is_upright: Bool, line: Int) -> List<Cut> {
  require 0 <= line <= side
  claim every at in 0..side {
    not is_edge(mask, is_upright, line, at)
      or any cut in result { cut.passes(is_upright, line, at) }
  }

  claim every cut in result { cut.is_along_edges(mask) }

  var found = List<Cut>(), from = 0
  for at in 0..=side {
    invariant every passed in 0..min(from, side) {
      not is_edge(mask, is_upright, line, passed)
        or any cut in found { cut.passes(is_upright, line, passed) }
    }

    if at < side and has_edge(mask, is_upright, line, at) { continue }
    if from < at { found.push(Cut { is_upright, line, from, to: at }) }
    from = at + 1
  }

  found
}

fn has_edge(mask: Mask, is_upright: Bool, line: Int, at: Int) -> Bool {
  if is_upright {
    return shade_at(mask, line - 1, at) != shade_at(mask, line, at)
  }

  shade_at(mask, at, line - 1) != shade_at(mask, at, line)
}

// The card goes on past the grid.
fn shade_at(mask: Mask, column: Int, row: Int) -> Shade {
  if 0 <= column < side and 0 <= row < side { mask.at(column, row) } else { :blocked }
}

// An SVG path of the cuts. A cell is one unit, from the grid's top left.
pub fn cut_path(mask: Mask) -> Text {
  var path = ""
  for Cut { is_upright, line, from, to } in cuts(mask) {
    path.add(if is_upright { "M{line} {from}V{to}" } else { "M{from} {line}H{to}" })
  }

  path
}
