import ./samples { patchwork }
import ./svg_readers { Edge, edges_in_path }

// Every side of a cell that has another shade beyond it. There's card all round the grid.
fn edges_of(cells: [Shade]) -> List<Edge> {
  var found = Set<Edge>()
  for cell, shade in cells {
    for (right, down) in [(-1, 0), (1, 0), (0, -1), (0, 1)] {
      (column, row) = (cell % 128 + right, cell / 128 + down)
      beyond = if column is 0..=127 and row is 0..=127 {
        cells[row * 128 + column]
      } else {
        :blocked
      }

      if beyond != shade { found.add((2 * column + 1 - right, 2 * row + 1 - down)) }
    }
  }

  found.keys()
}

test "cuts go round each patch of one shade, and along the grid's own edge" {
  mask = Mask.drawn(cell => match cell {
    60 | 61 => :clear
    62 => :half
    else => :blocked
  })

  expect cut_path(mask) == "M60 0H63M60 1H63M60 0V1M62 0V1M63 0V1"
  expect cut_path(Mask.filled(:blocked)) == ""
  expect cut_path(Mask.filled(:clear)).ends_with("M56 128H72M128 56V72")
}

test "the path goes once along each edge between two shades, and nowhere else" (
  first: Shade,
  rest: List<Shade>,
) {
  mask = patchwork(first, rest)
  expect edges_in_path(cut_path(mask)).sorted() == edges_of(mask.cells).sorted()
}
