// Reads back the SVG that the page and the template draw.
import ./mask { Shade }

// Reads back the cells that a path of `M3 7H9v1H3z` rectangles fills, and gives them a shade.
pub fn fill_cells(edit cells: List<Shade>, path: Str, shade: Shade) {
  for rectangle in path.split('z') {
    if rectangle.is_empty() { continue }
    words = rectangle.replace("M", "").replace("v1H", " ").replace("H", " ")
    [left, row, right, back] = words.split(' ').list().filter_map(it => it.to_int())
      else panic("{rectangle} isn't a rectangle")
    expect back == left and right <= 128
    for column in left..right {
      expect cells[row * 128 + column] == :blocked
      cells[row * 128 + column] = shade
    }
  }
}

// The middle of a cell's side, in half cells right of and below the grid's top left.
pub type Edge = (Int, Int)

// Reads back the sides that a path of `M3 7H9` and `M3 7V9` lines goes along.
pub fn edges_in_path(path: Str) -> List<Edge> {
  var found = List<Edge>()
  for line in path.split('M') {
    if line.is_empty() { continue }
    words = line.replace("H", " ").replace("V", " ")
    [x, y, end] =
      words.split(' ').list().filter_map(it => it.to_int()) else panic("{line} isn't a line")
    if line.has('H') {
      for column in x..end { found.push((2 * column + 1, 2 * y)) }
    } else {
      for row in y..end { found.push((2 * x, 2 * row + 1)) }
    }
  }

  found
}

// The cells of a printed card, as they're seen from behind it, inside the telescope.
pub fn from_behind(printed: [Shade]) -> List<Shade> {
  printed.chunks(128).list().flat_map(row => row.reversed())
}

// Reads back the cells that a template's SVG file fills.
pub fn cells_in_file(svg: Str) -> List<Shade> {
  var cells = List.filled(128 * 128, Shade.blocked)
  for shade in [Shade.dark, Shade.half, Shade.pale, Shade.clear] {
    element = svg.cut_text("<path id=\"{shade.name}\"").1 else panic("no path is {shade.name}")
    path = element.cut_text(" d=\"").1 else panic("the path is empty")
    fill_cells(edit cells, path.cut('"').0, shade)
  }

  cells
}

// Right and down.
pub type Corner = (F64, F64)

// Reads back the straight-sided shapes in a path, such as the dial's ticks.
pub fn shapes_in(path: Str) -> List<List<Corner>> {
  path.split('z').list().filter(it => not it.is_empty()).map(shape => {
    shape.replace("M", "").split('L').list().map(corner => {
      [right, down] = corner.split(' ').list().filter_map(it => it.to_float())
        else panic("{corner} isn't a corner")
      (right, down)
    })
  })
}
