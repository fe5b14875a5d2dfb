// What the page tests share.
import test_tabs { BrowserTab, css }
import ./rules/mask { Shade, cell_count }
import ./rules/models { fill_cells }

// The cells that a drawing on the page shows, read back from its paths.
pub fn drawn_cells(tab: BrowserTab, drawing: Str = "#opening") -> List<Shade> {
  var cells = List.filled(cell_count, Shade.blocked)
  for shade in [Shade.dark, Shade.half, Shade.pale, Shade.clear] {
    path = tab.attribute(css("{drawing} path.shade-{shade.name}"), "d") else ""
    fill_cells(edit cells, path, shade)
  }

  cells
}
