import ./mask { cell_count }
import ./samples { patchwork }
import ./svg_readers { fill_cells }

test "neighbors of one shade are drawn as one rectangle" {
  mask = Mask.drawn(cell => if 60 <= cell < 63 or cell == 64 { :half } else { :blocked })
  expect fill_path(runs(mask), :half) == "M60 0H63v1H60zM64 0H65v1H64z"
  expect fill_path(runs(mask), :clear) == ""
}

test "the paths read back as the mask" (first: Shade, rest: List<Shade>) {
  mask = patchwork(first, rest)
  var cells = List.filled(cell_count, Shade.blocked)
  for shade in Shade.all { fill_cells(edit cells, fill_path(runs(mask), shade), shade) }

  expect cells == mask.cells
}
