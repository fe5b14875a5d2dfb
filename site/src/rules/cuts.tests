import ./models { edges_in_path, edges_of, patchwork }

test "cuts go round each patch of one shade, and along the grid's own edge" {
  mask = Mask.drawn(cell => match cell {
    60 | 61 => :clear
    62 => :half
    else => :blocked
  })

  expect cut_path(mask) == "M60 0H63M60 1H63M60 0V1M62 0V1M63 0V1"
  expect cut_path(Mask.filled(:blocked)) == ""
  expect cut_path(Mask.filled(:clear)).ends_with("M56 128H72M128 56V72")
}

test "the path goes once along each edge between two shades, and nowhere else" (
  first: Shade,
  rest: List<Shade>,
) {
  mask = patchwork(first, rest)
  expect edges_in_path(cut_path(mask)).sorted() == edges_of(mask.cells).sorted()
}
