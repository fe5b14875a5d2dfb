import ./models { cells_in_file, patchwork }

test "the file reproduces every painted cell" (
  first: Shade,
  rest: List<Shade>,
  diameter: Diameter,
) {
  mask = patchwork(first, rest)
  expect cells_in_file(Template.of(mask, diameter).svg()) == mask.cells
}

test "the file is in millimeters, and its 128 cells span the telescope's diameter" {
  svg = Template.of(Mask.filled(:clear), 203).svg()
  expect svg.contains(`width="223mm" height="223mm" viewBox="0 0 223 223"`)
  expect svg.contains(`transform="translate(10 10) scale(1.5859375)"`)
  expect svg.contains(`d="M111.5 1l3.5 7h-7z"`)
}

test "cuts go round each patch of one shade, and along the grid's own edge" {
  mask = Mask.drawn(cell => match cell {
    60 | 61 => :clear
    62 => :half
    else => :blocked
  })

  expect cut_path(mask) == "M60 0H63M60 1H63M60 0V1M62 0V1M63 0V1"
  expect cut_path(Mask.filled(:blocked)) == ""
  expect cut_path(Mask.filled(:clear)).ends_with("M56 128H72M128 56V72")
}
