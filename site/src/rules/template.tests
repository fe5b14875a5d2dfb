import ./models { cells_in_file, patchwork }

test "the file reproduces every painted cell" (
  first: Shade,
  rest: List<Shade>,
  diameter: Diameter,
) {
  mask = patchwork(first, rest)
  expect cells_in_file(Template.of(mask, diameter).svg()) == mask.cells
}

test "the file is in millimeters, and its 128 cells span the telescope's diameter" {
  svg = Template.of(Mask.filled(:clear), 203).svg()
  expect svg.contains(`width="223mm" height="223mm" viewBox="0 0 223 223"`)
  expect svg.contains(`transform="translate(10 10) scale(1.5859375)"`)
  expect svg.contains(`d="M111.5 1l3.5 7h-7z"`)
}
