import ./models { cells_in_file, patchwork }

test "the file reproduces every painted cell" (
  first: Shade,
  rest: List<Shade>,
  diameter: Diameter,
) {
  mask = patchwork(first, rest)
  expect cells_in_file(Template.of(mask, diameter).svg()) == mask.cells
}

test "the file is in millimeters, and its 128 cells span the telescope's diameter" {
  svg = Template.of(Mask.filled(:clear), 203).svg()
  expect svg.contains(`width="223mm" height="223mm" viewBox="0 0 223 223"`)
  expect svg.contains(`transform="translate(10 10) scale(1.5859375)"`)
  expect svg.contains(`id="dial" transform="translate(111.5 111.5)"`)
  expect svg.contains(`id="arrow" d="M0.000 -108.500L2.500 -105.100L-2.500 -105.100z"`)
}
