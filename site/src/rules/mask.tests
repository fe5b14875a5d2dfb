test "the bare telescope lets all of the light through, and a solid card none" {
  expect Mask.filled(:clear).cells.count(shade => shade == :clear) == open_area
  expect Mask.filled(:clear).light() == 1.0
  expect Mask.filled(:blocked).light() == 0.0
}

test "the aperture is a circle that touches the middle of each side" {
  open = Mask.filled(:clear)
  expect [open.at(0, 64), open.at(127, 63), open.at(64, 0), open.at(63, 127)].all(
    it => it == :clear
  )
  expect open.at(0, 0) == :blocked and open.at(18, 18) == :blocked and open.at(19, 19) == :clear
  expect F64(open_area).is_near(3.14159 * 64.0 * 64.0, 30.0)
}

test "a shaded cell counts for its share of the light" {
  expect Mask.filled(:dark).light() == 0.25 and Mask.filled(:pale).light() == 0.75
  expect Mask.drawn(cell => if cell % side < 64 { :half } else { :clear }).light() == 0.75
}

test "a mask reads back from its digits" (first: Shade, rest: List<Shade>) {
  shades = [first] + rest
  mask = Mask.drawn(cell => shades[cell % shades.size])
  expect Mask.from_digits(mask.digits()) == mask
}

test "digits that aren't a mask are refused" {
  expect Mask.from_digits("") is none
  expect Mask.from_digits("4".repeat(cell_count + 1)) is none
  expect Mask.from_digits("5".repeat(cell_count)) is none
  expect Mask.from_digits("4".repeat(cell_count)) == Mask.filled(:clear)
}
