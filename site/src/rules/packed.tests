import ./patterns { Pattern }

test "a mask unpacks as it was, however long its stretches are" (first: Shade, rest: List<Shade>) {
  shades = [first] + rest
  length = each(1, 17, 18, 19, 300)
  mask = Mask.drawn(cell => shades[cell / length % shades.size])
  expect unpack(pack(mask)) == mask and pack(mask).size <= cell_count
}

test "each pattern takes less than a sixth of a byte a cell" {
  for pattern in Pattern.all { expect pack(pattern.mask()).size < cell_count / 6 }
}

test "text that isn't a whole mask is refused" {
  expect Packed.of("#".repeat(cell_count)).map(it => unpack(it)) == Mask.filled(:blocked)
  for text in ["", "#".repeat(cell_count - 1), "#".repeat(cell_count + 1), "!".repeat(cell_count)] {
    expect Packed.of(text) is none
  }
}
