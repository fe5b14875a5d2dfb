fn dragged(pen: Pen, path: [(F64, F64)]) -> Mask {
  var stroke = Stroke.begin(Mask.filled(:clear), pen, Point { x: path[0].0, y: path[0].1 })
  for (x, y) in path[1..] { stroke.move_to(Point { x, y }) }

  stroke.mask
}

const corner = [(10.0, 10.0), (30.0, 10.0), (30.0, 30.0)]

test "a brush follows the pointer, and a strut goes straight to where it ends" {
  brushed = dragged(Pen { tool: :brush }, corner)
  expect brushed.at(84, 74) == :blocked and brushed.at(94, 84) == :blocked
  expect brushed.at(84, 84) == :clear

  strut = dragged(Pen { tool: :strut }, corner)
  expect strut.at(84, 74) == :clear and strut.at(84, 84) == :blocked
}

test "a level line is exactly as wide as the pen" {
  width = each(1..=24)
  mask = dragged(Pen { width }, [(-30.0, 7.2), (30.0, 7.3)])
  expect List.filled_by(128, row => mask.at(64, row)).count(it => it == :blocked) == width
}

test "a press without a drag leaves a mark with every tool" {
  pen = Pen { tool: Tool.all[each(0..4)], width: each(1, 2) }
  expect dragged(pen, [(20.02, -13.98)]).light() < 1.0
}

test "a disc that's begun near the middle is centered" {
  mask = dragged(Pen { tool: :disc, width: each(1, 2) }, [(1.5, -1.5), (50.0, 0.0), (32.0, 0.0)])
  expect mask == Mask.drawn(cell => mask.cells[mask.cells.size - 1 - cell])
  expect mask.light().is_near(0.75, 0.01)
}

test "a ring covers the same band whichever way it's dragged" {
  pen = Pen { tool: :ring, shade: :half }
  outward = dragged(pen, [(20.0, 0.0), (0.0, 40.0)])
  expect outward == dragged(pen, [(-40.0, 0.0), (0.0, -20.0)])
  expect [82, 83, 104, 105].map(column => outward.at(column, 64)) == [:clear, :half, :half, :clear]
}
