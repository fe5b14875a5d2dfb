import ./point { Turn }

test "a triangle is cut into a whole square and two halves" {
  found = pieces([Point { x: -1.0 }, Point { x: 1.0 }, Point { x: -1.0, y: 2.0 }])
  expect found.map(it => (it.column, it.row, it.area)) == [(-1, 0, 1.0), (0, 0, 0.5), (-1, 1, 0.5)]
  expect found[1].center.minus(Point { x: 1.0 / 3.0, y: 1.0 / 3.0 }).length() < 1e-12
}

expect pieces([]) == [] and pieces([Point { x: 0.5, y: 0.5 }; 3]) == []

test "a bar's pieces lie in their squares, and add up to its area and its center" (
  degrees: u16,
  hundredths: u8,
  shift: i8,
) {
  (width, left) = (F64(Int(hundredths) + 1) / 100.0, F64(shift) / 16.0)
  turn = Turn.by(degrees)
  corners = [(left, 0.0), (left + width, 0.0), (left + width, 20.0), (left, 20.0)]
  var area = 0.0, moment = Point {}
  for piece in pieces(corners.map(((x, y)) => Point { x, y }.turned(turn))) {
    expect piece.area < 1.0 + 1e-12
    expect piece.center.x.is_near(F64(piece.column) + 0.5, 0.500001)
    expect piece.center.y.is_near(F64(piece.row) + 0.5, 0.500001)
    area += piece.area
    moment = moment.plus(piece.center.times(piece.area))
  }

  expect area.is_near(20.0 * width, 1e-10)
  middle = Point { x: left + width / 2.0, y: 10.0 }.turned(turn)
  expect moment.times(1.0 / area).minus(middle).length() < 1e-9
}
