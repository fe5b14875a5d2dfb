// Convex polygons, each given by its corners in order, and the pieces that a grid cuts them into.
import ./point { Point }

// One side of a straight line: the points that are no more than `limit` along `normal`.
pub data Bound { normal: Point, limit: F64 }

// The part of a polygon that's within a bound.
pub fn clipped(corners: [Point], bound: Bound) -> List<Point> {
  var kept = List<Point>()
  var from = corners.last() else return kept
  for to in corners {
    (before, after) = (from.dot(bound.normal) - bound.limit, to.dot(bound.normal) - bound.limit)
    if before * after < 0.0 {
      kept.push(from.plus(to.minus(from).times(before / (before - after))))
    }

    if after <= 0.0 { kept.push(to) }
    from = to
  }

  kept
}

// What a polygon covers of the unit square whose top left is at `column` and `row`.
pub data Piece { column: Int, row: Int, area: F64, center: Point }

pub fn pieces(corners: [Point]) -> List<Piece> {
  var found = List<Piece>()
  for_each_band(corners, Point { y: 1.0 }, (row, band) => {
    for_each_band(band, Point { x: 1.0 }, (column, part) => {
      if weigh(part) is some((area, center)) { found.push(Piece { column, row, area, center }) }
    })
  })

  found
}

// Cuts a polygon at each whole number along an axis.
fn for_each_band(corners: [Point], axis: Point, visit: fn(Int, [Point])) {
  places = corners.map(corner => corner.dot(axis))
  first = places.min()?.floor().to_int() else return
  end = places.max()?.ceil().to_int() else return
  for band in first..end {
    rest = clipped(corners, Bound { normal: axis.times(-1.0), limit: -F64(band) })
    visit(band, clipped(rest, Bound { normal: axis, limit: F64(band + 1) }))
  }
}

// A polygon's area and its center of mass, from a fan of triangles. It's none if it has no area.
fn weigh(corners: [Point]) -> (F64, Point)? {
  var area = 0.0, moment = Point {}
  for at in 2..corners.size {
    (a, b) = (corners[at - 1].minus(corners[0]), corners[at].minus(corners[0]))
    triangle = (a.x * b.y - a.y * b.x).abs() / 2.0
    area += triangle
    moment = moment.plus(a.plus(b).times(triangle / 3.0))
  }

  if area > 0.0 { (area, corners[0].plus(moment.times(1.0 / area))) } else { none }
}
