// Where the telescope's struts fall on the card, at each of its rotations. Lengths are in cells.
import ./mask { side }
import ./obstruction { Obstruction }
import ./point { Point, Turn }
import ./polygon { Bound, clipped }
import ./rim { slivers }
import ./sky { Diameter, Rotation }
import ./tiles { Patch, patches_under, with_whole_cells }

// One strut's patches on the staircase of cells, and the sum of their areas. `end` is what makes it
// stop at the round rim instead.
type Strut { patches: List<Patch>, area: Int, end: List<Patch> }

// `by_degree` has a strut toward each degree of a quarter turn, if there are any. That's enough,
// since a quarter turn takes tiles onto tiles. `directions` are the real ones, on the sky.
pub type Struts { by_degree: List<Strut>, directions: List<Int> }

// Nothing is counted that's behind the secondary, whose outline is given. `open` is what that and
// the staircase leave of each tile.
pub fn Struts.new(
  obstruction: Obstruction,
  diameter: Diameter,
  secondary: [Point],
  open: [Int],
) -> Struts {
  if obstruction.struts == 0 { return Struts { by_degree: [], directions: [] } }
  bounds = bounds_of_strut(obstruction, diameter)
  (outline, overlap) = (within(beyond_rim, bounds), within(secondary, bounds))
  by_degree = List.filled_by(90, degrees => {
    patches = (turned_patches(outline, degrees, 1) + turned_patches(overlap, degrees, -1)).filter(
      it => open[it.tile] > 0
    )
    Strut {
      patches: with_whole_cells(patches),
      area: patches.sum(it => it.area),
      end: end_of_strut(degrees, bounds),
    }
  })

  Struts { by_degree, directions: obstruction.strut_directions() }
}

// A square that holds every cell inside the rim, however it's turned. A corner needs to be only
// 0.71 of the card's side from the middle for that.
const beyond_rim = [45, 135, 225, 315].map(degrees => Point.polar(0.75 * F64(side), degrees))

// The lines round a strut toward the top. Where struts meet, each is left with the part that's
// nearest to it, so that nothing is counted twice.
fn bounds_of_strut(obstruction: Obstruction, diameter: Diameter) -> List<Bound> {
  half_width = obstruction.strut_width(diameter) / 2.0
  half_angle = 180 / max(obstruction.struts, 2)
  [-1, 1].flat_map(way => [
    Bound { normal: Point.polar(1.0, way * 90), limit: half_width },
    Bound { normal: Point.polar(1.0, way * (90 + half_angle)), limit: 0.0 },
  ])
}

fn within(corners: [Point], bounds: [Bound]) -> List<Point> {
  var part = corners.list()
  for bound in bounds { part = clipped(part, bound) }

  part
}

fn turned_patches(outline: [Point], degrees: Int, sign: Int) -> List<Patch> {
  turn = Turn.by(degrees)
  patches_under(outline.map(corner => corner.turned(turn)), sign)
}

// Takes back the rim's patches that are under a strut.
fn end_of_strut(degrees: Int, bounds: [Bound]) -> List<Patch> {
  (back, toward) = (Turn.by(-degrees), Point.polar(1.0, degrees))

  // Even the thickest strut meets the rim more than 60 cells along.
  slivers.filter(it => it.corners[0].dot(toward) > 60.0).flat_map(sliver => {
    corners = sliver.corners.map(corner => corner.turned(back))
    turned_patches(within(corners, bounds), degrees, -sliver.sign)
  })
}

// All that they cover of a card that's turned by `rotation`, out to the staircase.
pub fn Struts.patches(self, rotation: Rotation) -> List<Patch> {
  @of_each(rotation, strut => strut.patches)
}

// What to add to those, for them to stop at the round rim.
pub fn Struts.ends(self, rotation: Rotation) -> List<Patch> {
  @of_each(rotation, strut => strut.end)
}

// The sum of the patches' areas, which is much quicker than finding them.
pub fn Struts.area(self, rotation: Rotation) -> Int {
  @directions.sum(direction => @by_degree[(direction - rotation).floor_mod(90)].area)
}

fn Struts.of_each(self, rotation: Rotation, part: fn(Strut) -> List<Patch>) -> List<Patch> {
  var found = List<Patch>()
  for direction in @directions {
    // Turning the card one way is the same as turning the struts the other.
    degrees = (direction - rotation).floor_mod(360)
    for patch in part(@by_degree[degrees % 90]) {
      var turned = patch
      for _ in 0..degrees / 90 { turned = turned.after_quarter_turn() }

      found.push(turned)
    }
  }

  found
}
