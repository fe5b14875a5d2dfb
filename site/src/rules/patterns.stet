// Well-known openings to start from.
import ./mask { Mask, Shade }
import ./painting { Shape, Symmetry, center_of, painted }
import ./point { Point }

pub table Pattern | label: Str     | hint: Str {
  bare            | "No mask"      | "A plain round opening gives rings, and no spikes"
  four_struts     | "Four struts"  | "Painted on the card, they turn with it and give a cross"
  three_struts    | "Three struts" | "Painted on the card, they turn with it and give six spikes"
  hexagon         | "Hexagon"      | "Sweeps the rings into six spikes, with dark sky between"
  segments        | "Segments"     | "Eighteen mirrors with gaps between them, like Webb's"
  cats_eye        | "Cat's eye"    | "A bell-shaped slot leaves two very dark wedges"
  soft_edge       | "Soft edge"    | "Rings of mesh or film dim the rings in every direction"
  bahtinov        | "Bahtinov"     | "Three gratings give the crossed spikes that are used to focus"
  solid           | "Solid card"   | "Start with a blank card, and cut your own holes"
}

pub fn Pattern.mask(self) -> Mask {
  match self {
    :bare => Mask.filled(:clear)
    :four_struts => spider(Symmetry { folds: 4 })
    :three_struts => spider(Symmetry { folds: 3 })
    :hexagon => cut_out(point => is_in_hexagon(point, 55.0))
    :segments => segments()
    :cats_eye => cut_out(point => point.y.abs() < 62.0 * (-(point.x / 30.0).powi(2)).exp())
    :soft_edge => Mask.drawn(cell => soft_shade(center_of(cell).length()))
    :bahtinov => cut_out(is_in_bahtinov_slot)
    :solid => Mask.filled(:blocked)
  }
}

fn cut_out(is_open: fn(Point) -> Bool) -> Mask {
  Mask.drawn(cell => if is_open(center_of(cell)) { :clear } else { :blocked })
}

const upright_strut = Shape.bar(Point {}, Point { y: -64.0 }, 2.0)

fn spider(symmetry: Symmetry) -> Mask {
  obstructed = painted(Mask.filled(:clear), :disc(Point {}, 15.0), :blocked)
  painted(obstructed, upright_strut, :blocked, symmetry)
}

const hexagon_normals = [0, 60, 120].map(degrees => Point.polar(1.0, degrees))

// The hexagon has a flat top, which is `apothem` from its center.
fn is_in_hexagon(point: Point, apothem: F64) -> Bool {
  hexagon_normals.all(normal => point.dot(normal).abs() < apothem)
}

fn segments() -> Mask {
  pitch = 24.0
  centers = [0, 60, 120, 180, 240, 300].flat_map(degrees => [
    Point.polar(pitch, degrees),
    Point.polar(2.0 * pitch, degrees),
    Point.polar(3.0.sqrt() * pitch, degrees + 30),
  ])
  cut_out(point => centers.any(center => is_in_hexagon(point.minus(center), pitch / 2.0 - 0.8)))
}

table soft_step(radius: Int) -> Shade {
  0..=33  => :clear
  34..=43 => :pale
  44..=53 => :half
  else    => :dark
}

fn soft_shade(radius: F64) -> Shade { soft_step(radius.to_int_clamped(0, 100)) }

// The left half has level slots, and the two quarters on the right have them tilted each way.
fn is_in_bahtinov_slot(point: Point) -> Bool {
  if point.x.abs() < 2.0 or (point.x > 0.0 and point.y.abs() < 2.0) { return false }
  across = Point.polar(1.0, if point.x < 0.0 { 0 } else { 20 })
  (Point { x: point.x, y: point.y.abs() }.dot(across) + 2.0).floor_mod(8.0) < 4.0
}

test "each pattern lets through about what its geometry says" {
  expect Pattern.bare.mask().light() == 1.0 and Pattern.solid.mask().light() == 0.0
  expect Pattern.hexagon.mask().light().is_near(2.0 * 3.0.sqrt() * 55.0 * 55.0 / 12_868.0, 0.005)
  expect Pattern.four_struts.mask().light().is_near(1.0 - (707.0 + 4.0 * 98.0) / 12_868.0, 0.005)
  expect Pattern.bahtinov.mask().light().is_near(0.47, 0.02)
}
