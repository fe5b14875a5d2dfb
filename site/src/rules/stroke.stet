// One press, drag and release of a tool.
import ./mask { Mask, Shade }
import ./painting { Shape, Symmetry, painted }
import ./point { Point }

pub table Tool | label: Str | hint: Str {
  brush        | "Brush"    | "Drag to paint freehand."
  strut        | "Strut"    | "Drag a straight strut or gap. It snaps to the middle."
  disc         | "Disc"     | "Press at a disc's center, and drag out to its edge."
  ring         | "Ring"     | "Drag inward or outward across a ring's width."
}

pub type PenWidth = Int where 1 <= it <= 24

pub data Pen {
  tool: Tool = :strut,
  shade: Shade = :blocked,
  width: PenWidth = 2,
  symmetry: Symmetry = Symmetry {},
}

// A strut or a disc that's this many cells from the middle, or nearer, goes exactly there.
const pull_of_middle = 2.5

// An odd width is centered on a cell and an even one on a corner, so that a level line comes out
// exactly that many cells wide.
pub fn Pen.snap(self, point: Point) -> Point {
  is_pulled = @tool is :strut | :disc and point.length() <= pull_of_middle
  if is_pulled and (@tool == :disc or @width % 2 == 0) { return Point {} }

  near = if is_pulled { Point {} } else { point }
  shift = F64(@width % 2) / 2.0

  // The arrow keys land on ties. Rounding those away from the middle would skip a row and a column.
  Point {
    x: (near.x - shift).round_half_ceiling() + shift,
    y: (near.y - shift).round_half_ceiling() + shift,
  }
}

// A stroke keeps the pen that it began with. `mask` is how things stand if it ends now.
pub type Stroke { before: Mask, pen: Pen, start: Point, last: Point, pub readonly mask: Mask }

pub fn Stroke.begin(before: Mask, pen: Pen, at: Point) -> Stroke {
  start = pen.snap(at)
  var stroke = Stroke { before, pen, start, last: start, mask: before }
  stroke.move_to(at)
  stroke
}

pub fn Stroke.move_to(edit self, point: Point) {
  to = @pen.snap(point)

  // A brush adds to what it has painted. The other tools redraw their one shape.
  under = if @pen.tool == :brush { @mask } else { @before }
  @mask = painted(under, @shape(to), @pen.shade, @pen.symmetry)
  @last = to
}

fn Stroke.shape(self, to: Point) -> Shape {
  width = F64(@pen.width)
  match @pen.tool {
    :brush => :bar(@last, to, width)
    :strut => :bar(@start, to, width)
    :disc => :disc(@start, max(to.minus(@start).length(), width / 2.0))
    :ring => {
      (from, until) = (@start.length(), to.length())
      :ring(min(from, until) - width / 2.0, max(from, until) + width / 2.0)
    }
  }
}
