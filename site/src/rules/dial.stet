// The dial of degrees in the card's border. It's drawn in millimeters, from the card's middle.
//
// It's read from the sky's side of the card, where east is a quarter turn clockwise from north. The
// numbers rise counterclockwise, so bringing one to the north carries the arrow that far to the
// east.
import ./point { Point, Turn }
import ./sky { Diameter }

// How far outside the rim each part is. The largest telescope's cells stick out 3.1 mm past it.
const baseline = 3.6
const long_tick_start = 7.0
const short_tick_start = 8.2
const tick_end = 9.6

const tick_width = 0.25

pub const number_size = 4
pub const number_font = "Arial, Helvetica, sans-serif"

// `ticks` and `arrow` are paths to fill, so the cuts are still the only lines that a cutting
// machine is given. Each number stands at `number_y`, and is then turned counterclockwise by that
// many degrees.
pub data Dial { ticks: Text, arrow: Text, numbers: List<Int>, number_y: F64 }

pub fn Dial.of(diameter: Diameter) -> Dial {
  // The arrow stands for 0, so that has no number.
  claim every number: Int {
    result.numbers.has(number)
      == (0 < number < 360 and number % (if diameter < 100 { 30 } else { 10 }) == 0)
  }

  rim = F64(diameter) / 2.0
  step = if diameter < 100 { 30 } else { 10 }
  var ticks = "", numbers = List<Int>()
  for degrees in 0..360 {
    ticks.add(tick(rim, degrees))
    if degrees > 0 and degrees % step == 0 { numbers.push(degrees) }
  }

  Dial { ticks, arrow: arrow(rim), numbers, number_y: -(rim + baseline).round_to(3) }
}

fn tick(rim: F64, degrees: Int) -> Text {
  start = if degrees % 5 == 0 { long_tick_start } else { short_tick_start }
  (x, inner, outer) = (tick_width / 2.0, -rim - start, -rim - tick_end)
  upright = [(-x, inner), (-x, outer), (x, outer), (x, inner)]
  turn = Turn.by(degrees)
  outline(upright.map(it => Point { x: it.0, y: it.1 }.turned(turn)))
}

// It's in the numbers' row, and its tip meets the tick for 0.
fn arrow(rim: F64) -> Text {
  (tip, base) = (-rim - long_tick_start, -rim - baseline)
  outline([Point { y: tip }, Point { x: 2.5, y: base }, Point { x: -2.5, y: base }])
}

fn outline(corners: [Point]) -> Text {
  "M{corners.map(it => "{it.x.to_fixed(3)} {it.y.to_fixed(3)}").join("L")}z"
}
