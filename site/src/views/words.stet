// How the page words its figures.
import ../rules/mask { side }

pub const arcsecond_mark = "\u{2033}"

// The real size of some cells.
pub fn millimeters(cells: Int, diameter: Int) -> Text {
  "{(F64(cells * diameter) / F64(side)).to_fixed(1)} mm"
}

expect millimeters(128, 250) == "250.0 mm" and millimeters(2, 200) == "3.1 mm"

const superscripts = ["⁰", "¹", "²", "³", "⁴", "⁵", "⁶", "⁷", "⁸", "⁹"]

pub fn power_of_ten(exponent: Int) -> Text {
  digits = "{exponent.abs()}".bytes.map(digit => superscripts[digit - '0']).join("")
  if exponent < 0 { "10⁻{digits}" } else { "10{digits}" }
}

expect power_of_ten(-12) == "10⁻¹²" and power_of_ten(0) == "10⁰"
