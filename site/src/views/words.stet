// How the page words its figures.
import ../rules/brightness { Brightness }
import ../rules/mask { open_area, side }
import ../rules/search { Verdict }

pub const arcsecond_mark = "\u{2033}"

// The real size of some cells.
pub fn millimeters(cells: Int, diameter: Int) -> Text {
  "{(F64(cells * diameter) / F64(side)).to_fixed(1)} mm"
}

expect millimeters(128, 250) == "250.0 mm" and millimeters(2, 200) == "3.1 mm"

const superscripts = ["⁰", "¹", "²", "³", "⁴", "⁵", "⁶", "⁷", "⁸", "⁹"]

pub fn power_of_ten(exponent: Int) -> Text {
  digits = "{exponent.abs()}".bytes.map(digit => superscripts[digit - '0']).join("")
  if exponent < 0 { "10⁻{digits}" } else { "10{digits}" }
}

expect power_of_ten(-12) == "10⁻¹²" and power_of_ten(0) == "10⁰"

// A share from 0 to 1. It's only shown as 0% or 100% if it's exactly that.
pub fn percent(share: F64) -> Text {
  // Without this rounding, the transform's last digits would decide a tie.
  tenths = (1000.0 * share).round_to(4)
  if 0.0 < tenths <= 0.5 { return "<0.1%" }
  if 999.5 <= tenths < 1000.0 { return ">99.9%" }

  // A tie goes to the even tenth, so that a share and the rest add up to 100%.
  "{(tenths.round_half_even() / 10.0).to_fixed(1)}%"
}

expect [0.0, 0.00002, 0.1864, 0.99998, 1.0].map(percent)
  == ["0.0%", "<0.1%", "18.6%", ">99.9%", "100.0%"]

test "for any mask, the image's light reads as what's let through, and the rest as sacrificed" {
  for quarters in 0..=4 * open_area {
    light = F64(quarters) / F64(4 * open_area)
    shown = percent(light)

    // This is as far off as the image's sum is allowed to be.
    expect [light - 1e-9 * light, light + 1e-9 * light].map(percent) == [shown, shown]
    rest = match shown {
      "<0.1%" => ">99.9%"
      ">99.9%" => "<0.1%"
      else => "{(100.0 - (shown.cut('%').0.to_float() else 0.0)).to_fixed(1)}%"
    }

    expect percent(1.0 - light) == rest
  }
}

// A factor. It's rounded down, so that it never seems to reach a limit that it falls short of.
pub fn times(factor: F64) -> Text {
  if factor < 0.01 { return "<0.01×" }
  if factor >= 10.0 { return "{factor.to_int_clamped().with_commas()}×" }
  places = if factor < 1.0 { 2 } else { 1 }
  step = 10.0.powi(places)
  "{((factor * step).floor() / step).to_fixed(places)}×"
}

expect [0.004, 0.999, 2.96, 3.0, 1234.9].map(times) == ["<0.01×", "0.99×", "2.9×", "3.0×", "1,234×"]

// A brightness, as a share of the bare telescope's peak, to two figures.
pub fn scientific(brightness: Brightness) -> Text {
  if brightness == 0 { return "0" }
  var tenths = F64(brightness) * 10.0, exponent = -12
  while tenths.round() >= 100.0 {
    tenths /= 10.0
    exponent += 1
  }

  "{(tenths.round() / 10.0).to_fixed(1)}×{power_of_ten(exponent)}"
}

expect [3, 32_400_000, 99_600_000].map(it => scientific(it))
  == ["3.0×10⁻¹²", "3.2×10⁻⁵", "1.0×10⁻⁴"]

pub table tone(verdict: Verdict) -> Literal {
  :visible  => "success"
  :marginal => "warning"
  else      => "danger"
}
