// How the page words its figures.
import ../rules/mask { side }

// The real size of some cells.
pub fn millimeters(cells: Int, diameter: Int) -> Text {
  "{(F64(cells * diameter) / F64(side)).to_fixed(1)} mm"
}

expect millimeters(128, 250) == "250.0 mm" and millimeters(2, 200) == "3.1 mm"
