// The telescope's own secondary mirror and struts, which stay put while the card turns.
import ./mask { side }
import ./sky { Bearing, Diameter }

// The secondary's diameter, as a percentage of the telescope's.
pub type Secondary = Int where 0 <= it <= 50
pub type StrutCount = Int where 0 <= it <= 4

// This is in millimeters.
pub type Thickness = F64 where 0.2 <= it <= 5.0

// The struts are evenly spaced, and one of them goes from the middle toward `direction` on the sky.
pub data Obstruction {
  secondary: Secondary = 0,
  struts: StrutCount = 0,
  thickness: Thickness = 1.0,
  direction: Bearing = 0,
}

pub fn Obstruction.is_absent(self) -> Bool { @secondary == 0 and @struts == 0 }

// How many whole degrees of rotation differ. A half turn of the whole opening gives the same image
// again, and so does one of the card alone unless it's over an odd number of struts.
pub fn Obstruction.rotation_count(self) -> Int {
  claim result == if @struts is 1 | 3 { 360 } else { 180 }

  if @struts % 2 == 0 { 180 } else { 360 }
}

// In cells.
pub fn Obstruction.secondary_radius(self) -> F64 { F64(@secondary * side) / 200.0 }

// In cells.
pub fn Obstruction.strut_width(self, diameter: Diameter) -> F64 {
  @thickness * F64(side) / F64(diameter)
}

pub fn Obstruction.strut_directions(self) -> List<Int> {
  List.filled_by(@struts, strut => (@direction + strut * 360 / @struts) % 360)
}

expect Obstruction { struts: 3, direction: 200 }.strut_directions() == [200, 320, 80]
expect Obstruction { secondary: 25 }.secondary_radius() == 16.0
expect Obstruction { thickness: 5.0 }.strut_width(200) == 3.2
