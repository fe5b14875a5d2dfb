// The star and its companion as they're seen: in white light, and with the mask turned.

// White light is an even mix from 445 to 655 nm, and a picture has one of these colors for each
// 30 nm of it. On the sky, λ/D means that of green.
pub table Color | nanometers: F64 {
  violet        | 460.0
  blue          | 490.0
  teal          | 520.0
  green         | 550.0
  yellow        | 580.0
  orange        | 610.0
  red           | 640.0
}

// A bluer image is smaller than a green one by this factor.
pub fn Color.shrink(self) -> F64 { Color.green.nanometers / @nanometers }

// A smaller image is brighter, since it holds the same light.
pub fn Color.gain(self) -> F64 { @shrink() * @shrink() }

// The telescope's diameter, in millimeters.
pub type Diameter = Int where 50 <= it <= 600

// How many arcseconds there are in λ/D.
pub fn resolution(diameter: Diameter) -> F64 {
  (Color.green.nanometers * 1e-6 / F64(diameter)).to_degrees() * 3600.0
}

// How far the mask is turned counterclockwise, in degrees.
pub type Rotation = Int where 0 <= it < 360

// Further out than this many λ/D, the cells are too coarse to stand for a real opening.
pub const farthest = 40.0

pub type Arcseconds = F64 where 0.1 <= it <= 99.0
pub type Bearing = Int where 0 <= it < 360
pub type Magnitudes = F64 where 1.0 <= it <= 16.0

// `bearing` is the position angle, from north through east. It's `faintness` dimmer than the star.
pub data Companion { separation: Arcseconds, bearing: Bearing, faintness: Magnitudes }

// The companion's light, as a share of the star's. Five magnitudes are a factor of 100.
pub fn Companion.contrast(self) -> F64 { 10.0.pow(-0.4 * @faintness) }

// Where the companion is, in λ/D, or none if that's too far out to work out.
pub fn Companion.place(self, diameter: Diameter) -> Place? {
  distance = Distance.of(@separation / resolution(diameter)) else return none
  Place { distance, bearing: @bearing }
}

pub type Distance = F64 where 0.0 <= it <= farthest
pub data Place { distance: Distance, bearing: Bearing }

pub const on_star = Place { distance: 0.0, bearing: 0 }
