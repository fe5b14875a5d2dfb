// Brightness, in whole trillionths of the bare telescope's peak. Whole numbers let places that are
// equal by symmetry tie, where floats would differ in their last digits.

pub const peak = 1_000_000_000_000

pub type Brightness = Int where 0 <= it <= 10 * peak

pub fn from_share(share: F64) -> Brightness {
  (share * F64(peak)).round().to_int_clamped(0, 10 * peak)
}

pub fn to_share(brightness: Int) -> F64 { F64(brightness) / F64(peak) }
