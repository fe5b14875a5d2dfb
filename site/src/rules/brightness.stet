// Brightness, in whole trillionths of the bare telescope's peak. Whole numbers let rotations tie
// that only a float's last digits would part, as a quarter turn of Four struts does. Symmetry
// doesn't promise a tie, though: the mirror twins of Three struts differ by some trillionths.

pub const peak = 1_000_000_000_000

pub type Brightness = Int where 0 <= it <= 10 * peak

pub fn from_share(share: F64) -> Brightness {
  (share * F64(peak)).round().to_int_clamped(0, 10 * peak)
}

pub fn to_share(brightness: Int) -> F64 { F64(brightness) / F64(peak) }
