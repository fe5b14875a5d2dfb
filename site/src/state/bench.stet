// What's on the bench: the mask that's being designed.
import ../rules/mask { Mask }
import ../rules/patterns { Pattern }

pub var mask = Pattern.hexagon.mask()

pub fn set_mask(next: Mask) { @mask = next }
