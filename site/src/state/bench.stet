// What's on the bench: the mask that's being designed.
import ../rules/mask { Mask }
import ../rules/patterns { Pattern }
import ../rules/setup { Setup }

pub var mask = Pattern.hexagon.mask()

pub live digits = @mask.digits()

pub fn set_mask(next: Mask) { @mask = next }

pub var setup = Setup {}

pub fn set_setup(next: Setup) { @setup = next }
