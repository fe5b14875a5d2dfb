// The brightness scale, which turns light into a pixel's levels. It's logarithmic, and it's fixed
// to the bare telescope's peak, so nothing about a mask can change it.
import ./brightness { Brightness, from_share }

// Black is this many factors of ten below the bare telescope's peak, and white is one below it.
pub type Depth = Int where 4 <= it <= 8
pub const white_depth = 1

// A pixel's red, green or blue.
pub type Channel = Int where 0 <= it < 3

const top_level = 255

// `steps` has the least light that earns each level above black.
type Ramp { steps: List<Int> }
  claim @steps.size == top_level
  claim every later in 0..top_level {
    every earlier in 0..later { @steps[earlier] <= @steps[later] }
  }

// A `lift` above 1 brightens the faint end.
fn Ramp.new(depth: Depth, lift: F64) -> Ramp {
  steps: List<Int> = List.filled_by(top_level, step => {
    height = (F64(step + 1) / F64(top_level)).pow(lift)
    from_share(10.0.pow(height * F64(depth - white_depth) - F64(depth)))
  })

  Ramp { steps: steps.sorted() }
}

pub type Scale { ramps: [Ramp; 3] }

// Faint light is tinted blue, which is easier to see against black than gray is.
pub fn Scale.new(depth: Depth) -> Scale {
  Scale { ramps: [Ramp(depth, 1.0), Ramp(depth, 1.2), Ramp(depth, 1.6)] }
}

pub fn Scale.level(self, channel: Channel, light: Brightness) -> u8 {
  claim every step in 0..top_level { (step < result) == (@ramps[channel].steps[step] <= light) }

  u8(@ramps[channel].steps.partition_point(step => step <= light))
}

pub proof fn more_light_is_never_darker(
  scale: Scale,
  channel: Channel,
  less: Brightness,
  more: Brightness,
) {
  claim if less <= more { scale.level(channel, less) <= scale.level(channel, more) }
}

test "each factor of ten takes an equal share of red, between black and white" {
  shares = [2.0, 0.1, 0.0101, 0.00101, 0.0000101, 0.000001, 0.0]
  expect shares.map(it => Scale(6).level(0, from_share(it))) == [255, 255, 204, 153, 51, 0, 0]
  expect Scale(6).level(2, from_share(0.1)) == 255 and Scale(6).level(2, 0) == 0
}
