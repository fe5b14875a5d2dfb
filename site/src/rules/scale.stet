// The brightness scale, which turns light into a pixel's level. It's logarithmic, and it's fixed to
// the bare telescope's peak, so nothing about a mask can change it.
import ./brightness { Brightness, from_share }

// How many factors of ten there are between white and black.
pub type Depth = Int where 3 <= it <= 8

const top_level = 255

// `steps` has the least light that earns each level above black.
pub type Scale { steps: List<Int> }
  claim @steps.size == top_level
  claim every later in 0..top_level {
    every earlier in 0..later { @steps[earlier] <= @steps[later] }
  }

pub fn Scale.new(depth: Depth) -> Scale {
  steps = List.filled_by(top_level, step => {
    decades = F64(depth) * (F64(step + 1) / F64(top_level) - 1.0)
    from_share(10.0.pow(decades))
  })

  Scale { steps: steps.sorted() }
}

pub fn Scale.level(self, light: Brightness) -> u8 {
  claim every step in 0..top_level { (step < result) == (@steps[step] <= light) }

  u8(@steps.partition_point(step => step <= light))
}

pub proof fn more_light_is_never_darker(scale: Scale, less: Brightness, more: Brightness) {
  claim if less <= more { scale.level(less) <= scale.level(more) }
}

test "white is the bare telescope's peak, and each factor of ten takes an equal share" {
  scale = Scale(5)
  expect [2.0, 1.0, 0.101, 0.0101, 0.000101, 0.00001, 0.0].map(it => scale.level(from_share(it)))
    == [255, 255, 204, 153, 51, 0, 0]
}
