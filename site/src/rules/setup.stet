// Everything about an observation but the mask.
import json { Json }
import ./obstruction { Obstruction }
import ./picture { Field }
import ./scale { Depth }
import ./sky { Companion, Diameter, Place, Rotation, farthest, resolution }

pub data Setup {
  diameter: Diameter = 200,
  obstruction: Obstruction = Obstruction {},
  companion: Companion = Companion { separation: 6.0, bearing: 60, faintness: 10.0 },
  rotation: Rotation = 0,
  field: Field = :middle,
  depth: Depth = 6,
} where rotation < obstruction.rotation_count()

pub Setup is Json

// All that decides where the secondary and struts fall on the card.
pub data Telescope { obstruction: Obstruction, diameter: Diameter }

// It's none if there's no secondary and no struts.
pub fn Setup.telescope(self) -> Telescope? {
  if @obstruction.is_absent() { return none }
  Telescope { obstruction: @obstruction, diameter: @diameter }
}

// Where a half turn makes no difference, a rotation past 179° drops by 180°.
pub fn Setup.turned_to(self, rotation: Rotation) -> Setup {
  claim result.rotation
    == if rotation > 179 and @obstruction.struts is 0 | 2 | 4 { rotation - 180 } else { rotation }
  claim identical(result, Setup { ..self, rotation: result.rotation })

  Setup { ..self, rotation: rotation % @obstruction.rotation_count() }
}

pub fn Setup.with_obstruction(self, obstruction: Obstruction) -> Setup {
  Setup { ..self, obstruction, rotation: 0 }.turned_to(@rotation)
}

pub fn Setup.place(self) -> Place? { @companion.place(@diameter) }

// The companion's distance from the star, in λ/D, whether or not that's within reach.
pub fn Setup.distance(self) -> F64 { @companion.separation / resolution(@diameter) }

// The farthest separation that can be worked out, rounded down to a hundredth of an arcsecond.
pub fn Setup.reach(self) -> F64 { (farthest * resolution(@diameter) * 100.0).floor() / 100.0 }

// Widens the field if that's what it takes to show the companion.
pub fn Setup.framed(self) -> Setup {
  field = Field.all.first_where(it => it.radius >= max(@field.radius, @distance())) else :wide
  Setup { ..self, field }
}

// Moves the companion to the nearest place that's in the field and within reach.
pub fn Setup.with_companion_at(self, distance: F64, bearing: Int) -> Setup {
  arcseconds = min(distance, @field.radius - 1.0) * resolution(@diameter)
  separation = min(arcseconds.round_to(2), @reach()).clamp(0.1, 99.0)
  Setup {
    ..self,
    companion: Companion { ..@companion, separation, bearing: bearing.floor_mod(360) },
  }
}

// Moves the companion round the star by `degrees`, and outward by `quarters` of a λ/D.
pub fn Setup.nudged(self, degrees: Int, quarters: Int) -> Setup {
  spec before = @companion.separation
  spec after = result.companion.separation
  claim result.companion.bearing == (@companion.bearing + degrees).floor_mod(360)

  // It never goes in unless it's asked to, or out unless it's asked to.
  claim (quarters < 0 or after >= before) and (quarters > 0 or after <= before)

  var moved =
    @framed().with_companion_at(@distance() + F64(quarters) / 4.0, @companion.bearing + degrees)

  // A typed separation may be finer or farther than any that the companion can be dropped at.
  (from, to) = (@companion.separation, moved.companion.separation)
  is_as_asked = (quarters > 0 and to > from) or (quarters < 0 and to < from)
  if not is_as_asked { moved.companion.separation = from }

  moved
}

test "wherever the companion is dropped, it can be seen and worked out" (
  setup: Setup,
  tenths: u16,
  bearing: i16,
) {
  moved = setup.with_companion_at(F64(tenths) / 10.0, bearing)
  expect moved.place() is some(place) and place.distance < moved.field.radius
}

test "the field widens to hold the companion, and never narrows by itself" {
  expect Setup { field: :close }.framed().field == :middle
  expect Setup { field: :wide }.framed().field == :wide
  expect Setup { diameter: 100, field: :close }.framed().field == :close
}
