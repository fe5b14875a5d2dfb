// Everything about an observation but the mask.
import ./picture { Field }
import ./scale { Depth }
import ./sky { Companion, Diameter, Place, Rotation }

pub data Setup {
  diameter: Diameter = 200,
  companion: Companion = Companion { separation: 6.0, bearing: 60, faintness: 10.0 },
  rotation: Rotation = 0,
  field: Field = :middle,
  depth: Depth = 6,
}

pub fn Setup.place(self) -> Place? { @companion.place(@diameter) }
