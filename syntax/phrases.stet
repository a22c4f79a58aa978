// What a text says, before anything that it leaves out is filled in.

import ../exact/fraction { Fraction }
import ../exact/length { Length, Unit }

pub data Phrase { sides: List<WrittenSide> }

pub data WrittenSide { measure: Measure, offset: Size }

pub type Measure = stated(Stated) | bare(Fraction)

// A length whose unit is written on its own side.
pub data Stated { length: Length, unit: Unit }

pub spec fn Phrase.has_unit(self, unit: Unit) -> Bool {
  any side in @sides { side.measure is :stated(stated) and stated.unit == unit }
}

pub spec fn Phrase.has_no_unit(self) -> Bool {
  every side in @sides { side.measure is not :stated(_) }
}
