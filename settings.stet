// What the caller supplies for whatever a text leaves out.

import ./exact/length { Unit }
import ./readings { Axis, DecimalMark }

pub data Settings {
  // The unit for a text that has none. Without one, such a text is refused. A size that's stated
  // twice never takes it.
  unit: Unit? = none,
  // The axes for sides that have no label, such as [:width, :height, :depth]. Those that a label
  // took are skipped. If too few are left, the sides' axes stay unknown.
  axes: List<Axis> = [],
  // Whether 6-2 is 6 ft 2 in. If it isn't, it's refused, and 1-1/2 is only a mixed number.
  feet_dash_inches: Bool = true,
  // The decimal mark for a number such as 1,200 or 1.125, if no other number in the text shows it.
  // With none, such a text has two readings. 2,5 and 2.5 are always read. A size that's stated
  // twice only takes it if the statements agree under both marks.
  decimal_mark: DecimalMark? = :point,
  // A longer text is refused. It can take 45 KB of memory for each byte if it has many readings,
  // and the time to reduce a fraction grows with the square of its digits.
  max_bytes: Size = 1_000,
}
