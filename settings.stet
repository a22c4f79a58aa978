// What the caller supplies for whatever a text leaves out.

import ./exact/length { Unit }

pub data Settings {
  // The unit for a text that has none. Without one, such a text is refused.
  unit: Unit? = none,
  // The time to reduce a fraction grows with the square of its digits, so each number is limited.
  max_digits: Size = 100,
}
