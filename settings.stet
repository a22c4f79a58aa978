// What the caller supplies for whatever a text leaves out.

import ./exact/length { Unit }

pub data Settings {
  // The unit for a text that has none. Without one, such a text is refused.
  unit: Unit? = none,
  // Whether 6-2 is 6 ft 2 in. If it isn't, it's refused, and 1-1/2 is only a mixed number.
  feet_dash_inches: Bool = true,
  // The time to reduce a fraction grows with the square of its digits, so each number is limited.
  max_digits: Size = 100,
}
