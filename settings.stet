// What the caller supplies for whatever a text leaves out.

pub data Settings {
  // The time to reduce a fraction grows with the square of its digits, so each number is limited.
  max_digits: Size = 100,
}
