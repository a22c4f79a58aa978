// Turns the characters of one number into its exact value.

import big { Nat }
import ../errors { Error }
import ../exact/fraction { Fraction }

// The form says what a number may be combined with: 3 1/2 is a mixed number, and 3.0 0.5 isn't.
pub type Form = whole | decimal | fraction | mixed

pub data Number { value: Fraction, form: Form, digits: Size }

// Reads a number such as 3, 2.5 or 1/2. `offset` is where it is in the whole text.
pub fn read_number(written: Str, offset: Size, max_digits: Size) -> Number {
  digits = written.bytes.count(byte => byte.is_digit())
  if digits > max_digits { fail Error { problem: :too_many_digits(max_digits), offset } }
  (value, form) = evaluate(written) else fail Error { problem: :malformed_number, offset }
  Number { value, form, digits }
}

fn evaluate(written: Str) -> (Fraction, Form)? {
  if written.cut('/') is (numerator, some(denominator)) {
    return (try ratio(numerator, denominator), :fraction)
  }

  if written.cut('.') is (whole, some(places)) {
    return (try ratio(whole + places, "1" + "0".repeat(places.size)), :decimal)
  }

  (try ratio(written, "1"), :whole)
}

fn ratio(numerator: Str, denominator: Str) -> Fraction? {
  Fraction.from_big(
    try Nat.parse_decimal(numerator, numerator.size),
    try Nat.parse_decimal(denominator, denominator.size),
  )
}
