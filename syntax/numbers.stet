// Turns the characters of one number into its exact value.

import big { Nat }
import ../errors { Error }
import ../exact/fraction { Fraction }

// Reads digits that may have a decimal point. `offset` is where they are in the whole text.
pub fn read_decimal(written: Str, offset: Size, max_digits: Size) -> Fraction {
  if written.bytes.count(byte => byte.is_digit()) > max_digits {
    fail Error { problem: :too_many_digits(max_digits), offset }
  }

  (whole, after_point) = written.cut('.')
  places = after_point else ""
  ratio(whole + places, "1" + "0".repeat(places.size))
    else fail Error { problem: :malformed_number, offset }
}

fn ratio(numerator: Str, denominator: Str) -> Fraction? {
  Fraction.from_big(
    try Nat.parse_decimal(numerator, numerator.size),
    try Nat.parse_decimal(denominator, denominator.size),
  )
}
