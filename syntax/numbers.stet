// Turns the characters of one number into its exact value.

import big { Nat }
import ../exact/fraction { Fraction }
import ../exact/steps { Precision }
import ../readings { DecimalMark }

// The form says what a number may be combined with: 3 1/2 is a mixed number, and 3.0 0.5 isn't.
pub type Form = whole | decimal | fraction | mixed

// What a number says about the writer's decimal mark.
pub type Marking =
  | unmarked
  | clear(DecimalMark)    // 2,5 and 1.200,5 can only have a decimal comma.
  | unclear(DecimalMark)  // 1,200 is taken to have one until `with_mark` settles it.
  | assumed(DecimalMark)  // It was unclear, and the text didn't settle it.

pub data Number {
  value: Fraction,
  form: Form,
  // The digits of its whole part, with any leading zeros.
  digits: Size,
  precision: Precision = :places(0),
  marking: Marking = :unmarked,
  // It's a fraction whose top number, as written, is 10 or more.
  is_long_fraction: Bool = false,
}

pub fn Number.with_mark(self, mark: DecimalMark, is_assumed: Bool) -> Number {
  :unclear(written) = @marking else return self
  marking: Marking = if is_assumed { :assumed(mark) } else { :clear(mark) }
  if mark == written { return Number { ..self, marking } }
  value = @value.mul(Fraction(1000))
  Number { value, form: :whole, digits: value.numerator.decimal().size, marking }
}

// Reads a number such as 3, 2.5, 1,200 or 1/2, or returns none if it's malformed.
pub fn read_number(written: Str) -> Number? {
  claim result?.marking is not some(:assumed(_))

  if written.bytes.all(byte => byte.is_digit()) {
    return Number { value: try ratio(written, "1"), form: :whole, digits: written.size }
  }

  if written.cut('/') is (numerator, some(denominator)) {
    value = try ratio(numerator, denominator)
    is_long_fraction = numerator.size - numerator.bytes.skip(0, "0") >= 2
    precision = Precision.over(try Nat.parse_decimal(denominator, denominator.size))
    return Number { value, form: :fraction, digits: 0, precision, is_long_fraction }
  }

  match (read_with_mark(written, :point), read_with_mark(written, :comma)) {
    (some(a), some(_)) if a.form == :decimal => Number { ..a, marking: :unclear(:point) }
    (some(_), some(b)) => Number { ..b, marking: :unclear(:comma) }
    (a, b) => a else b
  }
}

// Returns none if the number can't be written that way by someone who uses this decimal mark.
fn read_with_mark(written: Str, mark: DecimalMark) -> Number? {
  (grouped, after_mark) = if mark == :point { written.cut('.') } else { written.cut(',') }
  groups = if mark == :point { grouped.split(',').list() } else { grouped.split('.').list() }
  if groups.size > 1 and not are_thousands(groups) { return none }
  (whole, places) = (groups.join(""), after_mark else "")
  Number {
    value: try ratio(whole + places, "1" + "0".repeat(places.size)),
    form: if after_mark is none { :whole } else { :decimal },
    digits: whole.size,
    precision: :places(places.size),
    marking: :clear(mark),
  }
}

fn are_thousands(groups: [Str]) -> Bool {
  require groups.size > 1

  // 100,200,300 is more likely three sides than one number, unlike 1,000,000.
  may_be_list = groups.size > 2 and not groups.any(group => group.starts_with("0"))
  1 <= groups[0].size <= 3
    and not groups[0].starts_with("0")
    and groups[1..].all(group => group.size == 3)
    and not may_be_list
}

fn ratio(numerator: Str, denominator: Str) -> Fraction? {
  Fraction.from_big(
    try Nat.parse_decimal(numerator, numerator.size),
    try Nat.parse_decimal(denominator, denominator.size),
  )
}
