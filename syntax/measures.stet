// Reads the length of one side, such as 30, 2.5 cm or 5 ft 3 1/2 in.

import ../errors { Error }
import ../exact/fraction { Fraction }
import ../exact/length { Length, Unit }
import ../exact/steps { Precision }
import ./accounts { axis_of, spans, unit_of }
import ./lines
import ./numbers { Form, Number }
import ./phrases { Dashed, FeetInches, Measure, Stated, Style }
import ./reader { Reader }
import ./tokens { Token }

// Returns the measure, and the precision of its last number.
pub fn read_measure(edit reader: Reader, style: Style) -> (Measure, Precision) {
  claim identical(reader.tokens, old reader.tokens)
  claim if succeeds { old reader.at < reader.at <= reader.tokens.size }

  // It passes over no label, and over no unit that it doesn't use.
  claim if succeeds {
    every at in old reader.at..reader.at {
      axis_of(reader.tokens[at]) is none
        and if unit_of(reader.tokens[at]) is some(unit) { spans(result.0, unit) } else { true }
    }
  }

  claim if succeeds and result.0 is :stated(stated) {
    spans(result.0, stated.largest)
      and any at in old reader.at..reader.at { unit_of(reader.tokens[at]) is not none }
  }

  offset = reader.offset()
  dashed = feet_dash_number(reader)
  if dashed is some((feet, next)) and next.form != :fraction {
    reader.skip()
    lines.skip_joint_in_line(edit reader)
    Number { value: inches, precision, .. } = read_amount(edit reader)
    if not is_remainder(inches, :inch, :foot) { fail Error { problem: :may_be_range, offset } }
    stated = Stated(feet, :foot).plus(inches, :inch)
    hyphenated =
      Measure.feet_inches(FeetInches { length: stated.length, rises: feet.compare(inches) < 0 })
    unit = read_unit(edit reader) else return (hyphenated, precision)
    return (with_unit(hyphenated, unit, offset), precision)
  }

  first = read_amount(edit reader)
  unit = read_unit(edit reader) else {
    (feet, inches) = dashed else return (:bare(first.value), first.precision)
    as_feet = Stated(feet, :foot).plus(inches.value, :inch)
    return (
      :dashed(Dashed { mixed: first.value, feet_and_inches: as_feet.length }),
      first.precision,
    )
  }

  var stated = Stated(first.value, unit), last = first
  spec first_unit = reader.at - 1
  while read_part(edit reader, last.value, stated.smallest, style) is some((amount, smaller)) {
    invariant identical(reader.tokens, old reader.tokens)
    invariant first_unit < reader.at <= reader.tokens.size
    invariant every at in old reader.at..reader.at {
      axis_of(reader.tokens[at]) is none
        and if unit_of(reader.tokens[at]) is some(used) {
          spans(:stated(stated), used)
        } else {
          true
        }
    }

    stated = stated.plus(amount.value, smaller)
    last = amount
  }

  refuse_exponent(reader)
  if last.form == :whole and read_tail(edit reader, stated.smallest, style) is some((rest, of)) {
    stated = stated.plus(rest.value, of)
    last = rest
  }

  (:stated(stated), last.precision)
}

// Returns the numbers on each side of the hyphen, if something like 6-2 or 1-1/2 comes next.
fn feet_dash_number(reader: Reader) -> (Fraction, Number)? {
  feet = try number_ahead(reader, 0, :whole)
  if reader.peek(1) == :hyphen and reader.peek(2) is some(:number(next)) {
    (feet.value, next)
  } else {
    none
  }
}

// Gives a measure a unit that's written on its side, as in `Width (cm): 30`, unless it has one.
pub fn with_unit(take measure: Measure, unit: Unit, offset: Size) -> Measure {
  match take measure {
    :stated(stated) => :stated(stated)
    :bare(amount) => :stated(Stated(amount, unit))
    :dashed(dashed) => :stated(Stated(dashed.mixed, unit))
    :feet_inches(hyphenated) => {
      if not hyphenated.fits(unit) { fail Error { problem: :may_be_range, offset } }
      :stated(Stated { length: hyphenated.length, largest: :foot, smallest: :inch })
    }
  }
}

// Reads a number, or a mixed number such as 3 1/2, 3-1/2 or 3 and 1/2.
fn read_amount(edit reader: Reader) -> Number {
  claim identical(reader.tokens, old reader.tokens)
  claim if succeeds { old reader.at < reader.at <= reader.tokens.size }
  claim if succeeds { passes_only(reader, old reader.at, none) }

  :number(first) = reader.peek() else fail reader.error(:expected_number)

  // 11/2 may be 1 1/2 with its space missing, and 200/140 may be two sides.
  if first.is_long_fraction and first.value.compare(Fraction(1)) > 0 {
    fail reader.error(:doubtful_fraction)
  }

  reader.skip()
  if first.form != :whole { return first }
  gap = if reader.peek() is some(:hyphen | :conjunction) { 1 } else { 0 }
  fraction = number_ahead(reader, gap, :fraction) else return first
  lines.skip_joint_in_line(edit reader)

  // 5 11/2 is more likely 5 1 1/2 with a space missing than a way to write 10 1/2.
  if fraction.value.compare(Fraction(1)) > 0 { fail reader.error(:improper_fraction) }
  reader.skip()
  Number {
    ..first,
    value: first.value.add(fraction.value),
    form: :mixed,
    precision: fraction.precision,
  }
}

// Returns the offset of each long fraction in a measure's tokens that isn't part of a mixed number.
pub fn long_fractions(tokens: [Token]) -> List<Size> {
  var offsets = List<Size>(), follows_number = false
  for token in tokens {
    if token.kind is :number(number) {
      if number.is_long_fraction and not follows_number { offsets.push(token.start) }
      follows_number = true
    } else if token.kind is :unit(_) {
      follows_number = false
    }
  }

  offsets
}

fn number_ahead(reader: Reader, ahead: Size, form: Form) -> Number? {
  :number(number) = try reader.peek(ahead) else return none
  if number.form == form { number } else { none }
}

// A hyphen may come first, as in 30-inch.
pub fn read_unit(edit reader: Reader) -> Unit? {
  gap = if reader.peek() == :hyphen { 1 } else { 0 }
  :unit(unit) = try reader.peek(gap) else return none
  reader.skip(gap + 1)
  unit
}

// Only feet are joined to the rest by a hyphen, as in 5'-3". Elsewhere it's likely to be a range.
fn skip_joint(edit reader: Reader, larger: Unit) {
  _ = reader.eat(:conjunction) or (larger == :foot and reader.eat(:hyphen))
}

// Reads a further amount that has a smaller unit, such as the 3 in of 5 ft 3 in.
pub fn read_part(
  edit reader: Reader,
  before: Fraction,
  larger: Unit,
  style: Style,
) -> (Number, Unit)? {
  claim identical(reader.tokens, old reader.tokens)
  claim if succeeds {
    if result is some((_, unit)) {
      old reader.at < reader.at
        and is_within(unit, larger)
        and passes_only(reader, old reader.at, unit)
    } else {
      reader.at == old reader.at
    }
  }

  var ahead = reader
  may_be_next_side = ahead.peek() is some(:comma | :conjunction)
  if may_be_next_side and style.commas_split { return none }
  _ = ahead.eat(:comma)
  skip_joint(edit ahead, larger)
  if not ahead.is_at_number() { return none }

  offset = ahead.offset()
  amount = read_amount(edit ahead)
  unit = try read_unit(edit ahead)

  // A fraction leaves no remainder, so the 50 cm of `0.5 m 50 cm` isn't more of the same length.
  if not (before.is_whole() and is_remainder(amount.value, unit, larger)) {
    if may_be_next_side { return none }
    fail Error { problem: :not_a_remainder, offset }
  }

  reader = ahead
  (amount, unit)
}

// Returns the number and its unit, if those are what comes just before this index.
pub fn part_before(tokens: [Token], at: Size) -> (Number, Unit)? {
  :unit(unit) = try tokens.get(at - 1)?.kind else return none
  gap = if tokens.get(at - 2)?.kind == :hyphen { 1 } else { 0 }
  :number(number) = try tokens.get(at - 2 - gap)?.kind else return none
  (number, unit)
}

// The 2 of `120 ft2` is an exponent, but nothing tells `12m2` from a length such as `6ft2`. The
// reader has just passed a side's last unit.
fn refuse_exponent(reader: Reader) {
  some([before, unit, digit]) = reader.tokens.slice(reader.at - 2, reader.at + 1) else return
  is_word_apart = unit.text.bytes.all(byte => byte.is_letter()) and not unit.touches(before)
  if not (is_word_apart and digit.touches(unit) and digit.text is "2" | "3") { return }

  // It isn't alone in `6 ft2 1/2`.
  var ahead = reader
  if read_amount(edit ahead).form == :whole {
    fail Error { problem: :may_be_area, offset: unit.start }
  }
}

// Reads a last amount whose unit is left out, as in 5'3, 1m20 or 3" 1/2.
pub fn read_tail(edit reader: Reader, larger: Unit, style: Style) -> (Number, Unit)? {
  claim identical(reader.tokens, old reader.tokens)
  claim if succeeds {
    if result is some((_, unit)) {
      is_within(unit, larger) and passes_only(reader, old reader.at, none)
    } else {
      reader.at == old reader.at
    }
  }

  var ahead = reader
  is_after_and = ahead.peek() == :conjunction
  is_after_comma = style.comma_joins_tail and ahead.eat(:comma)
  skip_joint(edit ahead, larger)
  if not ahead.is_at_number() { return none }

  offset = ahead.offset()
  amount = read_amount(edit ahead)
  may_be_next_side = is_after_comma
    or (is_after_and and amount.form != :fraction)
    or lines.is_and_across_lines(reader)
  if ahead.peek() is some(:unit(_)) or (may_be_next_side and style.commas_split) { return none }
  tail = interpret_tail(amount, larger, is_after_and, style) else {
    if may_be_next_side { return none }
    fail Error { problem: :not_a_remainder, offset }
  }

  reader = ahead
  tail
}

fn interpret_tail(
  amount: Number,
  larger: Unit,
  is_after_and: Bool,
  style: Style,
) -> (Number, Unit)? {
  value = amount.value
  if amount.form == :fraction and (larger != :foot or is_after_and or style.tail_keeps_unit) {
    return if value.compare(Fraction(1)) < 0 { (amount, larger) } else { none }
  }

  if larger == :meter and amount.form == :whole and amount.digits == 1 and style.tail_keeps_unit {
    return (Number { ..amount, value: value.mul(Fraction(1, 10)), precision: :places(1) }, larger)
  }

  // The 050 of 1m050 is too wide to be centimeters, though its value would fit.
  (unit, max_digits) = try next_smaller(larger)
  if amount.digits <= max_digits and is_remainder(value, unit, larger) {
    (amount, unit)
  } else {
    none
  }
}

// Returns the unit of a last part that has none, and how many digits it may have.
table next_smaller(unit: Unit) -> (Unit, Size)? {
  :yard       => (:foot, 1)
  :foot       => (:inch, 2)
  :meter      => (:centimeter, 2)
  :centimeter => (:millimeter, 1)
  :inch or :millimeter or :decimeter or :kilometer => none
}

// In `6 ft 72 in` or `12 in 30 cm`, the second amount restates the first or is another side, and
// adding the two would give a length that nobody meant.
fn is_remainder(amount: Fraction, unit: Unit, larger: Unit) -> Bool {
  unit.is_metric == larger.is_metric
    and unit.micrometers < larger.micrometers
    and Length(amount, unit).compare(Length(Fraction(1), larger)) < 0
}

spec fn is_within(unit: Unit, larger: Unit) -> Bool {
  unit.is_metric == larger.is_metric and unit.micrometers <= larger.micrometers
}

// Says that since `from`, the reader has passed no label, and no unit but this one.
spec fn passes_only(reader: Reader, from: Size, unit: Unit?) -> Bool {
  from <= reader.at <= reader.tokens.size and every at in from..reader.at {
    axis_of(reader.tokens[at]) is none
      and (unit_of(reader.tokens[at]) is none or unit_of(reader.tokens[at]) == unit)
  }
}
