// How finely a length is written, and whether two lengths may be roundings of the same one.

import big { Nat }
import ./length { Length, Unit }

// The decimal places of a number, or the bottom number of its fraction as it's written.
pub type Precision = places(Size) | over(Nat)

// Returns how many steps make one unit. A fraction's step is never more than an eighth, since
// someone who writes 1/2 would have written 3/8 if that were nearer.
pub fn Precision.steps_per_unit(self) -> Nat {
  claim result.value() == @steps() and result.value() >= 1

  eight = Nat.from_u64(8)
  match self {
    :places(count) => Nat.from_u64(10).pow(count)
    :over(bottom) => if bottom.compare(eight) > 0 { bottom } else { eight }
  }
}

spec fn Precision.steps(self) -> Int {
  claim result >= 1

  match self {
    :places(count) => big.power(10, count)
    :over(bottom) => max(bottom.value(), 8)
  }
}

// A length as someone wrote it. Its precision is in its unit.
pub data Rounded { length: Length, unit: Unit, precision: Precision }

// Says whether the two differ by at most 2% of the larger, or half of their two steps together.
pub fn Rounded.agrees_with(self, other: Rounded) -> Bool {
  claim result == may_be_same(self, other)
  claim if result { are_near(@length, @unit, other.length, other.unit) }

  proof a_step_is_at_most_a_unit(self, other)
  if are_within_two_percent(@length, other.length) { return true }

  (own_steps, other_steps) = (@precision.steps_per_unit(), other.precision.steps_per_unit())
  both = scaled(other_steps, @unit.micrometers).add(scaled(own_steps, other.unit.micrometers))
  differ_by_at_most(@length, other.length, both, scaled(own_steps.mul(other_steps), 2))
}

// The limit is top / bottom micrometers.
fn differ_by_at_most(a: Length, b: Length, top: Nat, bottom: Nat) -> Bool {
  claim result == differ_by(a, b, top.value(), bottom.value())

  (gap, _) = gap_and_larger(a, b)
  limit = top.mul(a.micrometers.denominator).mul(b.micrometers.denominator)
  gap.mul(bottom).compare(limit) <= 0
}

fn are_within_two_percent(a: Length, b: Length) -> Bool {
  claim result == differ_by_two_percent(a, b)

  (gap, larger) = gap_and_larger(a, b)
  scaled(gap, 50).compare(larger) <= 0
}

// Returns the top numbers of the two, over the product of the lengths' bottom numbers. Reducing
// them would be slow, and isn't needed to compare them.
fn gap_and_larger(a: Length, b: Length) -> (Nat, Nat) {
  x = a.micrometers.numerator.mul(b.micrometers.denominator)
  y = b.micrometers.numerator.mul(a.micrometers.denominator)
  if x.checked_sub(y) is some(gap) { (gap, x) } else { (y.checked_sub(x) else never, y) }
}

fn scaled(number: Nat, factor: u64) -> Nat { number.mul(Nat.from_u64(factor)) }

// Says that the two differ by at most top / bottom micrometers.
spec fn differ_by(a: Length, b: Length, top: Int, bottom: Int) -> Bool {
  (x, y) = (a.micrometers, b.micrometers)
  (x.top() * y.bottom() - y.top() * x.bottom()).abs() * bottom <= top * x.bottom() * y.bottom()
}

spec fn differ_by_two_percent(a: Length, b: Length) -> Bool {
  differ_by(a, b, 2 * a.micrometers.top(), 100 * a.micrometers.bottom())
    or differ_by(a, b, 2 * b.micrometers.top(), 100 * b.micrometers.bottom())
}

pub spec fn may_be_same(a: Rounded, b: Rounded) -> Bool {
  opaque

  (m, n) = (a.precision.steps(), b.precision.steps())
  differ_by_two_percent(a.length, b.length)
    or differ_by(a.length, b.length, a.unit.micrometers * n + b.unit.micrometers * m, 2 * m * n)
}

// Says that the two are within 2%, or half of each one's unit, however finely they were written.
pub spec fn are_near(a: Length, a_unit: Unit, b: Length, b_unit: Unit) -> Bool {
  opaque

  differ_by_two_percent(a, b) or differ_by(a, b, a_unit.micrometers + b_unit.micrometers, 2)
}

proof fn a_step_is_at_most_a_unit(a: Rounded, b: Rounded) {
  claim if may_be_same(a, b) { are_near(a.length, a.unit, b.length, b.unit) }

  spec m = a.precision.steps()
  spec n = b.precision.steps()
  spec x = a.length.micrometers
  spec y = b.length.micrometers
  spec gap = (x.top() * y.bottom() - y.top() * x.bottom()).abs()
  fewer_steps(gap, x.bottom() * y.bottom(), a.unit.micrometers, b.unit.micrometers, m, n)
}

proof fn fewer_steps(gap: Int, bottom: Int, u: Int, v: Int, m: Int, n: Int) {
  require bottom > 0, u > 0, v > 0, m >= 1, n >= 1
  claim if gap * (2 * m * n) <= (u * n + v * m) * bottom { gap * 2 <= (u + v) * bottom }
}
