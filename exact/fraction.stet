// Exact fractions of any size, which are never negative.

import big { Nat }

// It's always in lowest terms, so `==` compares values.
pub type Fraction { pub readonly numerator: Nat, pub readonly denominator: Nat }
  claim @bottom() > 0 and common_divisor(@top(), @bottom()) == 1

pub Fraction is Equal

pub spec fn Fraction.top(self) -> Int { @numerator.value() }
pub spec fn Fraction.bottom(self) -> Int { @denominator.value() }

// Says that the fraction's value is exactly top / bottom.
pub spec fn Fraction.is_ratio(self, top: Int, bottom: Int) -> Bool {
  @top() * bottom == top * @bottom()
}

pub fn Fraction.new(numerator: u64, denominator: u64 = 1) -> Fraction {
  require denominator > 0
  claim result.is_ratio(numerator, denominator)

  reduced(Nat.from_u64(numerator), Nat.from_u64(denominator))
}

// Returns none if the denominator is zero.
pub fn Fraction.from_big(numerator: Nat, denominator: Nat) -> Fraction? {
  claim (result is none) == (denominator.value() == 0)
  claim if result is some(found) { found.is_ratio(numerator.value(), denominator.value()) }

  if denominator.is_zero() { none } else { reduced(numerator, denominator) }
}

pub fn Fraction.add(self, other: Fraction) -> Fraction {
  claim result.is_ratio(
    @top() * other.bottom() + other.top() * @bottom(),
    @bottom() * other.bottom(),
  )

  sum = @numerator.mul(other.denominator).add(other.numerator.mul(@denominator))
  reduced(sum, @denominator.mul(other.denominator))
}

pub fn Fraction.mul(self, other: Fraction) -> Fraction {
  claim result.is_ratio(@top() * other.top(), @bottom() * other.bottom())

  reduced(@numerator.mul(other.numerator), @denominator.mul(other.denominator))
}

// Returns -1, 0 or 1 if this fraction is less than, equal to or greater than the other.
pub fn Fraction.compare(self, other: Fraction) -> Int {
  claim result == (@top() * other.bottom() - other.top() * @bottom()).sign()

  @numerator.mul(other.denominator).compare(other.numerator.mul(@denominator))
}

pub fn Fraction.is_whole(self) -> Bool { @denominator == Nat.from_u64(1) }

// Returns the nearest float, or none if the fraction is too large for one.
pub fn Fraction.to_float(self) -> F64? {
  @numerator.to_integer().divide_to_float(@denominator.to_integer())
}

// Prints as a whole number, a fraction or a mixed number: 3, 1/2 or 3 1/2.
Fraction is Shown {
  fn text(self) -> Text {
    split = divide(@numerator, @denominator)
    if split.remainder.is_zero() { return "{split.quotient}" }
    rest = "{split.remainder}/{@denominator}"
    if split.quotient.is_zero() { rest } else { "{split.quotient} {rest}" }
  }
}

// Returns the number in decimal, or none if its digits would never end, as for 1/3.
pub fn Fraction.decimal(self) -> Text? {
  // A denominator of n bits has fewer than n twos and fives, so n places are enough if any are.
  places = @denominator.bit_length()
  scaled = divide(@numerator.mul(Nat.from_u64(10).pow(places)), @denominator)
  if not scaled.remainder.is_zero() { return none }

  var digits = scaled.quotient.decimal().pad_start(places + 1, '0')
  digits.insert(digits.size - places, ".")
  while digits.ends_with("0") { _ = digits.pop() }
  digits.trim_suffix(".")
}

fn divide(dividend: Nat, divisor: Nat) -> big.NatDivision {
  proved require divisor.value() > 0

  dividend.div_rem(divisor) else never
}

fn reduced(numerator: Nat, denominator: Nat) -> Fraction {
  proved require denominator.value() > 0
  claim result.is_ratio(numerator.value(), denominator.value())

  divisor = euclid(numerator, denominator)
  proof dividing_reduces(numerator.value(), denominator.value())
  Fraction {
    numerator: divide(numerator, divisor).quotient,
    denominator: divide(denominator, divisor).quotient,
  }
}

// Nat has a gcd of its own, but that one has no claims for a proof to build on.
fn euclid(first: Nat, second: Nat) -> Nat {
  claim result.value() == common_divisor(first.value(), second.value())

  var a = first, b = second
  while not b.is_zero() {
    // Each step keeps the greatest common divisor, which is `a` once `b` is zero.
    invariant common_divisor(a.value(), b.value()) == common_divisor(first.value(), second.value())
    decreases b.value()

    a = replace(edit b, divide(a, b).remainder)
  }

  a
}

spec fn common_divisor(a: Int, b: Int) -> Int {
  decreases max(b, 0)
  claim if a >= 0 and b >= 0 and a + b > 0 { result > 0 }

  if b <= 0 { a } else { common_divisor(b, a % b) }
}

proof fn divisor_divides(a: Int, b: Int) {
  require a >= 0, b >= 0, a + b > 0
  decreases b
  claim a % common_divisor(a, b) == 0 and b % common_divisor(a, b) == 0

  if b > 0 { divisor_divides(b, a % b) }
}

proof fn divisor_scales(a: Int, b: Int, factor: Int) {
  require a >= 0, b >= 0, factor > 0
  decreases b
  claim common_divisor(a * factor, b * factor) == common_divisor(a, b) * factor

  if b > 0 { divisor_scales(b, a % b, factor) }
}

proof fn dividing_reduces(a: Int, b: Int) {
  require a >= 0, b > 0

  spec divisor = common_divisor(a, b)
  claim a / divisor * divisor == a and b / divisor * divisor == b
  claim common_divisor(a / divisor, b / divisor) == 1

  divisor_divides(a, b)
  divisor_scales(a / divisor, b / divisor, divisor)
}

// Two fractions are `==` exactly when they have the same value, however each was worked out.
pub proof fn equal_by_value(a: Fraction, b: Fraction) {
  claim (a == b) == a.is_ratio(b.top(), b.bottom())

  divisor_scales(a.top(), a.bottom(), b.bottom())
  divisor_scales(b.top(), b.bottom(), a.bottom())
  a.numerator.equals_by_value(b.numerator)
  a.denominator.equals_by_value(b.denominator)
}

// x/d + y/d is (x + y)/d.
pub proof fn numerators_add(a: Fraction, b: Fraction, sum: Fraction, x: Int, y: Int, d: Int) {
  require a.is_ratio(x, d), b.is_ratio(y, d)
  require sum.is_ratio(a.top() * b.bottom() + b.top() * a.bottom(), a.bottom() * b.bottom())
  claim sum.is_ratio(x + y, d)
}
