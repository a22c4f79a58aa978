// How finely a length is written, and whether two lengths may be roundings of the same one.

import big { Nat }
import ./length { Length, Unit }

// The decimal places of a number, or the bottom number of its fraction as it's written.
pub type Precision = places(Size) | over(Nat)

// Returns how many steps make one unit. A fraction's step is never more than an eighth, since
// someone who writes 1/2 would have written 3/8 if that were nearer.
pub fn Precision.steps_per_unit(self) -> Nat {
  eight = Nat.from_u64(8)
  match self {
    :places(count) => Nat.from_u64(10).pow(count)
    :over(bottom) => if bottom.compare(eight) > 0 { bottom } else { eight }
  }
}

// A length as someone wrote it. Its precision is in its unit.
pub data Rounded { length: Length, unit: Unit, precision: Precision }

// Says whether the two differ by at most 2% of the larger, or half of their two steps together.
pub fn Rounded.agrees_with(self, other: Rounded) -> Bool {
  if are_within_two_percent(@length, other.length) { return true }

  (gap, _) = gap_and_larger(@length, other.length)
  (own_steps, other_steps) = (@precision.steps_per_unit(), other.precision.steps_per_unit())
  both = scaled(other_steps, @unit.micrometers).add(scaled(own_steps, other.unit.micrometers))
  bottom = @length.micrometers.denominator.mul(other.length.micrometers.denominator)
  scaled(gap, 2).mul(own_steps.mul(other_steps)).compare(both.mul(bottom)) <= 0
}

pub fn are_within_two_percent(a: Length, b: Length) -> Bool {
  (gap, larger) = gap_and_larger(a, b)
  scaled(gap, 50).compare(larger) <= 0
}

// Returns the top numbers of the two, over the product of the lengths' bottom numbers. Reducing
// them would be slow, and isn't needed to compare them.
fn gap_and_larger(a: Length, b: Length) -> (Nat, Nat) {
  x = a.micrometers.numerator.mul(b.micrometers.denominator)
  y = b.micrometers.numerator.mul(a.micrometers.denominator)
  if x.checked_sub(y) is some(gap) { (gap, x) } else { (y.checked_sub(x) else never, y) }
}

fn scaled(number: Nat, factor: u64) -> Nat { number.mul(Nat.from_u64(factor)) }
