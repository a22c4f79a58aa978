// How finely a length is written.

import big { Nat }

// The decimal places of a number, or the bottom number of its fraction as it's written.
pub type Precision = places(Size) | over(Nat)

// Returns how many steps make one unit. A fraction's step is never more than an eighth, since
// someone who writes 1/2 would have written 3/8 if that were nearer.
pub fn Precision.steps_per_unit(self) -> Nat {
  eight = Nat.from_u64(8)
  match self {
    :places(count) => Nat.from_u64(10).pow(count)
    :over(bottom) => if bottom.compare(eight) > 0 { bottom } else { eight }
  }
}
