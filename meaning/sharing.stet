// Decides which written unit each side would borrow if it had none of its own.

import ../exact/length { Unit }
import ../syntax/phrases { Phrase, WrittenSide }

// In `30 cm x 40 x 5 mm`, the 40 may go with either neighbor, and in `30 x 6 ft 8 in`, the 30 may
// be in either of its neighbor's units. A reading makes the same choice for every side.
pub table Sharing      | from_next: Bool | takes_largest: Bool {
  largest_of_next      | true            | true
  smallest_of_next     | true            | false
  largest_of_previous  | false           | true
  smallest_of_previous | false           | false
}

// Returns a unit for each side, or none for all of them if the text has no unit.
pub fn shared_units(phrase: Phrase, sharing: Sharing) -> List<Unit?> {
  claim result.size == phrase.sides.size
  claim every shared in result {
    if shared is some(unit) { phrase.has_unit(unit) } else { phrase.has_no_unit() }
  }

  claim every index, side in phrase.sides {
    if side.measure is not :stated(_) and result[index] is some(unit) { phrase.offers(index, unit) }
  }

  claim every index, side in phrase.sides {
    every other, lender in phrase.sides {
      if side.measure is not :stated(_)
          and phrase.caption_unit is none
          and phrase.is_lender(index, other)
          and sharing.from_next == (other > index)
          and lender.measure is :stated(stated) {
        result[index] == if sharing.takes_largest { stated.largest } else { stated.smallest }
      }
    }
  }

  if phrase.caption_unit is not none { return List.filled(phrase.sides.size, phrase.caption_unit) }
  written = phrase.sides.map(side => lent_unit(side, sharing))
  if sharing.from_next {
    fill_forward(written.reversed()).reversed()
  } else {
    fill_forward(written)
  }
}

fn lent_unit(side: WrittenSide, sharing: Sharing) -> Unit? {
  :stated(stated) = side.measure else return none
  if sharing.takes_largest { stated.largest } else { stated.smallest }
}

// Fills each gap with the nearest unit before it. Gaps at the start get the first unit.
fn fill_forward(written: [Unit?]) -> List<Unit?> {
  claim result.size == written.size
  claim every at in 0..written.size { is_filled(written, at, result[at]) }

  var filled = List<Unit?>(), latest = written.first_where(unit => unit is not none) else none
  for index, unit in written {
    invariant filled.size == index and every at in 0..index { is_filled(written, at, filled[at]) }
    invariant is_filled(written, index - 1, latest)

    if unit is not none { latest = unit }
    filled.push(latest)
  }

  filled
}

spec fn is_filled(written: [Unit?], at: Int, unit: Unit?) -> Bool {
  if unit is none { return written.all(each => each is none) }
  any from, source in written {
    source == unit
      and if from <= at {
        every between in from + 1..min(at + 1, written.size) { written[between] is none }
      } else {
        every before in 0..from { written[before] is none }
      }
  }
}
