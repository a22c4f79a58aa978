// Decides which written unit each side would borrow if it had none of its own.

import ../exact/length { Unit }
import ../syntax/phrases { Phrase, WrittenSide }

// In `30 cm x 40 x 5 mm`, the 40 may go with either neighbor, and in `30 x 6 ft 8 in`, the 30 may
// be in either of its neighbor's units. A reading makes the same choice for every side.
pub table Sharing      | from_next: Bool | takes_largest: Bool {
  largest_of_next      | true            | true
  smallest_of_next     | true            | false
  largest_of_previous  | false           | true
  smallest_of_previous | false           | false
}

// Returns a unit for each side, or none for all of them if the text has no unit.
pub fn shared_units(phrase: Phrase, sharing: Sharing) -> List<Unit?> {
  claim result.size == phrase.sides.size
  claim every shared in result {
    if shared is some(unit) { phrase.has_unit(unit) } else { phrase.has_no_unit() }
  }

  if phrase.caption_unit is not none { return List.filled(phrase.sides.size, phrase.caption_unit) }
  written = phrase.sides.map(side => lent_unit(side, sharing))
  if sharing.from_next {
    fill_forward(written.reversed()).reversed()
  } else {
    fill_forward(written)
  }
}

fn lent_unit(side: WrittenSide, sharing: Sharing) -> Unit? {
  :stated(stated) = side.measure else return none
  if sharing.takes_largest { stated.largest } else { stated.smallest }
}

// Fills each gap with the nearest unit before it. Gaps at the start get the first unit.
fn fill_forward(written: [Unit?]) -> List<Unit?> {
  claim result.size == written.size
  claim every shared in result {
    if shared is none { written.all(unit => unit is none) } else { written.has(shared) }
  }

  var filled = List<Unit?>(), latest = written.filter_map(unit => unit).first()
  for unit in written {
    if unit is not none { latest = unit }
    filled.push(latest)
  }

  filled
}
