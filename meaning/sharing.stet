// Decides which written unit each side would borrow if it had none of its own.

import ../exact/length { Unit }
import ../syntax/phrases { Phrase, WrittenSide }

// In `30 cm x 40 x 5 mm`, the 40 may go with either neighbor. A writer is taken to have one habit,
// so a reading makes the same choice for every side.
pub type Sharing = next | previous

// Returns a unit for each side, or none for all of them if the text has no unit.
pub fn shared_units(phrase: Phrase, sharing: Sharing) -> List<Unit?> {
  claim result.size == phrase.sides.size
  claim every shared in result {
    if shared is some(unit) { phrase.has_unit(unit) } else { phrase.has_no_unit() }
  }

  written = phrase.sides.map(side => lent_unit(side))
  match sharing {
    :previous => fill_forward(written)
    :next => fill_forward(written.reversed()).reversed()
  }
}

fn lent_unit(side: WrittenSide) -> Unit? {
  if side.measure is :stated(stated) { stated.unit } else { none }
}

// Fills each gap with the nearest unit before it. Gaps at the start get the first unit.
fn fill_forward(written: [Unit?]) -> List<Unit?> {
  claim result.size == written.size
  claim every shared in result {
    if shared is none { written.all(unit => unit is none) } else { written.has(shared) }
  }

  var filled = List<Unit?>(), latest = written.filter_map(unit => unit).first()
  for unit in written {
    if unit is not none { latest = unit }
    filled.push(latest)
  }

  filled
}
