// Decides whose unit stands between one side's label and the next side's number, like the cm of
// `m 2 long cm 80 wide`. The first of these that applies settles it:
// 1. It's the next side's if this one has a unit after its number, as in `2 m long cm 80`.
// 2. It's the next side's if it starts that side's line, as in `2 long\ncm 80`.
// 3. It's this side's if the next has a unit further on, as in `m 2 long m 80 cm`.
// 4. It's the next side's if this one's unit comes before its number, as in `m 2 long cm 80`.
// 5. Otherwise it's this side's, as in `2 long m 80`.

import ../exact/length { Unit }
import ./captions { Caption }
import ./grammar { read_trailing_label }
import ./lines
import ./measures { read_measure, read_unit }
import ./phrases { Measure, Style }
import ./reader { Reader }
import ./tokens { Token, is_number }

pub type UnitPlace = before_number | after_number

// Returns where rule 4 takes a side's unit to be, if the side has none before its number. The
// caption takes the m of `m 2`, but it still comes before the first side's number. Whether a later
// side follows that example is a habit, so both are tried.
pub fn usual_place(caption: Caption, style: Style, is_first_side: Bool) -> UnitPlace {
  if caption.ends_in_unit and (is_first_side or not style.later_units_trail) {
    :before_number
  } else {
    :after_number
  }
}

// Says whether that habit can matter, which takes a unit with a label or a dash before it and a
// number after it.
pub fn may_be_in_doubt(tokens: [Token]) -> Bool {
  for at in 2..tokens.size {
    if tokens[at - 2].kind is :label(_) | :adjective(_) | :hyphen
        and tokens[at - 1].kind is :unit(_)
        and is_number(tokens[at]) {
      return true
    }
  }

  false
}

// The reader has just passed the label after a side's measure. Reads the unit that comes next, if
// there is one and it's that side's.
pub fn read_own_unit(edit reader: Reader, measure: Measure, place: UnitPlace) -> Unit? {
  is_next_sides = measure is :stated(_)
    or lines.opens_with_unit(reader.tokens, reader.at)
    or (place == :before_number and leads_side_with_no_unit(reader))
  if is_next_sides { none } else { read_unit(edit reader) }
}

// Says whether a unit comes next, and then a side that has no other. The usual style does for any
// habit. None changes whether a measure has a unit, and this one gives the side any label that may
// be its own, so that a unit after that label is seen too.
fn leads_side_with_no_unit(reader: Reader) -> Bool {
  var ahead = reader
  if read_unit(edit ahead) is none { return false }
  (measure, _) = read_measure(edit ahead, Style {}) catch _ { return false }
  has_own = measure is :stated(_)
    or (read_trailing_label(edit ahead, Style {}) is not none
      and read_unit(edit ahead) is not none
      and not ahead.is_at_number())
  not has_own
}

// Says whether the token at this index and the next are all that's between one side's label and the
// next side's number, like the two units of `8 L (in) in 6 W`.
pub fn are_two_between_sides(tokens: [Token], index: Size) -> Bool {
  tokens.slice(index - 2, index + 3) is some([number, label, _, _, next_number])
    and is_number(number)
    and label.kind is :label(_) | :adjective(_)
    and is_number(next_number)
}
