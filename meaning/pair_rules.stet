// What a reading owes to the two statements that it was made from. These are only used in claims.

import ../exact/fraction { Fraction }
import ../exact/steps { Rounded, are_near, may_be_same }
import ../readings { Assumption, Axis, DecimalMark, Reading, Side }
import ../settings { Settings }
import ../syntax/phrases { Phrase }
import ./axes { has_no_repeat }
import ./pairing { Half, StatementReadings }

// Says that each side has the amount that the phrase states, in a unit that the phrase has.
pub spec fn is_read_from(statement: [Half], phrase: Phrase) -> Bool {
  statement.size == phrase.sides.size and every index, half in statement {
    half.written == phrase.sides[index] and is_as_written(half, phrase)
  }
}

spec fn is_as_written(half: Half, phrase: Phrase) -> Bool {
  side = half.side
  is_hyphenated = side.assumptions.has(:feet_dash_inches)
  match half.written.measure {
    :stated(stated) =>
      not is_hyphenated and side.length == stated.length and side.unit == stated.smallest
    :bare(amount) => not is_hyphenated and shares_unit(side, amount, phrase)
    :feet_inches(hyphenated) => is_hyphenated and side.length == hyphenated.length
    :dashed(dashed) => if is_hyphenated {
      side.length == dashed.feet_and_inches
    } else {
      shares_unit(side, dashed.mixed, phrase)
    }
  }
}

spec fn shares_unit(side: Side, amount: Fraction, phrase: Phrase) -> Bool {
  phrase.has_unit(side.unit)
    and side.length.micrometers.is_ratio(amount.top() * side.unit.micrometers, amount.bottom())
}

pub spec fn is_statement(statement: [Half], phrases: [Phrase], settings: Settings) -> Bool {
  needs_no_unit(statement, settings) and any phrase in phrases { is_read_from(statement, phrase) }
}

pub spec fn can_pair(both: StatementReadings, settings: Settings) -> Bool {
  both.firsts.size > 0
    and both.seconds.size > 0
    and (every statement in both.firsts { needs_no_unit(statement, settings) })
    and every statement in both.seconds { needs_no_unit(statement, settings) }
}

// Says that the statement's only assumption about a unit is a hyphen, if the settings allow that.
pub spec fn needs_no_unit(statement: [Half], settings: Settings) -> Bool {
  statement.size > 0 and every half in statement {
    if half.side.assumptions.has(:feet_dash_inches) {
      settings.feet_dash_inches
    } else {
      half.side.unit_source != :assumed
    }
  }
}

spec fn rounded(half: Half) -> Rounded {
  Rounded { length: half.side.length, unit: half.side.unit, precision: half.written.precision }
}

pub spec fn halves_agree(first: Half, second: Half) -> Bool {
  may_be_same(rounded(first), rounded(second))
    and are_near(first.side.length, first.side.unit, second.side.length, second.side.unit)
}

pub spec fn need_two_marks(first: [Half], second: [Half]) -> Bool {
  first.first_where(half => half.written.assumed_mark is not none) is some(own)
    and any half in second {
      half.written.assumed_mark is not none
        and half.written.assumed_mark != own.written.assumed_mark
    }
}

pub spec fn are_one_of_each(first: [Half], second: [Half]) -> Bool {
  first.first() is some(lead)
    and (every half in first { half.side.unit.is_metric == lead.side.unit.is_metric })
    and every half in second { half.side.unit.is_metric != lead.side.unit.is_metric }
}

pub spec fn labels_match(first: [Half], second: [Half]) -> Bool {
  every index, own in first {
    other = second.get(index)?.written.label
    own.written.label is none or other is none or own.written.label == other
  }
}

pub spec fn labels_of(first: [Half], second: [Half]) -> [Axis?] {
  range_list(0, first.size)
    .map(index => first[index].written.label else second.get(index)?.written.label)
}

// Says that the two are one of each system, and that their sides pair up and agree.
pub spec fn make_a_pair(first: [Half], second: [Half]) -> Bool {
  first.size == second.size
    and are_one_of_each(first, second)
    and labels_match(first, second)
    and every index, own in first { halves_agree(own, second[index]) }
}

// Says that the two keep every rule, except that their lengths needn't agree.
pub spec fn line_up(first: [Half], second: [Half]) -> Bool {
  opaque

  not need_two_marks(first, second)
    and first.size == second.size
    and are_one_of_each(first, second)
    and labels_match(first, second)
    and has_no_repeat(labels_of(first, second))
}

pub spec fn lines_up_with_any(first: [Half], seconds: [List<Half>]) -> Bool {
  any second in seconds { line_up(first, second) }
}

pub spec fn any_line_up(both: StatementReadings) -> Bool {
  any first in both.firsts { lines_up_with_any(first, both.seconds) }
}

// Says that the side has both lengths and their label, and reports just what they left open. The
// decimal mark is left out, since that depends on the other readings.
pub spec fn is_joined(side: Side, first: Half, second: Half, settings: Settings) -> Bool {
  label = first.written.label else second.written.label
  side.length == first.side.length
    and side.unit == first.side.unit
    and side.unit_source == first.side.unit_source
    and side.second is some(restated)
    and restated.length == second.side.length
    and restated.unit == second.side.unit
    and side.assumptions.has(:feet_dash_inches)
      == (first.side.assumptions.has(:feet_dash_inches)
        or second.side.assumptions.has(:feet_dash_inches))
    and (if label is not none {
      side.axis == label
    } else if side.axis is some(axis) {
      settings.axes.has(axis) and side.assumptions.has(:axis(axis))
    } else {
      true
    })
    and every made in side.assumptions {
      made is not :unit(_)
        and if made is :axis(axis) { label is none and side.axis == axis } else { true }
    }
}

pub spec fn reports_tried_mark(side: Side, first: Half, second: Half) -> Bool {
  every mark: DecimalMark {
    side.assumptions.has(:decimal_mark(mark))
      == ((first.written.assumed_mark else second.written.assumed_mark) == mark)
  }
}

pub spec fn is_pairing(
  reading: Reading,
  first: [Half],
  second: [Half],
  settings: Settings,
) -> Bool {
  make_a_pair(first, second)
    and reading.sides.size == first.size
    and has_no_repeat(reading.sides.map(side => side.axis))
    and every index, side in reading.sides {
      is_joined(side, first[index], second[index], settings)
    }
}

pub spec fn is_from(reading: Reading, both: StatementReadings, settings: Settings) -> Bool {
  any first in both.firsts {
    any second in both.seconds { is_pairing(reading, first, second, settings) }
  }
}

pub spec fn differ_only_in_marks(a: Reading, b: Reading) -> Bool {
  a.sides.size == b.sides.size and every index, side in a.sides {
    other = b.sides[index]
    side == Side { ..other, assumptions: side.assumptions } and every made: Assumption {
      made is :decimal_mark(_) or side.assumptions.has(made) == other.assumptions.has(made)
    }
  }
}

// Says that the reading reports no decimal mark but this one.
pub spec fn reports_only(reading: Reading, mark: DecimalMark?) -> Bool {
  every side in reading.sides {
    every made in side.assumptions {
      if made is :decimal_mark(reported) { mark == reported }
    }
  }
}

// What must hold of any reading of a size that's stated twice, whatever its text was taken to say.
pub spec fn is_harmless_twice(reading: Reading, settings: Settings) -> Bool {
  reading.sides.size > 0
    and has_no_repeat(reading.sides.map(side => side.axis))
    and every side in reading.sides {
      side.second is some(second)
        and side.unit.is_metric == reading.sides[0].unit.is_metric
        and second.unit.is_metric != side.unit.is_metric
        and are_near(side.length, side.unit, second.length, second.unit)
        and (side.unit_source != :assumed or side.assumptions.has(:feet_dash_inches))
        and every assumption in side.assumptions {
          match assumption {
            :unit(_) => false
            :axis(axis) => settings.axes.has(axis) and side.axis == axis
            :feet_dash_inches => settings.feet_dash_inches
            :decimal_mark(mark) => settings.decimal_mark == mark
          }
        }
    }
}

// Says that the readings end with all of those in `single`, and that any before them are stated
// twice.
pub spec fn only_adds_pairs(readings: [Reading], single: [Reading], settings: Settings) -> Bool {
  added = readings.size - single.size
  added >= 0
    and readings[added..] == single
    and every reading in readings[..added] { is_harmless_twice(reading, settings) }
}

// A pairing is still one when its marks have been settled, and then it's harmless.
pub proof fn marks_change_nothing(
  kept: Reading,
  tried: Reading,
  both: StatementReadings,
  settings: Settings,
) {
  require can_pair(both, settings),
    is_from(tried, both, settings),
    differ_only_in_marks(kept, tried)
  require reports_only(kept, none) or reports_only(kept, settings.decimal_mark)
  claim is_from(kept, both, settings) and is_harmless_twice(kept, settings)

  if both.firsts.first_where(own => any other in both.seconds {
    is_pairing(tried, own, other, settings)
  }) is some(first)
      and both.seconds.first_where(other => is_pairing(tried, first, other, settings))
        is some(second) {
    prove kept.sides.map(side => side.axis) == tried.sides.map(side => side.axis)
    prove every index, side in kept.sides { is_joined(side, first[index], second[index], settings) }
  }
}
