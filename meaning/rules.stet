// What a reading owes to the text that it was made from. These are only used in claims.

part lemmas

import ../exact/fraction { Fraction }
import ../exact/length { Unit }
import ../readings { Assumption, Axis, Reading, Side }
import ../settings { Settings }
import ../syntax/accounts { accounts_for, axis_of, mark_of, unit_of }
import ../syntax/marks
import ../syntax/phrases { Phrase, WrittenSide }
import ../syntax/tokens { Token }
import ./axes { follows_order, has_no_repeat }

pub spec fn is_faithful(reading: Reading, phrase: Phrase, settings: Settings) -> Bool {
  reading.sides.size == phrase.sides.size
    and has_no_repeat(reading.sides.map(side => side.axis))
    and follows_order(
      reading.sides.map(side => side.axis),
      phrase.sides.map(side => side.label),
      settings.axes,
    )
    and every index, written in phrase.sides {
      reading.sides[index].second is none
        and has_right_length(reading.sides[index], written, phrase, settings)
        and shares_nearest(reading.sides[index], index, phrase)
        and has_right_axis(reading.sides[index], written, settings)
        and reports_mark(reading.sides[index], written)
    }
}

pub spec fn has_right_length(
  side: Side,
  written: WrittenSide,
  phrase: Phrase,
  settings: Settings,
) -> Bool {
  match written.measure {
    :stated(stated) => side.length == stated.length
      and side.unit == stated.smallest
      and side.unit_source == :written
      and reports_unit(side, none)
    :bare(amount) => has_right_unit(side, amount, phrase, settings)
    :feet_inches(hyphenated) =>
      side.length == hyphenated.length and reports_feet_inches(side, settings)
    :dashed(dashed) => has_right_unit(side, dashed.mixed, phrase, settings)
      or (phrase.has_no_unit()
        and side.length == dashed.feet_and_inches
        and reports_feet_inches(side, settings))
  }
}

spec fn has_right_unit(side: Side, amount: Fraction, phrase: Phrase, settings: Settings) -> Bool {
  side.length.micrometers.is_ratio(amount.top() * side.unit.micrometers, amount.bottom())
    and if phrase.has_no_unit() {
      settings.unit == side.unit
        and side.unit_source == :assumed
        and reports_unit(side, :unit(side.unit))
    } else {
      phrase.has_unit(side.unit) and side.unit_source == :shared and reports_unit(side, none)
    }
}

pub spec fn shares_nearest(side: Side, index: Int, phrase: Phrase) -> Bool {
  side.unit_source != :shared or phrase.offers(index, side.unit)
}

// Says that a number is read in each unit that it may share, and 1-1/2 both ways if it may be
// either.
pub spec fn has_each_length(readings: [Reading], phrase: Phrase, settings: Settings) -> Bool {
  every index, written in phrase.sides {
    match written.measure {
      :stated(_) | :feet_inches(_) => true
      :bare(amount) => has_each_unit(readings, index, amount, phrase, settings)
      :dashed(dashed) => has_each_unit(readings, index, dashed.mixed, phrase, settings)
        and if settings.feet_dash_inches and phrase.has_no_unit() {
          any reading in readings { reading.sides.get(index)?.length == dashed.feet_and_inches }
        } else {
          true
        }
    }
  }
}

spec fn has_each_unit(
  readings: [Reading],
  index: Int,
  amount: Fraction,
  phrase: Phrase,
  settings: Settings,
) -> Bool {
  every unit: Unit {
    if phrase.offers(index, unit) or (phrase.has_no_unit() and settings.unit == unit) {
      any reading in readings {
        reading.sides.get(index) is some(side)
          and side.length.micrometers.is_ratio(amount.top() * unit.micrometers, amount.bottom())
      }
    }
  }
}

spec fn reports_feet_inches(side: Side, settings: Settings) -> Bool {
  settings.feet_dash_inches
    and side.unit == :inch
    and side.unit_source == :assumed
    and reports_unit(side, :feet_dash_inches)
}

// Says that this is the only assumption about the side's unit, or that there's none.
spec fn reports_unit(side: Side, expected: Assumption?) -> Bool {
  (if expected is some(assumption) { side.assumptions.has(assumption) } else { true })
    and every assumption in side.assumptions {
      if assumption is :unit(_) | :feet_dash_inches { expected == assumption }
    }
}

pub spec fn has_right_axis(side: Side, written: WrittenSide, settings: Settings) -> Bool {
  (if written.label is not none {
    side.axis == written.label
  } else if side.axis is some(axis) {
    settings.axes.has(axis) and side.assumptions.has(:axis(axis))
  } else {
    true
  })
    and every assumption in side.assumptions {
      if assumption is :axis(axis) { written.label is none and side.axis == axis }
    }
}

pub spec fn reports_mark(side: Side, written: WrittenSide) -> Bool {
  (if written.assumed_mark is some(mark) {
    side.assumptions.has(:decimal_mark(mark))
  } else {
    true
  })
    and every assumption in side.assumptions {
      if assumption is :decimal_mark(mark) { written.assumed_mark == mark }
    }
}

// Says that each reading is of some phrase, that each phrase has its readings, and that none
// repeats.
pub spec fn is_answer(readings: [Reading], phrases: [Phrase], settings: Settings) -> Bool {
  all_differ(readings)
    and (every reading in readings {
      any phrase in phrases { is_faithful(reading, phrase, settings) }
    })
    and every phrase in phrases { covers(readings, phrase, settings) }
}

pub spec fn covers(readings: [Reading], phrase: Phrase, settings: Settings) -> Bool {
  opaque

  has_each_length(readings, phrase, settings) and any reading in readings { shows(reading, phrase) }
}

// Says that the reading has the phrase's sides, with the lengths and labels that they state.
spec fn shows(reading: Reading, phrase: Phrase) -> Bool {
  reading.sides.size == phrase.sides.size and every index, written in phrase.sides {
    side = reading.sides[index]
    (written.label is none or side.axis == written.label) and match written.measure {
      :stated(stated) => side.length == stated.length
      :feet_inches(hyphenated) => side.length == hyphenated.length
      :bare(_) | :dashed(_) => true
    }
  }
}

pub spec fn all_differ(readings: [Reading]) -> Bool {
  every i in 0..readings.size {
    every j in 0..i { not are_same_reading(readings[j], readings[i]) }
  }
}

// Says that the two have the same lengths, second lengths and axes, however they were reached.
pub spec fn are_same_reading(a: Reading, b: Reading) -> Bool {
  a.sides.size == b.sides.size and every index, side in a.sides {
    side.length == b.sides[index].length
      and side.axis == b.sides[index].axis
      and side.second?.length == b.sides[index].second?.length
  }
}

// Says that no side needs anything that the text and the settings don't give it.
pub spec fn is_complete(phrase: Phrase, settings: Settings) -> Bool {
  has_no_repeat(phrase.sides.map(side => side.label)) and every side in phrase.sides {
    match side.measure {
      :stated(_) => true
      :bare(_) | :dashed(_) => settings.unit is not none or not phrase.has_no_unit()
      :feet_inches(_) => settings.feet_dash_inches and phrase.has_no_unit()
    }
  }
}

// Says that the side has, or may share or assume, a unit that isn't metric.
pub spec fn may_be_imperial(phrase: Phrase, index: Int, settings: Settings) -> Bool {
  side = phrase.sides.get(index) else return false
  takes_imperial = any unit: Unit {
    not unit.is_metric
      and (phrase.offers(index, unit) or (phrase.has_no_unit() and settings.unit == unit))
  }

  match side.measure {
    :stated(stated) => not stated.smallest.is_metric
    :bare(_) => takes_imperial
    :feet_inches(_) => true
    :dashed(_) => takes_imperial or (settings.feet_dash_inches and phrase.has_no_unit())
  }
}

pub spec fn has_imperial_fraction(phrase: Phrase, offset: Int, settings: Settings) -> Bool {
  any index, side in phrase.sides {
    side.long_fractions.has(offset) and may_be_imperial(phrase, index, settings)
  }
}

// Says that the unit of some long fraction can only be metric, whichever phrase the text is.
pub spec fn has_metric_fraction(phrases: [Phrase], settings: Settings) -> Bool {
  any phrase in phrases {
    any side in phrase.sides {
      any offset in side.long_fractions {
        every other in phrases { not has_imperial_fraction(other, offset, settings) }
      }
    }
  }
}

// What must hold of any reading of a size that's stated once, whatever its text was taken to say.
pub spec fn is_harmless_once(reading: Reading, settings: Settings) -> Bool {
  reading.sides.size > 0
    and has_no_repeat(reading.sides.map(side => side.axis))
    and every side in reading.sides {
      // A unit is never assumed in silence.
      side.second is none
        and (side.unit_source == :assumed)
          == (side.assumptions.has(:unit(side.unit)) or side.assumptions.has(:feet_dash_inches))
        and every assumption in side.assumptions {
          // What's reported is what the settings say, and what the side got.
          match assumption {
            // The default unit is never mixed in with one that was written.
            :unit(unit) => settings.unit == unit
              and side.unit == unit
              and every other in reading.sides { other.unit_source == :assumed }
            :axis(axis) => settings.axes.has(axis) and side.axis == axis
            :feet_dash_inches => settings.feet_dash_inches
            :decimal_mark(mark) => settings.decimal_mark == mark
          }
        }
    }
}

// Says that nothing in the text gave way to a default, and that no default passes for its words.
pub spec fn is_true_to(reading: Reading, tokens: [Token], settings: Settings) -> Bool {
  has_unit = any token in tokens { unit_of(token) is not none }
  needs_mark = settings.decimal_mark is not none and marks.is_in_doubt(tokens)
  (every axis: Axis {
    (any token in tokens { axis_of(token) == axis })
      == any side in reading.sides { side.axis == axis and not side.assumptions.has(:axis(axis)) }
  })
    and (every side in reading.sides {
      if has_unit {
        every made in side.assumptions { made is not :unit(_) }
      } else {
        side.unit_source == :assumed
      }
    })
    and needs_mark == any side in reading.sides {
      any made in side.assumptions { made is :decimal_mark(_) }
    }
}
