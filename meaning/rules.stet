// What a reading owes to the phrase that it was made from. These are only used in claims.

import ../exact/fraction { Fraction }
import ../exact/length { Unit }
import ../readings { Assumption, Reading, Side }
import ../settings { Settings }
import ../syntax/phrases { Phrase, WrittenSide }
import ./axes { follows_order, has_no_repeat }

pub spec fn is_faithful(reading: Reading, phrase: Phrase, settings: Settings) -> Bool {
  reading.sides.size == phrase.sides.size
    and has_no_repeat(reading.sides.map(side => side.axis))
    and follows_order(
      reading.sides.map(side => side.axis),
      phrase.sides.map(side => side.label),
      settings.axes,
    )
    and every index, written in phrase.sides {
      has_right_length(reading.sides[index], written, phrase, settings)
        and shares_nearest(reading.sides[index], index, phrase)
        and has_right_axis(reading.sides[index], written, settings)
        and reports_mark(reading.sides[index], written)
    }
}

pub spec fn has_right_length(
  side: Side,
  written: WrittenSide,
  phrase: Phrase,
  settings: Settings,
) -> Bool {
  match written.measure {
    :stated(stated) => side.length == stated.length
      and side.unit == stated.smallest
      and side.unit_source == :written
      and reports_unit(side, none)
    :bare(amount) => has_right_unit(side, amount, phrase, settings)
    :pair(pair) => side.length == pair.length and reports_pair(side, settings)
    :dashed(dashed) => has_right_unit(side, dashed.mixed, phrase, settings)
      or (phrase.has_no_unit()
        and side.length == dashed.feet_and_inches
        and reports_pair(side, settings))
  }
}

spec fn has_right_unit(side: Side, amount: Fraction, phrase: Phrase, settings: Settings) -> Bool {
  side.length.micrometers.is_ratio(amount.top() * side.unit.micrometers, amount.bottom())
    and if phrase.has_no_unit() {
      settings.unit == side.unit
        and side.unit_source == :assumed
        and reports_unit(side, :unit(side.unit))
    } else {
      phrase.has_unit(side.unit) and side.unit_source == :shared and reports_unit(side, none)
    }
}

pub spec fn shares_nearest(side: Side, index: Int, phrase: Phrase) -> Bool {
  side.unit_source != :shared or phrase.offers(index, side.unit)
}

// Says that a number is read in each unit that it may share, and 1-1/2 both ways if it may be
// either.
pub spec fn has_each_length(readings: [Reading], phrase: Phrase, settings: Settings) -> Bool {
  every index, written in phrase.sides {
    match written.measure {
      :stated(_) | :pair(_) => true
      :bare(amount) => has_each_unit(readings, index, amount, phrase, settings)
      :dashed(dashed) => has_each_unit(readings, index, dashed.mixed, phrase, settings)
        and if settings.feet_dash_inches and phrase.has_no_unit() {
          any reading in readings { reading.sides.get(index)?.length == dashed.feet_and_inches }
        } else {
          true
        }
    }
  }
}

spec fn has_each_unit(
  readings: [Reading],
  index: Int,
  amount: Fraction,
  phrase: Phrase,
  settings: Settings,
) -> Bool {
  every unit: Unit {
    if phrase.offers(index, unit) or (phrase.has_no_unit() and settings.unit == unit) {
      any reading in readings {
        reading.sides.get(index) is some(side)
          and side.length.micrometers.is_ratio(amount.top() * unit.micrometers, amount.bottom())
      }
    }
  }
}

spec fn reports_pair(side: Side, settings: Settings) -> Bool {
  settings.feet_dash_inches
    and side.unit == :inch
    and side.unit_source == :assumed
    and reports_unit(side, :feet_dash_inches)
}

// Says that this is the only assumption about the side's unit, or that there's none.
spec fn reports_unit(side: Side, expected: Assumption?) -> Bool {
  (if expected is some(assumption) { side.assumptions.has(assumption) } else { true })
    and every assumption in side.assumptions {
      if assumption is :unit(_) | :feet_dash_inches { expected == assumption }
    }
}

pub spec fn has_right_axis(side: Side, written: WrittenSide, settings: Settings) -> Bool {
  (if written.label is not none {
    side.axis == written.label
  } else if side.axis is some(axis) {
    settings.axes.has(axis) and side.assumptions.has(:axis(axis))
  } else {
    true
  })
    and every assumption in side.assumptions {
      if assumption is :axis(axis) { written.label is none and side.axis == axis }
    }
}

pub spec fn reports_mark(side: Side, written: WrittenSide) -> Bool {
  (if written.assumed_mark is some(mark) {
    side.assumptions.has(:decimal_mark(mark))
  } else {
    true
  })
    and every assumption in side.assumptions {
      if assumption is :decimal_mark(mark) { written.assumed_mark == mark }
    }
}

// Says that no side needs anything that the text and the settings don't give it.
pub spec fn is_complete(phrase: Phrase, settings: Settings) -> Bool {
  has_no_repeat(phrase.sides.map(side => side.label)) and every side in phrase.sides {
    match side.measure {
      :stated(_) => true
      :bare(_) | :dashed(_) => settings.unit is not none or not phrase.has_no_unit()
      :pair(_) => settings.feet_dash_inches and phrase.has_no_unit()
    }
  }
}

// What must hold of any reading, whatever the text was taken to say.
pub spec fn is_harmless(reading: Reading, settings: Settings) -> Bool {
  has_no_repeat(reading.sides.map(side => side.axis)) and every side in reading.sides {
    // A unit is never assumed in silence.
    (side.unit_source != :assumed or side.assumptions.size > 0)
      and every assumption in side.assumptions {
        // The default unit is never mixed in with one that was written.
        if assumption is :unit(unit) {
          settings.unit == unit and every other in reading.sides { other.unit_source == :assumed }
        }
      }
  }
}
