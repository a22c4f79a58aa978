// Fills in what a phrase leaves out, first from the rest of the text and then from the settings.

import ../errors { Error }
import ../exact/fraction { Fraction }
import ../exact/length { Length, Unit }
import ../readings { Reading, Side }
import ../settings { Settings }
import ../syntax/phrases { Phrase, WrittenSide }
import ./axes { assign_axes, find_repeat }
import ./rules
import ./sharing { Sharing, shared_units }

// The choices that one reading makes for the sides that have no unit.
data UnitChoices { sharing: Sharing, dash_is_feet: Bool }

// Returns each way to read the phrase. Some of them may say the same thing. If one of them can't be
// finished, this fails, since the others would be passed off as all that the text can mean.
pub fn all_readings(phrase: Phrase, settings: Settings) -> List<Reading> {
  claim never fails Error { problem: :statements_disagree, .. }
  claim if rules.is_complete(phrase, settings) { succeeds }
  claim if succeeds {
    result.size > 0 and every reading in result { rules.is_faithful(reading, phrase, settings) }
  }

  claim if succeeds { rules.has_each_length(result, phrase, settings) }

  claim if succeeds { reads_dashes_both_ways(result, phrase, settings) }
  claim if succeeds {
    every index in 0..phrase.sides.size {
      rules.may_be_imperial(phrase, index, settings)
        == any reading in result { not reading.sides[index].unit.is_metric }
    }
  }

  var readings = List<Reading>()
  for dash_is_feet in [false, true] {
    for sharing in Sharing.all {
      readings.push(resolve(phrase, settings, UnitChoices { sharing, dash_is_feet }))
    }
  }

  prove tries_each_unit(readings, phrase)
  proof choices_give_each_length(readings, phrase, settings)
  readings
}

spec fn tries_each_unit(readings: [Reading], phrase: Phrase) -> Bool {
  every index, written in phrase.sides {
    every unit: Unit {
      if written.measure is :bare(_) | :dashed(_) and phrase.offers(index, unit) {
        any reading in readings { reading.sides.get(index)?.unit == unit }
      }
    }
  }
}

// Where 1-1/2 may be either, it's read both ways.
spec fn reads_dashes_both_ways(readings: [Reading], phrase: Phrase, settings: Settings) -> Bool {
  every index, written in phrase.sides {
    if written.measure is :dashed(_) and settings.feet_dash_inches and phrase.has_no_unit() {
      (any reading in readings {
        reading.sides.get(index) is some(side) and side.assumptions.has(:feet_dash_inches)
      })
        and any reading in readings {
          reading.sides.get(index) is some(side) and not side.assumptions.has(:feet_dash_inches)
        }
    }
  }
}

proof fn choices_give_each_length(readings: [Reading], phrase: Phrase, settings: Settings) {
  require readings.size > 0,
    every reading in readings { rules.is_faithful(reading, phrase, settings) }
  require tries_each_unit(readings, phrase), reads_dashes_both_ways(readings, phrase, settings)
  claim rules.has_each_length(readings, phrase, settings)
}

fn resolve(phrase: Phrase, settings: Settings, choices: UnitChoices) -> Reading {
  claim never fails Error { problem: :statements_disagree, .. }
  claim if rules.is_complete(phrase, settings) { succeeds }
  claim if succeeds { rules.is_faithful(result, phrase, settings) }
  claim if succeeds and settings.feet_dash_inches and phrase.has_no_unit() {
    every index, written in phrase.sides {
      if written.measure is :dashed(_) {
        result.sides[index].assumptions.has(:feet_dash_inches) == choices.dash_is_feet
      }
    }
  }

  claim if succeeds {
    every index, written in phrase.sides {
      if written.measure is :bare(_) | :dashed(_)
          and shared_units(phrase, choices.sharing)[index] is some(unit) {
        result.sides[index].unit == unit
      }
    }
  }

  labels = phrase.sides.map(side => side.label)
  if find_repeat(labels) is some(index) {
    fail Error { problem: :repeated_axis, offset: phrase.sides[index].offset }
  }

  axes = assign_axes(labels, settings.axes)
  shared = shared_units(phrase, choices.sharing)
  var sides = List<Side>()
  for index, written in phrase.sides {
    invariant sides.size == index
    invariant every at in 0..index {
      sides[at].axis == axes[at]
        and sides[at].second is none
        and rules.has_right_length(sides[at], phrase.sides[at], phrase, settings)
        and rules.shares_nearest(sides[at], at, phrase)
        and (phrase.sides[at].measure is :stated(_) | :feet_inches(_)
          or shared[at] is none
          or shared[at] == sides[at].unit)
        and rules.has_right_axis(sides[at], phrase.sides[at], settings)
        and rules.reports_mark(sides[at], phrase.sides[at])
    }

    var side = measure(written, shared[index], settings, choices)
    side.axis = axes[index]
    if written.label is none and side.axis is some(axis) { side.assumptions.push(:axis(axis)) }
    if written.assumed_mark is some(mark) { side.assumptions.push(:decimal_mark(mark)) }
    sides.push(side)
  }

  Reading { sides }
}

fn measure(written: WrittenSide, shared: Unit?, settings: Settings, choices: UnitChoices) -> Side {
  offset = written.offset
  match written.measure {
    :stated(stated) => {
      Side { length: stated.length, unit: stated.smallest, unit_source: :written }
    }
    :bare(amount) => with_unit(amount, shared, settings, offset)
    :feet_inches(hyphenated) => {
      fits = if shared is some(unit) { hyphenated.fits(unit) } else { true }
      if not (fits and settings.feet_dash_inches) { fail Error { problem: :may_be_range, offset } }

      as_feet_and_inches(hyphenated.length)
    }
    :dashed(dashed) if choices.dash_is_feet and settings.feet_dash_inches and shared is none => {
      as_feet_and_inches(dashed.feet_and_inches)
    }
    :dashed(dashed) => with_unit(dashed.mixed, shared, settings, offset)
  }
}

fn with_unit(amount: Fraction, shared: Unit?, settings: Settings, offset: Size) -> Side {
  if shared is some(unit) {
    return Side { length: Length(amount, unit), unit, unit_source: :shared }
  }

  unit = settings.unit else fail Error { problem: :missing_unit, offset }
  Side { length: Length(amount, unit), unit, unit_source: :assumed, assumptions: [:unit(unit)] }
}

fn as_feet_and_inches(length: Length) -> Side {
  Side { length, unit: :inch, unit_source: :assumed, assumptions: [:feet_dash_inches] }
}
