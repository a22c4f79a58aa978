// Fills in what a phrase leaves out, first from the rest of the text and then from the settings.

import ../errors { Error }
import ../exact/fraction { Fraction }
import ../exact/length { Length, Unit }
import ../readings { Reading, Side }
import ../settings { Settings }
import ../syntax/phrases { Phrase, WrittenSide }
import ./axes { assign_axes, find_repeat }
import ./rules
import ./sharing { Sharing, shared_units }

// The choices that one reading makes.
data Habit { sharing: Sharing, dash_is_feet: Bool }

// Returns each way to read the phrase. Some of them may say the same thing. If one of them can't be
// finished, this fails, since the others would be passed off as all that the text can mean.
pub fn all_readings(phrase: Phrase, settings: Settings) -> List<Reading> {
  claim if rules.is_complete(phrase, settings) { succeeds }
  claim if succeeds {
    result.size > 0 and every reading in result { rules.is_faithful(reading, phrase, settings) }
  }

  // Where 1-1/2 may be either, it's read both ways.
  claim if succeeds and settings.feet_dash_inches and phrase.has_no_unit() {
    every index, written in phrase.sides {
      if written.measure is :dashed(_) {
        (any reading in result { reading.sides[index].assumptions.has(:feet_dash_inches) })
          and any reading in result { not reading.sides[index].assumptions.has(:feet_dash_inches) }
      }
    }
  }

  var readings = List<Reading>()
  for dash_is_feet in [false, true] {
    for sharing in Sharing.all {
      readings.push(resolve(phrase, settings, Habit { sharing, dash_is_feet }))
    }
  }

  readings
}

fn resolve(phrase: Phrase, settings: Settings, habit: Habit) -> Reading {
  claim if rules.is_complete(phrase, settings) { succeeds }
  claim if succeeds { rules.is_faithful(result, phrase, settings) }
  claim if succeeds and settings.feet_dash_inches and phrase.has_no_unit() {
    every index, written in phrase.sides {
      if written.measure is :dashed(_) {
        result.sides[index].assumptions.has(:feet_dash_inches) == habit.dash_is_feet
      }
    }
  }

  labels = phrase.sides.map(side => side.label)
  if find_repeat(labels) is some(index) {
    fail Error { problem: :repeated_axis, offset: phrase.sides[index].offset }
  }

  axes = assign_axes(labels, settings.axes)
  shared = shared_units(phrase, habit.sharing)
  var sides = List<Side>()
  for index, written in phrase.sides {
    invariant sides.size == index
    invariant every at in 0..index {
      sides[at].axis == axes[at]
        and rules.has_right_length(sides[at], phrase.sides[at], phrase, settings)
        and rules.has_right_axis(sides[at], phrase.sides[at], settings)
        and rules.reports_mark(sides[at], phrase.sides[at])
    }

    var side = measure(written, shared[index], settings, habit)
    side.axis = axes[index]
    if written.label is none and side.axis is some(axis) { side.assumptions.push(:axis(axis)) }
    if written.assumed_mark is some(mark) { side.assumptions.push(:decimal_mark(mark)) }
    sides.push(side)
  }

  Reading { sides }
}

fn measure(written: WrittenSide, shared: Unit?, settings: Settings, habit: Habit) -> Side {
  offset = written.offset
  match written.measure {
    :stated(stated) => {
      Side { length: stated.length, unit: stated.smallest, unit_source: :written }
    }
    :bare(amount) => with_unit(amount, shared, settings, offset)
    :pair(pair) => {
      is_pair = if shared is some(unit) { pair.fits(unit) } else { true }
      if not (is_pair and settings.feet_dash_inches) {
        fail Error { problem: :may_be_range, offset }
      }

      as_feet_and_inches(pair.length)
    }
    :dashed(dashed) if habit.dash_is_feet and settings.feet_dash_inches and shared is none => {
      as_feet_and_inches(dashed.feet_and_inches)
    }
    :dashed(dashed) => with_unit(dashed.mixed, shared, settings, offset)
  }
}

fn with_unit(amount: Fraction, shared: Unit?, settings: Settings, offset: Size) -> Side {
  if shared is some(unit) {
    return Side { length: Length(amount, unit), unit, unit_source: :shared }
  }

  unit = settings.unit else fail Error { problem: :missing_unit, offset }
  Side { length: Length(amount, unit), unit, unit_source: :assumed, assumptions: [:unit(unit)] }
}

fn as_feet_and_inches(length: Length) -> Side {
  Side { length, unit: :inch, unit_source: :assumed, assumptions: [:feet_dash_inches] }
}
