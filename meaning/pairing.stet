// Pairs the readings of a size's two statements, and checks them against each other.

import ../errors { Error, Problem, most_telling }
import ../exact/steps { Rounded }
import ../readings { Assumption, Axis, DecimalMark, Parsed, Reading, SecondLength, Side }
import ../settings { Settings }
import ../syntax/phrases { Phrase, Restatement, WrittenSide }
import ./axes { assign_axes, find_repeat }
import ./choices
import ./overrides { with_overrides }
import ./resolve

// A side in one reading of one statement.
data Half { written: WrittenSide, side: Side }

pub fn interpret(restatements: [Restatement], settings: Settings) -> Parsed {
  proved require restatements.size > 0

  var found = List<Reading>(), errors = List<Error>()
  var later_errors = List<Error>()  // Those under the mark that isn't the default.
  for restatement in restatements {
    (firsts, seconds) = (
      read_alone(restatement.firsts, settings),
      read_alone(restatement.seconds, settings),
    ) catch error {
      errors.push(error)
      continue
    }

    for first in firsts {
      for second in seconds {
        reading = pair(first, second, settings) catch error {
          mark = tried_mark(first) else tried_mark(second)
          is_later = settings.decimal_mark is not none and mark != settings.decimal_mark
          if is_later { later_errors.push(error) } else { errors.push(error) }
          continue
        }

        found.push(reading)
      }
    }
  }

  if found.is_empty() { fail most_telling(errors + later_errors) }
  choices.distinct(choose_mark(found, settings.decimal_mark))
}

fn tried_mark(statement: [Half]) -> DecimalMark? {
  statement.first_where(half => half.written.assumed_mark is not none)?.written.assumed_mark
}

// Each reading reports the mark that it was tried with. The default is only needed, and only
// reported, if both marks gave one.
fn choose_mark(take readings: List<Reading>, default: DecimalMark?) -> List<Reading> {
  if default is some(mark)
      and DecimalMark.all.all(tried => readings.any(reading => has_mark(reading, tried))) {
    return readings.filter(reading => has_mark(reading, mark))
  }

  readings.map(reading => Reading { sides: reading.sides.map(without_mark) })
}

fn has_mark(reading: Reading, mark: DecimalMark) -> Bool {
  reading.sides.any(side => side.assumptions.has(:decimal_mark(mark)))
}

fn without_mark(side: Side) -> Side {
  Side { ..side, assumptions: side.assumptions.filter(made => made is not :decimal_mark(_)) }
}

// Returns each reading of a statement, with no help from the default unit or axes. Two that have
// the same lengths are both kept, since their steps may differ.
fn read_alone(phrases: [Phrase], settings: Settings) -> List<List<Half>> {
  alone = Settings { ..settings, unit: none, axes: [] }
  all = with_overrides(phrases, alone)
  _ = choices.interpret(all, alone)  // This refuses whatever would be refused by itself.

  var found = List<List<Half>>()
  for phrase in all {
    for reading in resolve.all_readings(phrase, alone) {
      found.push_unique(List.filled_by(phrase.sides.size, index => {
        Half { written: phrase.sides[index], side: reading.sides[index] }
      }))
    }
  }

  found
}

fn pair(first: [Half], second: [Half], settings: Settings) -> Reading {
  if tried_mark(first) is some(mark)
      and second.first_where(half => half.written.assumed_mark is some(other) and other != mark)
        is some(half) {
    fail half.error(:different_marks)
  }

  if (first.get(second.size) else second.get(first.size)) is some(extra) {
    fail extra.error(:unequal_sides)
  }

  is_metric = first[0].side.unit.is_metric
  stray = first.first_where(half => half.side.unit.is_metric != is_metric)
    else second.first_where(half => half.side.unit.is_metric == is_metric)
  if stray is some(half) { fail half.error(:wrong_systems) }

  labels = shared_labels(first, second)
  if find_repeat(labels) is some(index) { fail second[index].error(:repeated_axis) }
  for index, half in second {
    if not first[index].rounded().agrees_with(half.rounded()) {
      fail half.error(:statements_disagree)
    }
  }

  axes = assign_axes(labels, settings.axes)
  Reading {
    sides: List.filled_by(first.size, index => join(first[index], second[index], axes[index])),
  }
}

fn Half.error(self, problem: Problem) -> Error { Error { problem, offset: @written.offset } }

fn Half.rounded(self) -> Rounded {
  Rounded { length: @side.length, unit: @side.unit, precision: @written.precision }
}

// A label on either length is the pair's.
fn shared_labels(first: [Half], second: [Half]) -> List<Axis?> {
  var labels = List<Axis?>()
  for index, half in second {
    (own, other) = (first[index].written.label, half.written.label)
    if own is not none and other is not none and own != other { fail half.error(:different_labels) }
    labels.push(own else other)
  }

  labels
}

fn join(first: Half, second: Half, axis: Axis?) -> Side {
  var assumptions = List<Assumption>()
  if first.side.assumptions.has(:feet_dash_inches)
      or second.side.assumptions.has(:feet_dash_inches) {
    assumptions.push(:feet_dash_inches)
  }

  if first.written.label is none and second.written.label is none and axis is some(assumed) {
    assumptions.push(:axis(assumed))
  }

  if (first.written.assumed_mark else second.written.assumed_mark) is some(mark) {
    assumptions.push(:decimal_mark(mark))
  }

  restated = SecondLength { length: second.side.length, unit: second.side.unit }
  Side { ..first.side, axis, assumptions, second: restated }
}
