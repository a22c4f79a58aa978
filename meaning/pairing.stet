// Pairs the readings of a size's two statements, and checks them against each other.

import ../errors { Error, Problem, has_disagreement, most_telling }
import ../exact/steps { Rounded }
import ../readings { Assumption, Axis, DecimalMark, Parsed, Reading, SecondLength, Side }
import ../settings { Settings }
import ../syntax/phrases { Phrase, Restatement, WrittenSide }
import ./axes { assign_axes, find_repeat, has_no_repeat }
import ./choices
import ./overrides { with_overrides }
import ./pair_rules { is_from }
import ./resolve
import ./rules

// A side in one reading of one statement.
pub data Half { written: WrittenSide, side: Side }

// Each reading that each statement has by itself.
pub data StatementReadings { firsts: List<List<Half>>, seconds: List<List<Half>> }

// Returns every pairing that agrees, in any of the ways to cut a text.
pub fn interpret(restatements: [Restatement], settings: Settings) -> Parsed {
  proved require restatements.size > 0
    and every restatement in restatements { restatement.has_sides() }
  claim if succeeds and result is :ambiguous(several) { several.size >= 2 }
  claim if succeeds {
    result.readings().size > 0 and rules.all_differ(result.readings())
  }

  claim if succeeds {
    every reading in result.readings() {
      pair_rules.is_harmless_twice(reading, settings) and any restatement in restatements {
        read_both(restatement, settings) returns both and is_from(reading, both, settings)
      }
    }
  }

  // A pairing is only left out for one that says the same, or for the sake of the default mark.
  claim every restatement in restatements {
    if read_both(restatement, settings) returns both and pair_all(both, settings) returns made {
      succeeds and every reading in made {
        (settings.decimal_mark is not none and has_other_mark(reading, settings.decimal_mark))
          or any kept in result.readings() { rules.are_same_reading(kept, reading) }
      }
    }
  }

  // A text has a reading or a disagreement just if some cut keeps every other rule.
  claim (succeeds or fails Error { problem: :statements_disagree, .. })
    == any restatement in restatements {
      read_both(restatement, settings) returns both and pair_rules.any_line_up(both)
    }

  var found = List<Reading>(), errors = List<Error>()
  for index, restatement in restatements {
    invariant every done in restatements[..index] {
      if read_both(done, settings) returns both and pair_all(both, settings) returns made {
        made.size > 0 and every reading in made { found.has(reading) }
      }
    }

    invariant index == 0 or found.size > 0 or errors.size > 0
    invariant (found.size > 0 or has_disagreement(errors)) == any done in restatements[..index] {
      read_both(done, settings) returns both and pair_rules.any_line_up(both)
    }

    invariant every reading in found {
      any source in restatements {
        read_both(source, settings) returns both and is_from(reading, both, settings)
      }
    }

    readings = pair_all(read_both(restatement, settings), settings) catch error {
      errors.push(error)
      continue
    }

    found.append(readings)
  }

  if found.is_empty() { fail most_telling(errors) }
  kept = choose_mark(found, settings.decimal_mark)
  prove every reading in kept {
    pair_rules.is_harmless_twice(reading, settings) and any restatement in restatements {
      read_both(restatement, settings) returns both and is_from(reading, both, settings)
    }
  } by {
    if found.first_where(tried => pair_rules.differ_only_in_marks(reading, tried)) is some(tried)
        and restatements.first_where(
          source => read_both(source, settings) returns both and is_from(tried, both, settings)
        ) is some(source)
        and read_both(source, settings) returns both {
      pair_rules.marks_change_nothing(reading, tried, both, settings)
    }
  }

  prove every reading in found {
    (settings.decimal_mark is not none and has_other_mark(reading, settings.decimal_mark))
      or any other in kept { rules.are_same_reading(other, reading) }
  }

  choices.distinct(kept)
}

// Returns the pairings that keep the rules, in the first statement's order and then the second's.
fn pair_all(both: StatementReadings, settings: Settings) -> List<Reading> {
  proved require pair_rules.can_pair(both, settings)
  claim if succeeds {
    result.size > 0 and every reading in result { is_from(reading, both, settings) }
  }

  claim every first in both.firsts {
    every second in both.seconds {
      if pair(first, second, settings) returns reading { succeeds and result.has(reading) }
    }
  }

  claim (succeeds or fails Error { problem: :statements_disagree, .. })
    == pair_rules.any_line_up(both)

  var found = List<Reading>(), errors = List<Error>()
  var later_errors = List<Error>()  // Those under the mark that isn't the default.
  for index, first in both.firsts {
    invariant (found.size > 0 or has_disagreement(errors) or has_disagreement(later_errors))
      == any done in both.firsts[..index] { pair_rules.lines_up_with_any(done, both.seconds) }

    spec was_lined_up = found.size > 0 or has_disagreement(errors) or has_disagreement(later_errors)
    for at, second in both.seconds {
      invariant (found.size > 0 or has_disagreement(errors) or has_disagreement(later_errors))
        == (was_lined_up or pair_rules.lines_up_with_any(first, both.seconds[..at]))

      reading = pair(first, second, settings) catch error {
        mark = tried_mark(first) else tried_mark(second)
        is_later = settings.decimal_mark is not none and mark != settings.decimal_mark
        if is_later { later_errors.push(error) } else { errors.push(error) }
        continue
      }

      found.push(reading)
    }
  }

  if found.is_empty() { fail most_telling(errors + later_errors) }
  found
}

fn tried_mark(statement: [Half]) -> DecimalMark? {
  statement.first_where(half => half.written.assumed_mark is not none)?.written.assumed_mark
}

// Each reading reports the mark that it was tried with. The default is only needed, and only
// reported, if both marks gave one.
fn choose_mark(readings: [Reading], default: DecimalMark?) -> List<Reading> {
  spec needs_default = default is some(mark)
    and (any reading in readings {
      has_mark(reading, mark) and not has_other_mark(reading, default)
    })
    and any reading in readings { has_other_mark(reading, default) }

  claim if readings.size > 0 { result.size > 0 }
  claim every kept in result {
    pair_rules.reports_only(kept, if needs_default { default } else { none })
      and any reading in readings { pair_rules.differ_only_in_marks(kept, reading) }
  }

  claim if needs_default {
    result == readings.filter(reading => not has_other_mark(reading, default))
  } else {
    result.size == readings.size
      and every index, kept in result { pair_rules.differ_only_in_marks(kept, readings[index]) }
  }

  if default is some(mark) and readings.any(reading => has_other_mark(reading, default)) {
    usual = readings.filter(reading => not has_other_mark(reading, default))
    if usual.any(reading => has_mark(reading, mark)) { return usual }
  }

  readings.map(without_marks)
}

fn has_other_mark(reading: Reading, default: DecimalMark?) -> Bool {
  DecimalMark.all.any(mark => default != mark and has_mark(reading, mark))
}

fn has_mark(reading: Reading, mark: DecimalMark) -> Bool {
  reading.sides.any(side => side.assumptions.has(:decimal_mark(mark)))
}

fn without_marks(reading: Reading) -> Reading {
  claim pair_rules.differ_only_in_marks(result, reading) and pair_rules.reports_only(result, none)

  Reading {
    sides: reading.sides.map(side => {
      Side { ..side, assumptions: side.assumptions.filter(made => made is not :decimal_mark(_)) }
    }),
  }
}

pub fn read_both(restatement: Restatement, settings: Settings) -> StatementReadings {
  proved require restatement.has_sides()
  claim never fails Error { problem: :statements_disagree, .. }
  claim if succeeds {
    pair_rules.can_pair(result, settings)
      and (every first in result.firsts {
        pair_rules.is_statement(first, restatement.firsts, settings)
      })
      and every second in result.seconds {
        pair_rules.is_statement(second, restatement.seconds, settings)
      }
  }

  StatementReadings {
    firsts: read_alone(restatement.firsts, settings),
    seconds: read_alone(restatement.seconds, settings),
  }
}

// Returns each reading of a statement, with no help from the default unit or axes. Two that have
// the same lengths are both kept, since their steps may differ.
fn read_alone(phrases: [Phrase], settings: Settings) -> List<List<Half>> {
  proved require phrases.size > 0 and phrases.all(phrase => phrase.sides.size > 0)
  claim never fails Error { problem: :statements_disagree, .. }
  claim if succeeds {
    result.size > 0
      and every statement in result { pair_rules.is_statement(statement, phrases, settings) }
  }

  alone = Settings { ..settings, unit: none, axes: [] }
  all = with_overrides(phrases, alone)
  _ = choices.interpret(all, alone)  // This refuses whatever would be refused by itself.

  var found = List<List<Half>>()
  for phrase in all {
    for reading in resolve.all_readings(phrase, alone) {
      statement = halves(phrase, reading, alone)
      prove pair_rules.is_statement(statement, phrases, settings)
      found.push_unique(statement)
    }
  }

  found
}

fn halves(phrase: Phrase, reading: Reading, alone: Settings) -> List<Half> {
  proved require phrase.sides.size > 0
    and alone.unit is none
    and rules.is_faithful(reading, phrase, alone)
  claim pair_rules.needs_no_unit(result, alone) and pair_rules.is_read_from(result, phrase)

  List.filled_by(phrase.sides.size, index => {
    Half { written: phrase.sides[index], side: reading.sides[index] }
  })
}

fn pair(first: [Half], second: [Half], settings: Settings) -> Reading {
  proved require first.size > 0
  claim if succeeds { pair_rules.is_pairing(result, first, second, settings) }
  claim if succeeds {
    every index, side in result.sides {
      pair_rules.reports_tried_mark(side, first[index], second[index])
    }
  }

  claim succeeds
    == (not pair_rules.need_two_marks(first, second)
      and pair_rules.make_a_pair(first, second)
      and has_no_repeat(pair_rules.labels_of(first, second)))

  claim (succeeds or fails Error { problem: :statements_disagree, .. })
    == pair_rules.line_up(first, second)

  refuse_other_mark(first, second)
  if (first.get(second.size) else second.get(first.size)) is some(extra) {
    fail extra.error(:unequal_sides)
  }

  refuse_wrong_systems(first, second)
  labels = shared_labels(first, second)
  if find_repeat(labels) is some(index) { fail second[index].error(:repeated_axis) }
  refuse_disagreement(first, second)

  axes = assign_axes(labels, settings.axes)
  var sides = List<Side>()
  for index, axis in axes {
    invariant sides.size == index and every at in 0..index {
      sides[at].axis == axes[at]
        and pair_rules.reports_tried_mark(sides[at], first[at], second[at])
        and pair_rules.is_joined(sides[at], first[at], second[at], settings)
    }

    sides.push(join(first[index], second[index], axis))
  }

  Reading { sides }
}

fn refuse_other_mark(first: [Half], second: [Half]) {
  claim fails == pair_rules.need_two_marks(first, second)

  mark = tried_mark(first) else return
  for half in second {
    if half.written.assumed_mark is some(other) and other != mark {
      fail half.error(:different_marks)
    }
  }
}

fn refuse_wrong_systems(first: [Half], second: [Half]) {
  proved require first.size > 0
  claim succeeds == pair_rules.are_one_of_each(first, second)

  is_metric = first[0].side.unit.is_metric
  stray = first.first_where(half => half.side.unit.is_metric != is_metric)
    else second.first_where(half => half.side.unit.is_metric == is_metric)
  if stray is some(half) { fail half.error(:wrong_systems) }
}

fn refuse_disagreement(first: [Half], second: [Half]) {
  proved require first.size == second.size
  claim succeeds == every index, own in first { pair_rules.halves_agree(own, second[index]) }

  for index, half in second {
    if not first[index].rounded().agrees_with(half.rounded()) {
      fail half.error(:statements_disagree)
    }
  }
}

fn Half.error(self, problem: Problem) -> Error { Error { problem, offset: @written.offset } }

fn Half.rounded(self) -> Rounded {
  Rounded { length: @side.length, unit: @side.unit, precision: @written.precision }
}

// A label on either length is the pair's.
fn shared_labels(first: [Half], second: [Half]) -> List<Axis?> {
  proved require first.size == second.size
  claim succeeds == pair_rules.labels_match(first, second)
  claim if succeeds { result == pair_rules.labels_of(first, second) }

  var labels = List<Axis?>()
  for index, half in second {
    invariant labels.size == index and every at in 0..index {
      labels[at] == (first[at].written.label else second[at].written.label)
    }

    (own, other) = (first[index].written.label, half.written.label)
    if own is not none and other is not none and own != other { fail half.error(:different_labels) }
    labels.push(own else other)
  }

  labels
}

fn join(first: Half, second: Half, axis: Axis?) -> Side {
  claim pair_rules.reports_tried_mark(result, first, second)

  var assumptions = List<Assumption>()
  if first.side.assumptions.has(:feet_dash_inches)
      or second.side.assumptions.has(:feet_dash_inches) {
    assumptions.push(:feet_dash_inches)
  }

  if first.written.label is none and second.written.label is none and axis is some(assumed) {
    assumptions.push(:axis(assumed))
  }

  if (first.written.assumed_mark else second.written.assumed_mark) is some(mark) {
    assumptions.push(:decimal_mark(mark))
  }

  restated = SecondLength { length: second.side.length, unit: second.side.unit }
  Side { ..first.side, axis, assumptions, second: restated }
}
