// Reads a size that's stated twice, such as `8x10" / 20x25cm`.

import ./errors { Error, has_disagreement, most_telling }
import ./meaning/choices
import ./meaning/pair_rules
import ./meaning/pairing
import ./meaning/rules
import ./readings { Parsed, Reading }
import ./settings { Settings }
import ./syntax/accounts { is_in_one_system }
import ./syntax/dividers { Divided }
import ./syntax/phrases { Restatement }
import ./syntax/statements { may_be_list }
import ./syntax/tokens { Token }

// `refusal` is why the text can't be one statement. That stands unless it looks like two.
pub fn read_twice(tokens: [Token], text: Str, settings: Settings, refusal: Error) -> Parsed {
  claim if succeeds and result is :ambiguous(several) { several.size >= 2 }
  claim if succeeds {
    every reading in result.readings() { pair_rules.is_harmless(reading, settings) }
  }

  claim if succeeds { read_cuts(Divided(tokens, text), settings) == result }
  claim if may_be_restated(tokens) {
    if read_cuts(Divided(tokens, text), settings) returns some(_) {
      succeeds
    } else if read_cuts(Divided(tokens, text), settings) fails Error {
      problem: :statements_disagree,
      ..,
    } {
      fails Error { problem: :statements_disagree, .. }
    }
  }

  if not may_be_restated(tokens) and not tokens.any(token => token.kind is :open | :slash) {
    fail refusal
  }

  divided = Divided(tokens, text)
  twice = read_cuts(divided, settings) catch error { fail better_error(error, refusal, divided) }
  twice else fail refusal
}

// `once` is what the text says as one statement. That stands unless it can be cut into two that
// keep every rule but agreement. Even then a list keeps it, after any readings as two.
pub fn prefer_twice(tokens: [Token], text: Str, settings: Settings, take once: Parsed) -> Parsed {
  claim if not may_be_restated(tokens) {
    succeeds and result == old once
  } else if read_cuts(Divided(tokens, text), settings) returns some(twice) {
    succeeds
      and if may_be_list(tokens, settings.decimal_mark) {
        result is :ambiguous(both) and both == twice.readings() + (old once).readings()
      } else {
        result == twice
      }
  } else if not may_be_list(tokens, settings.decimal_mark)
      and read_cuts(Divided(tokens, text), settings) fails Error {
        problem: :statements_disagree,
        ..,
      } {
    fails Error { problem: :statements_disagree, .. }
  } else {
    succeeds and result == old once
  }

  if not may_be_restated(tokens) { return once }
  found = read_cuts(Divided(tokens, text), settings) catch error {
    if error.problem == :statements_disagree and not may_be_list(tokens, settings.decimal_mark) {
      fail error
    }

    none
  }

  twice = found else return once
  if may_be_list(tokens, settings.decimal_mark) {
    :ambiguous(twice.readings() + once.readings())
  } else {
    twice
  }
}

// This spares most texts the search. `6-2` is in feet and inches with no unit, but the hyphen of
// `W-30` is only a dash.
fn may_be_restated(tokens: [Token]) -> Bool {
  claim not (result and is_in_one_system(tokens))

  if not tokens.any(token => token.kind is :unit(unit) and unit.is_metric) { return false }
  for index, token in tokens {
    if token.kind is :unit(unit) and not unit.is_metric { return true }
    if token.kind is :hyphen and tokens.get(index - 1)?.kind is not some(:label(_)) { return true }
  }

  false
}

// Returns the readings of every way to cut the text, or none if it doesn't look like two
// statements.
fn read_cuts(divided: Divided, settings: Settings) -> Parsed? {
  claim if succeeds and result is some(:ambiguous(several)) { several.size >= 2 }
  claim if succeeds and result is some(twice) {
    rules.all_differ(twice.readings())
      and every reading in twice.readings() { pair_rules.is_harmless(reading, settings) }
  }

  claim if succeeds {
    (made, refusals) = statements.read_restatements(divided, settings.decimal_mark)
    breaks = statements.read_breaks(divided, settings.decimal_mark)
    result == pair_cuts(made, refusals, breaks, settings)
  }

  (found, errors) = statements.read_restatements(divided, settings.decimal_mark)
  pair_cuts(found, errors, statements.read_breaks(divided, settings.decimal_mark), settings)
}

// `found` and `refusals` are what the brackets and slashes make of the text.
fn pair_cuts(
  found: [Restatement],
  refusals: [Error],
  breaks: [Restatement],
  settings: Settings,
) -> Parsed? {
  proved require every restatement in found { restatement.has_sides() }
  proved require every restatement in breaks { restatement.has_sides() }
  claim if succeeds and result is some(:ambiguous(several)) { several.size >= 2 }
  claim if succeeds and result is some(twice) {
    rules.all_differ(twice.readings()) and every reading in twice.readings() {
      pair_rules.is_harmless(reading, settings) and is_from_a_cut(reading, found, breaks, settings)
    }
  }

  // No cut loses a reading for another's sake, and a disagreement only gives way to a reading.
  claim if found.size > 0 {
    if pairing.interpret(found, settings) returns parsed {
      succeeds and result is some(twice) and has_all(twice.readings(), parsed)
    } else if pairing.interpret(found, settings) fails Error { problem: :statements_disagree, .. } {
      (succeeds and result is not none) or fails Error { problem: :statements_disagree, .. }
    }
  }

  claim every restatement in breaks {
    if pair_alone(restatement, settings) returns parsed {
      succeeds and result is some(twice) and has_all(twice.readings(), parsed)
    } else if pair_alone(restatement, settings) fails Error { problem: :statements_disagree, .. } {
      (succeeds and result is not none) or fails Error { problem: :statements_disagree, .. }
    }
  }

  var readings = List<Reading>(), errors = copy refusals
  if not found.is_empty() {
    readings = pairing.interpret(found, settings).readings() catch error {
      errors.insert(0, error)
      []
    }
  }

  for index, restatement in breaks {
    invariant every reading in readings {
      pair_rules.is_harmless(reading, settings) and is_from_a_cut(reading, found, breaks, settings)
    }

    invariant every done in breaks[..index] {
      if pair_alone(done, settings) returns made {
        readings.size > 0 and every reading in made.readings() { readings.has(reading) }
      } else if pair_alone(done, settings) fails Error { problem: :statements_disagree, .. } {
        has_disagreement(errors)
      }
    }

    parsed = pair_alone(restatement, settings) catch error {
      // If any other rule is broken, there's no sign that this is more than a list of sides.
      if error.problem == :statements_disagree { errors.push(error) }
      continue
    }

    readings.append(parsed.readings())
  }

  if not readings.is_empty() { return choices.distinct(readings) }
  if not errors.is_empty() { fail most_telling(errors) }
  none
}

// Each break is paired by itself, so that the default mark can't drop one for another.
fn pair_alone(restatement: Restatement, settings: Settings) -> Parsed {
  proved require restatement.has_sides()

  pairing.interpret([restatement], settings)
}

spec fn has_all(kept: [Reading], parsed: Parsed) -> Bool {
  every reading in parsed.readings() {
    any other in kept { rules.agree(other, reading) }
  }
}

spec fn is_from_a_cut(
  reading: Reading,
  found: [Restatement],
  breaks: [Restatement],
  settings: Settings,
) -> Bool {
  (found.size > 0
      and pairing.interpret(found, settings) returns parsed
      and parsed.readings().has(reading))
    or any restatement in breaks {
      pair_alone(restatement, settings) returns parsed and parsed.readings().has(reading)
    }
}

// A slash may only be between two labeled sides, as in `W 80 cm / H 6-8 cm`, and then the error of
// one statement says more. A repeated label is a sign of two, unless it's a slip in a longer list.
fn better_error(twice: Error, once: Error, divided: Divided) -> Error {
  is_restated = divided.has_bracket()
    or divided.divider_offsets().has(once.offset)
    or twice.problem is :different_labels | :statements_disagree
    or (once.problem == :repeated_axis
      and (divided.dividers.size == 1 or divided.has_both_systems()))
  if is_restated { twice } else { once }
}
