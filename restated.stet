// Reads a size that's stated twice, such as `8x10" / 20x25cm`.

import ./errors { Error, most_telling }
import ./meaning/choices
import ./meaning/pair_rules
import ./meaning/pairing
import ./readings { Parsed, Reading }
import ./settings { Settings }
import ./syntax/dividers { Divided }
import ./syntax/statements
import ./syntax/tokens { Token }

// `refusal` is why the text can't be one statement. That stands unless it looks like two.
pub fn read_twice(tokens: [Token], text: Str, settings: Settings, refusal: Error) -> Parsed {
  claim if succeeds and result is :ambiguous(several) { several.size >= 2 }
  claim if succeeds {
    every reading in result.readings() { pair_rules.is_harmless(reading, settings) }
  }

  if not may_be_restated(tokens) and not tokens.any(token => token.kind is :open | :slash) {
    fail refusal
  }

  divided = Divided(tokens, text)
  twice = read_cuts(divided, settings) catch error { fail better_error(error, refusal, divided) }
  twice else fail refusal
}

// `once` is what the text says as one statement. That stands unless it can be cut into two that
// keep every rule but agreement.
pub fn prefer_twice(tokens: [Token], text: Str, settings: Settings, take once: Parsed) -> Parsed {
  if not may_be_restated(tokens) { return once }
  twice = read_cuts(Divided(tokens, text), settings) catch error {
    if error.problem == :statements_disagree { fail error }
    none
  }

  twice else once
}

// This spares most texts the search. A statement such as `6-2` is in feet and inches with no unit.
fn may_be_restated(tokens: [Token]) -> Bool {
  tokens.any(token => token.kind is :unit(unit) and unit.is_metric)
    and tokens.any(
      token => token.kind is :hyphen or (token.kind is :unit(unit) and not unit.is_metric)
    )
}

// Returns the readings of every way to cut the text, or none if it doesn't look like two
// statements.
fn read_cuts(divided: Divided, settings: Settings) -> Parsed? {
  var readings = List<Reading>()
  var (found, errors) = statements.read_restatements(divided, settings.decimal_mark)
  if not found.is_empty() {
    readings = pairing.interpret(found, settings).readings() catch error {
      errors.insert(0, error)
      []
    }
  }

  // Each break is paired by itself, so that the default mark can't drop one for another.
  for cut in statements.find_breaks(divided, settings.decimal_mark) {
    for restatement in statements.read_at_break(divided, cut, settings.decimal_mark) {
      parsed = pairing.interpret([restatement], settings) catch error {
        // If any other rule is broken, there's no sign that this is more than a list of sides.
        if error.problem == :statements_disagree { errors.push(error) }
        continue
      }

      readings.append(parsed.readings())
    }
  }

  if not readings.is_empty() { return choices.distinct(readings) }
  if not errors.is_empty() { fail most_telling(errors) }
  none
}

// A slash may only be between two labeled sides, as in `W 80 cm / H 6-8 cm`, and then the error of
// one statement says more. A repeated label is a sign of two, unless it's a slip in a longer list.
fn better_error(twice: Error, once: Error, divided: Divided) -> Error {
  is_restated = divided.has_bracket()
    or divided.divider_offsets().has(once.offset)
    or twice.problem is :different_labels | :statements_disagree
    or (once.problem == :repeated_axis
      and (divided.dividers.size == 1 or divided.has_both_systems()))
  if is_restated { twice } else { once }
}
