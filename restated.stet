// Reads a size that's stated twice, such as `8x10" / 20x25cm`.

import ./errors { Error, most_telling }
import ./meaning/pair_rules
import ./meaning/pairing
import ./readings { Parsed }
import ./settings { Settings }
import ./syntax/dividers { Divided }
import ./syntax/statements
import ./syntax/tokens { Token }

// `refusal` is why the text can't be one statement. That stands unless it looks like two.
pub fn read_twice(tokens: [Token], text: Str, settings: Settings, refusal: Error) -> Parsed {
  claim if succeeds and result is :ambiguous(several) { several.size >= 2 }
  claim if succeeds {
    every reading in result.readings() { pair_rules.is_harmless(reading, settings) }
  }

  claim if succeeds {
    (made, _) = statements.read_restatements(Divided(tokens, text), settings.decimal_mark)
    result == pairing.interpret(made, settings)
  }

  if not tokens.any(token => token.kind is :open | :slash) { fail refusal }
  divided = Divided(tokens, text)
  (found, errors) = statements.read_restatements(divided, settings.decimal_mark)
  if found.is_empty() and errors.is_empty() { fail refusal }
  if found.is_empty() { fail better_error(most_telling(errors), refusal, divided) }
  pairing.interpret(found, settings) catch error {
    fail better_error(most_telling([error] + errors), refusal, divided)
  }
}

// A slash may only be between two labeled sides, as in `W 80 cm / H 6-8 cm`, and then the error of
// one statement says more. A repeated label is a sign of two, unless it's a slip in a longer list.
fn better_error(twice: Error, once: Error, divided: Divided) -> Error {
  is_restated = divided.has_bracket()
    or divided.divider_offsets().has(once.offset)
    or twice.problem is :different_labels | :statements_disagree
    or (once.problem == :repeated_axis
      and (divided.dividers.size == 1 or divided.has_both_systems()))
  if is_restated { twice } else { once }
}
