// Reads a size that's stated twice, such as `8x10" / 20x25cm`, and decides which answer wins. Each
// row is what a text is as two statements, and each column is what it is as one:
//
//               | a list          | any other size   | refused
//   agreeing    | two, then one   | two              | two
//   disagreeing | one             | the disagreement | the disagreement
//   broken      | one             | one              | the better of the two errors
//   uncut       | one             | one              | its error as one
//
// `prefer_twice` has the first two columns, and `read_twice` has the last.

import ./errors { Error, most_telling }
import ./meaning/choices
import ./meaning/pair_rules
import ./meaning/pairing
import ./meaning/rules
import ./readings { Parsed, Reading }
import ./settings { Settings }
import ./syntax/accounts { is_in_one_system }
import ./syntax/dividers { Divided }
import ./syntax/phrases { Restatement }
import ./syntax/statements { may_be_list }
import ./syntax/tokens { Token }

// What a text is as two statements.
type Twice =
  | agreeing(Parsed)
  | disagreeing(Error)  // They keep every rule but agreement.
  | broken(Error)       // They break some other rule.
  | uncut               // Nothing in the text looks like the start of a second statement.

// `refusal` is why the text can't be one statement.
pub fn read_twice(tokens: [Token], text: Str, settings: Settings, refusal: Error) -> Parsed {
  spec twice = read_cuts(Divided(tokens, text), settings)

  claim if succeeds { twice == :agreeing(result) }
  claim if may_be_restated(tokens) {
    if twice is :agreeing(_) {
      succeeds
    } else if twice is :disagreeing(_) {
      fails Error { problem: :statements_disagree, .. }
    }
  }

  // A text in one system has no reading as two. But if it has a bracket or a slash, the search may
  // still find a better error, as it does for `12 in (1 ft)`.
  if not may_be_restated(tokens) and not tokens.any(token => token.kind is :open | :slash) {
    fail refusal
  }

  divided = Divided(tokens, text)
  match take read_cuts(divided, settings) {
    :agreeing(parsed) => parsed
    :disagreeing(error) => fail error
    :broken(error) => fail better_error(error, refusal, divided)
    :uncut => fail refusal
  }
}

// `once` is what the text says as one statement.
pub fn prefer_twice(tokens: [Token], text: Str, settings: Settings, take once: Parsed) -> Parsed {
  spec found = read_cuts(Divided(tokens, text), settings)

  claim if not may_be_restated(tokens) {
    succeeds and result == old once
  } else if found is :agreeing(parsed) {
    succeeds
      and if may_be_list(tokens, settings.decimal_mark) {
        result is :ambiguous(both) and both == parsed.readings() + (old once).readings()
      } else {
        result == parsed
      }
  } else if found is :disagreeing(_) and not may_be_list(tokens, settings.decimal_mark) {
    fails Error { problem: :statements_disagree, .. }
  } else {
    succeeds and result == old once
  }

  // No better error is needed here, so a text in one system is never searched.
  if not may_be_restated(tokens) { return once }
  twice = read_cuts(Divided(tokens, text), settings)
  if twice is :broken(_) | :uncut { return once }

  is_list = may_be_list(tokens, settings.decimal_mark)
  match take twice {
    :agreeing(parsed) if is_list => :ambiguous(parsed.readings() + once.readings())
    :agreeing(parsed) => parsed
    :disagreeing(error) if not is_list => fail error
    else => once
  }
}

// This spares most texts the search. `6-2` is in feet and inches with no unit, but the hyphen of
// `W-30` is only a dash.
fn may_be_restated(tokens: [Token]) -> Bool {
  claim not (result and is_in_one_system(tokens))

  if not tokens.any(token => token.kind is :unit(unit) and unit.is_metric) { return false }
  for index, token in tokens {
    if token.kind is :unit(unit) and not unit.is_metric { return true }
    if token.kind is :hyphen and tokens.get(index - 1)?.kind is not some(:label(_)) { return true }
  }

  false
}

// Tries every way to cut the text, first at its brackets and slashes and then at each break.
fn read_cuts(divided: Divided, settings: Settings) -> Twice {
  spec by_dividers = statements.read_restatements(divided, settings.decimal_mark).0
  spec by_breaks = statements.read_breaks(divided, settings.decimal_mark)

  claim is_sound(result, settings) and is_from_cuts(result, by_dividers, by_breaks, settings)
  claim if by_dividers.size > 0 { keeps(result, pair_up(by_dividers, settings)) }
  claim every cut in by_breaks { keeps(result, pair_up([cut], settings)) }

  var twice = read_at_dividers(divided, settings)

  // Each break is paired by itself, so that the default mark can't drop one for another.
  cuts = statements.read_breaks(divided, settings.decimal_mark)
  for index, cut in cuts {
    invariant is_sound(twice, settings) and is_from_cuts(twice, by_dividers, by_breaks, settings)
    invariant if by_dividers.size > 0 { keeps(twice, pair_up(by_dividers, settings)) }
    invariant every done in cuts[..index] { keeps(twice, pair_up([done], settings)) }

    twice = with_break(twice, pair_up([cut], settings))
  }

  twice
}

fn read_at_dividers(divided: Divided, settings: Settings) -> Twice {
  spec by_dividers = statements.read_restatements(divided, settings.decimal_mark).0

  claim is_sound(result, settings) and is_from_cuts(result, by_dividers, [], settings)
  claim if by_dividers.size > 0 { keeps(result, pair_up(by_dividers, settings)) }

  (cuts, errors) = statements.read_restatements(divided, settings.decimal_mark)
  if cuts.is_empty() {
    return if errors.is_empty() { :uncut } else { :broken(most_telling(errors)) }
  }

  match take pair_up(cuts, settings) {
    :broken(error) => :broken(most_telling([error] + errors))
    twice => twice
  }
}

fn pair_up(cuts: [Restatement], settings: Settings) -> Twice {
  proved require cuts.size > 0 and every cut in cuts { cut.has_sides() }
  claim is_sound(result, settings)
  claim if pairing.interpret(cuts, settings) returns parsed {
    result == :agreeing(parsed)
  } else if pairing.interpret(cuts, settings) fails Error { problem: :statements_disagree, .. } {
    result is :disagreeing(_)
  } else {
    result is :broken(_)
  }

  parsed = pairing.interpret(cuts, settings) catch error {
    return if error.problem == :statements_disagree { :disagreeing(error) } else { :broken(error) }
  }

  :agreeing(parsed)
}

// Readings come before a disagreement, and the earliest disagreement before any other error. A
// break whose statements are broken adds nothing, since it's no sign of more than a list of sides.
fn with_break(take earlier: Twice, take at_break: Twice) -> Twice {
  claim keeps(result, old at_break)
  claim every cut: Twice {
    if keeps(old earlier, cut) { keeps(result, cut) }
  }

  claim every reading in result.readings() {
    (old earlier).readings().has(reading) or (old at_break).readings().has(reading)
  }

  claim every settings: Settings {
    if is_sound(old earlier, settings) and is_sound(old at_break, settings) {
      is_sound(result, settings)
    }
  }

  match at_break {
    :agreeing(parsed) if earlier is :agreeing(before) =>
      :agreeing(choices.distinct(before.readings() + parsed.readings()))
    :agreeing(_) => at_break
    :disagreeing(_) if earlier is :broken(_) | :uncut => at_break
    else => earlier
  }
}

spec fn Twice.readings(self) -> [Reading] {
  if self is :agreeing(parsed) { parsed.readings() } else { [] }
}

// Says that any readings are different and harmless, and that a disagreement is reported as one.
spec fn is_sound(twice: Twice, settings: Settings) -> Bool {
  match twice {
    :agreeing(parsed) => (if parsed is :ambiguous(several) { several.size >= 2 } else { true })
      and rules.all_differ(parsed.readings())
      and every reading in parsed.readings() { pair_rules.is_harmless_twice(reading, settings) }
    :disagreeing(error) => error.problem == :statements_disagree
    :broken(_) | :uncut => true
  }
}

spec fn is_from_cuts(
  twice: Twice,
  by_dividers: [Restatement],
  by_breaks: [Restatement],
  settings: Settings,
) -> Bool {
  every reading in twice.readings() {
    (by_dividers.size > 0 and pair_up(by_dividers, settings).readings().has(reading))
      or any cut in by_breaks { pair_up([cut], settings).readings().has(reading) }
  }
}

// Says that a cut loses no reading for another's sake, and that its disagreement only gives way to
// a reading.
spec fn keeps(all: Twice, cut: Twice) -> Bool {
  opaque

  match cut {
    :agreeing(parsed) => all is :agreeing(_) and every reading in parsed.readings() {
      any kept in all.readings() { rules.are_same_reading(kept, reading) }
    }
    :disagreeing(_) => all is :agreeing(_) | :disagreeing(_)
    :broken(_) | :uncut => true
  }
}

// A slash may only be between two labeled sides, as in `W 80 cm / H 6-8 cm`, and then the error of
// one statement says more. A repeated label is a sign of two, unless it's a slip in a longer list.
fn better_error(twice: Error, once: Error, divided: Divided) -> Error {
  is_restated = divided.has_bracket()
    or divided.divider_offsets().has(once.offset)
    or twice.problem == :different_labels
    or (once.problem == :repeated_axis
      and (divided.dividers.size == 1 or divided.has_both_systems()))
  if is_restated { twice } else { once }
}
