// Reads sizes as people type them, such as 5 ft 3 1/2 in and 30 x 40 x 2.5 cm, into exact lengths.

pub module

// The text comes from people, so no index or sum may fail on it.
must only panic explicitly

import ./errors
import ./exact/fraction
import ./exact/length
import ./meaning/choices
import ./meaning/overrides { with_overrides }
import ./meaning/pair_rules
import ./meaning/rules
import ./readings
import ./restated
import ./settings as options
import ./syntax/accounts { is_in_one_system, is_list, mark_of }
import ./syntax/grammar { read_phrases }
import ./syntax/marks { settle_marks }
import ./syntax/statements { may_be_list }
import ./syntax/tidying { tidy }
import ./syntax/tokens as lexer { Token, tokenize }

pub type Fraction = fraction.Fraction
pub type Length = length.Length
pub type Unit = length.Unit
pub type Settings = options.Settings
pub type Parsed = readings.Parsed
pub type Reading = readings.Reading
pub type Side = readings.Side
pub type SecondLength = readings.SecondLength
pub type Axis = readings.Axis
pub type UnitSource = readings.UnitSource
pub type Assumption = readings.Assumption
pub type DecimalMark = readings.DecimalMark
pub type Error = errors.Error
pub type Problem = errors.Problem

// Reads a size with any number of sides, which may be stated in two systems. The whole text has to
// be part of the size.
pub fn parse(text: Str, settings: Settings = Settings {}) -> Parsed fails Error {
  claim terminates
  claim if succeeds and result is :ambiguous(several) {
    several.size >= 2 and rules.all_differ(several)
  }

  claim if succeeds {
    every reading in result.readings() {
      pair_rules.is_harmless_twice(reading, settings)
        or (rules.is_harmless_once(reading, settings)
          and rules.is_true_to(reading, tidy(tokenize(text), text), settings))
    }
  }

  // A text that can be one statement is read as one, unless it can be two.
  claim if text.size <= settings.max_bytes and tokenize(text) returns tokens {
    if read_once(tokens, text, settings) returns single {
      if may_be_list(tokens, settings.decimal_mark) {
        succeeds and pair_rules.only_adds_pairs(result.readings(), single.readings(), settings)
      } else if succeeds {
        result == single
          or every reading in result.readings() { pair_rules.is_harmless_twice(reading, settings) }
      } else {
        fails Error { problem: :statements_disagree, .. }
      }
    } else if succeeds {
      every reading in result.readings() { pair_rules.is_harmless_twice(reading, settings) }
    }
  } else {
    fails
  }

  // A list keeps all of its readings, and only those as two statements can come before them.
  claim if text.size <= settings.max_bytes
      and tokenize(text) returns tokens
      and read_once(tokens, text, settings) returns single
      and is_list(tokens) {
    succeeds and pair_rules.only_adds_pairs(result.readings(), single.readings(), settings)
  }

  // A text in one system is never taken for two statements. A hyphen may be that of `6-2`.
  claim if text.size <= settings.max_bytes
      and tokenize(text) returns tokens
      and read_once(tokens, text, settings) returns single
      and is_in_one_system(tokens) {
    succeeds and result == single
  }

  limit = settings.max_bytes
  if text.size > limit {
    fail Error { problem: :too_long(limit), offset: text.first_bytes(limit).size }
  }

  tokens = tokenize(text)
  once = read_once(tokens, text, settings) catch error {
    return restated.read_twice(tokens, text, settings, error)
  }

  restated.prefer_twice(tokens, text, settings, once)
}

// Reads the text as one statement.
fn read_once(written: [Token], text: Str, settings: Settings) -> Parsed fails Error {
  proved require every token in written { mark_of(token) is none }
  claim if succeeds and result is :ambiguous(several) { several.size >= 2 }
  claim if succeeds {
    rules.all_differ(result.readings()) and every reading in result.readings() {
      rules.is_harmless_once(reading, settings)
        and rules.is_true_to(reading, tidy(written, text), settings)
    }
  }

  // The readings are those of the text's phrases, and a text that says enough is never refused.
  claim if tidy(written, text) returns tokens
      and read_phrases(settle_marks(tokens, settings.decimal_mark), text.size) returns phrases {
    all = with_overrides(phrases, settings)
    if succeeds {
      rules.is_answer(result.readings(), all, settings)
        and not rules.has_metric_fraction(all, settings)
    } else {
      rules.has_metric_fraction(all, settings)
        or any phrase in phrases { not rules.is_complete(phrase, settings) }
    }
  } else {
    fails
  }

  tokens = tidy(written, text)
  spec tidied = tokens
  versions = settle_marks(tokens, settings.decimal_mark)
  phrases = with_overrides(read_phrases(versions, text.size), settings)
  parsed = choices.interpret(phrases, settings)
  proof rules.steps_add_up(parsed.readings(), phrases, versions, tidied, settings)
  parsed
}
