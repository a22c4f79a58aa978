// Reads sizes as people type them, such as 5 ft 3 1/2 in and 30 x 40 x 2.5 cm, into exact lengths.

pub module

// The text comes from people, so no index or sum may fail on it.
must only panic explicitly

import ./errors
import ./exact/fraction
import ./exact/length
import ./meaning/choices
import ./meaning/rules
import ./readings
import ./settings as options
import ./syntax/grammar
import ./syntax/marks
import ./syntax/tokens

pub type Fraction = fraction.Fraction
pub type Length = length.Length
pub type Unit = length.Unit
pub type Settings = options.Settings
pub type Parsed = readings.Parsed
pub type Reading = readings.Reading
pub type Side = readings.Side
pub type Axis = readings.Axis
pub type UnitSource = readings.UnitSource
pub type Assumption = readings.Assumption
pub type DecimalMark = readings.DecimalMark
pub type Error = errors.Error
pub type Problem = errors.Problem

// Reads a size with any number of sides. The whole text has to be part of the size.
pub fn parse(text: Str, settings: Settings = Settings {}) -> Parsed fails Error {
  claim terminates
  claim if succeeds {
    every reading in result.readings() { rules.is_harmless(reading, settings) }
  }

  limit = settings.max_bytes
  if text.size > limit { fail Error { problem: :too_long(limit), offset: limit } }
  versions = marks.settle_marks(tokens.tokenize(text), settings.decimal_mark)
  choices.interpret(grammar.read_phrases(versions, text.size), settings)
}
