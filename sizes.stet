// Reads sizes as people type them, such as 5 ft 3 1/2 in and 30 x 40 x 2.5 cm, into exact lengths.

pub module

import ./errors
import ./exact/fraction
import ./exact/length
import ./meaning/resolve
import ./readings
import ./settings as options
import ./syntax/grammar
import ./syntax/marks
import ./syntax/tokens

pub type Fraction = fraction.Fraction
pub type Length = length.Length
pub type Unit = length.Unit
pub type Settings = options.Settings
pub type Parsed = readings.Parsed
pub type Reading = readings.Reading
pub type Side = readings.Side
pub type Axis = readings.Axis
pub type UnitSource = readings.UnitSource
pub type Assumption = readings.Assumption
pub type DecimalMark = readings.DecimalMark
pub type Error = errors.Error
pub type Problem = errors.Problem

// Reads a size with any number of sides. The whole text has to be part of the size.
pub fn parse(text: Str, settings: Settings = Settings {}) -> Parsed fails Error {
  versions = marks.settle_marks(tokens.tokenize(text, settings.max_digits), settings.decimal_mark)
  phrases = grammar.read_phrases(versions, text.size)
  distinct(phrases.flat_map(phrase => resolve.all_readings(phrase, settings)))
}

fn distinct(take candidates: List<Reading>) -> Parsed {
  var kept = List<Reading>()
  for reading in take candidates {
    if not kept.any(other => other.says_same_as(reading)) { kept.push(reading) }
  }

  if kept is [only] { :one(only) } else { :ambiguous(kept) }
}
