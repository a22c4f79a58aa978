// Reads sizes as people type them, such as 5 ft 3 1/2 in and 30 x 40 x 2.5 cm, into exact lengths.

pub module

import ./errors
import ./exact/fraction
import ./exact/length
import ./settings as options
import ./syntax/grammar
import ./syntax/tokens

pub type WrittenSide = grammar.WrittenSide

pub type Fraction = fraction.Fraction
pub type Length = length.Length
pub type Unit = length.Unit
pub type Settings = options.Settings
pub type Error = errors.Error
pub type Problem = errors.Problem

// Reads a size with any number of sides. The whole text has to be part of the size.
pub fn parse(text: Str, settings: Settings = Settings {}) -> List<grammar.WrittenSide> fails Error {
  grammar.read_sides(tokens.tokenize(text, settings.max_digits), text.size)
}
