// The words and symbols that a size is written with.

import ../exact/length { Unit }
import ./tokens { Kind }

// Returns the tokens in a run of letters, or none if it isn't made of known words. People leave out
// the spaces around an x, as in 30cmx40cm, and no known word has an x in it.
pub fn split_letters(letters: Str) -> List<(Kind, Size)>? {
  var found = List<(Kind, Size)>()
  for index, word in letters.split_in(times_letters).list() {
    if index > 0 { found.push((:times, 1)) }
    if not word.is_empty() { found.push((try meaning(word.lower_ascii()), word.size)) }
  }

  found
}

const times_letters = ascii_set("xX")

fn meaning(word: Str) -> Kind? {
  if unit_named(word) is some(unit) { return :unit(unit) }
  match word {
    "by" => :times
    "and" => :conjunction
    else => none
  }
}

fn unit_named(word: Str) -> Unit? {
  match word {
    "mm" | "mms" | "millimeter" | "millimeters" | "millimetre" | "millimetres" => :millimeter
    "cm" | "cms" | "centimeter" | "centimeters" | "centimetre" | "centimetres" => :centimeter
    "dm" | "decimeter" | "decimeters" | "decimetre" | "decimetres" => :decimeter
    "m" | "meter" | "meters" | "metre" | "metres" => :meter
    "km" | "kilometer" | "kilometers" | "kilometre" | "kilometres" => :kilometer
    "in" | "ins" | "inch" | "inches" => :inch
    "ft" | "foot" | "feet" => :foot
    "yd" | "yds" | "yard" | "yards" => :yard
    else => none
  }
}

// Phones and word processors turn the feet and inch marks into curly quotes.
pub fn symbol(character: Char) -> Kind? {
  match character {
    '\'' | '′' | '’' | '‘' | '´' => :unit(:foot)
    '"' | '\u{2033}' | '”' | '“' => :unit(:inch)
    '×' | '✕' | '*' => :times
    '-' | '\u{2010}'..='\u{2013}' => :hyphen
    ',' => :comma
    ';' => :semicolon
    '&' => :conjunction
    else => none
  }
}
