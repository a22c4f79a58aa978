// The words and symbols that a size is written with.

import ../exact/length { Unit }
import ../readings { Axis }
import ./tokens { Kind }

// Returns the tokens in a run of letters, each with its text, or none if they aren't known words.
// A label's letter may touch a unit, as in 30cmW and 40Hcm. It has to be a capital, or 500 ml would
// be read as 500 m long.
pub fn split_word(word: Str) -> List<(Kind, Str)>? {
  claim if result is some(found) {
    every part in found { part.0 is not :number(_) }
  }

  // This may be a decimeter, or a depth in meters.
  if word == "Dm" { return none }
  if meaning(word.lower_ascii()) is some(kind) { return [(kind, word)] }
  if split_legend(word) is some(labels) { return labels }

  (front, last) = (word.first_bytes(word.size - 1), word.last_bytes(1))
  if capital_label(last) is some(axis) and unit_named(front.lower_ascii()) is some(unit) {
    return [(:unit(unit), front), (:label(axis), last)]
  }

  (first, rest) = (word.first_bytes(1), word.last_bytes(word.size - 1))
  [(:label(try capital_label(first)), first), (:unit(try unit_named(rest.lower_ascii())), rest)]
}

// LWH is short for L x W x H.
fn split_legend(word: Str) -> List<(Kind, Str)>? {
  var found = List<(Kind, Str)>()
  for at in 0..word.size {
    letter = try word.slice(at, at + 1)
    if at > 0 { found.push((:times, "")) }
    found.push((:label(try capital_label(letter)), letter))
  }

  found
}

fn capital_label(letter: Str) -> Axis? {
  if letter == letter.upper_ascii() { label_named(letter.lower_ascii()) } else { none }
}

fn meaning(word: Str) -> Kind? {
  if unit_named(word) is some(unit) { return :unit(unit) }
  if label_named(word) is some(axis) { return :label(axis) }
  match word {
    "long" => :adjective(:length)
    "wide" => :adjective(:width)
    "high" | "tall" => :adjective(:height)
    "deep" => :adjective(:depth)
    "thick" => :adjective(:thickness)
    "size" | "dimension" | "dimensions" | "dims" | "measurements" => :heading
    "by" => :times
    "and" => :conjunction
    else => none
  }
}

// T isn't here, since it's as often "tall" as "thick".
fn label_named(word: Str) -> Axis? {
  match word {
    "l" | "len" | "length" => :length
    "w" | "width" | "breadth" => :width
    "h" | "ht" | "hgt" | "height" => :height
    "d" | "dp" | "depth" => :depth
    "thk" | "thickness" => :thickness
    "dia" | "diam" | "diameter" => :diameter
    else => none
  }
}

fn unit_named(word: Str) -> Unit? {
  match word {
    "mm" | "mms" | "millimeter" | "millimeters" | "millimetre" | "millimetres" => :millimeter
    "cm" | "cms" | "centimeter" | "centimeters" | "centimetre" | "centimetres" => :centimeter
    "dm" | "decimeter" | "decimeters" | "decimetre" | "decimetres" => :decimeter
    "m" | "meter" | "meters" | "metre" | "metres" => :meter
    "km" | "kilometer" | "kilometers" | "kilometre" | "kilometres" => :kilometer
    "in" | "ins" | "inch" | "inches" => :inch
    "ft" | "foot" | "feet" => :foot
    "yd" | "yds" | "yard" | "yards" => :yard
    else => none
  }
}

// Phones and word processors turn the feet and inch marks into curly quotes.
pub fn symbol(character: Char) -> Kind? {
  match character {
    '\'' | '′' | '’' | '‘' | '´' => :unit(:foot)
    '"' | '\u{2033}' | '”' | '“' => :unit(:inch)
    'x' | 'X' | '×' | '✕' | '*' => :times
    '-' | '\u{2010}'..='\u{2013}' => :hyphen
    ',' => :comma
    ';' => :semicolon
    ':' | '=' => :colon
    '(' | '[' => :open
    ')' | ']' => :close
    '/' => :slash
    'Ø' | 'ø' | '⌀' => :label(:diameter)
    '&' => :conjunction
    else => none
  }
}
