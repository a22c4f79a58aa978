// Every word and symbol that the package knows, written out again with what it has to mean.

import sizes { Axis, Error, Unit }
import ./helpers { read }

const units: List<(Unit, Text)> = [
  (:millimeter, "mm mms millimeter millimeters millimetre millimetres"),
  (:centimeter, "cm cms centimeter centimeters centimetre centimetres"),
  (:decimeter, "dm decimeter decimeters decimetre decimetres"),
  (:meter, "m meter meters metre metres"),
  (:kilometer, "km kilometer kilometers kilometre kilometres"),
  (:inch, "in ins inch inches \" \u{2033} ” “ '' ′′ ’’ ‘’ ´´"),
  (:foot, "ft foot feet ' ′ ’ ‘ ´"),
  (:yard, "yd yds yard yards"),
]

const labels: List<(Axis, Text)> = [
  (:length, "l len length"),
  (:width, "w width breadth"),
  (:height, "h ht hgt height"),
  (:depth, "d dp depth"),
  (:thickness, "thk thickness"),
  (:diameter, "dia diam diameter Ø ø ⌀"),
]

const adjectives: List<(Axis, Text)> = [
  (:length, "long"),
  (:width, "wide"),
  (:height, "high tall"),
  (:depth, "deep"),
  (:thickness, "thick"),
]

const headings = "size dimension dimensions dims measurements"

fn spellings(words: Str) -> List<Text> {
  words.words().list().flat_map(word => [copy word, word.upper_ascii()])
}

test "each spelling of a unit means that unit" {
  for (unit, words) in units {
    for word in spellings(words) { expect read("5 {word}") == "5 {unit.symbol}" }
  }
}

test "each spelling of a label means that axis, on either side of its number" {
  for (axis, words) in labels {
    for word in spellings(words) {
      expect read("{word} 5 cm") == "{axis.name} 5 cm"
      expect read("5 cm {word}") == "{axis.name} 5 cm"
    }
  }
}

test "a label's capital that touches a unit is never read as another word" {
  for letter in ["L", "W", "H", "D"] {
    for (_, words) in units {
      for unit in words.words() {
        apart = read("5 {unit} {letter}")
        is_volume = "{unit}{letter}" == "mL"
        expect (read("5{unit}{letter}") catch _ { "refused" })
          == if is_volume { "refused" } else { copy apart }

        // Dm is the only such pair that spells a unit too.
        joined = read("5{letter}{unit}") catch _ { "refused" }
        expect joined == if "{letter}{unit}" == "Dm" { "refused" } else { apart }
      }
    }
  }
}

test "each adjective means its axis, and only follows its number" {
  for (axis, words) in adjectives {
    for word in spellings(words) {
      expect read("5 cm {word}") == "{axis.name} 5 cm"
      expect read("{word} 5 cm") fails Error { problem: :expected_number, offset: 0 }
    }
  }
}

test "each heading, joint and bracket does its own job" {
  for word in spellings(headings) { expect read("{word} 2 m") == "2 m" }

  for word in spellings("x × ✕ * by ;") { expect read("2 m {word} 3 cm") == "2 m x 3 cm" }
  for word in spellings(", and &") { expect read("2 m {word} 3 cm") == "203 cm or 2 m x 3 cm" }
  for word in spellings("- \u{2010} \u{2011} \u{2012} \u{2013}") {
    expect read("6{word}2") == "74 in"
  }

  for word in spellings(": =") { expect read("2 W{word} 3 m") == "2 m x width 3 m" }
  for word in spellings("(W) [W]") { expect read("2 m {word}") == "width 2 m" }
}

test "a period after any word before a number ends that word, and is never a decimal point" {
  known = units.map(row => row.1) + labels.map(row => row.1) + [copy headings]
  for word in known.flat_map(spellings) {
    if not word[0].is_letter() { continue }
    expect read("{word}. 30 x 4 cm") == read("{word} 30 x 4 cm")
    expect read("{word}.30 x 4 cm") fails Error { problem: :malformed_number, offset }
      and offset == word.size
  }
}

fn answer(text: Str) -> Text {
  read(text) catch error { "refused at {error.offset}: {error.problem}" }
}

test "a 2 or 3 on the end of a unit's word is an exponent, if the word stands apart" {
  front = each("12 ", "12.5 ", "1 1/2 ", "12\u{a0}", "W: 12 ", "4 in x 12 ", "4 km, 12 ")
  for word in units.flat_map(row => spellings(row.1)) {
    if not word[0].is_letter() { continue }
    for back in ["2", "3", "2.", "3 x 4 in", "2, 4 in", "2 H 4 in"] {
      expect answer("{front}{word}{back}")
        == "refused at {front.size}: this may be an area or a volume"
    }
  }
}

test "any other number on the end of a unit is read as it is after a space" {
  for word in units.flat_map(row => spellings(row.1)) {
    for space in ["", "-", " "] {
      var backs: List<Text> = ["1", "4", "02", "20", "2.5", "2 1/2", "2½", "2in", "3 mm", "2-inch"]
      if space != " " or not word[0].is_letter() { backs.extend(["2", "3"]) }
      for back in backs {
        // This mark would open a quotation.
        if space == "-" and not word[0].is_letter() { continue }

        // The space in front keeps the offsets equal.
        expect answer(" 6{space}{word}{back}") == answer("6{space}{word} {back}")
      }
    }
  }

  expect read("30 x cm2") == "30 cm x 2 cm"
}

test "each character for a fraction has its value" {
  found = "¼½¾⅐⅑⅒⅓⅔⅕⅖⅗⅘⅙⅚⅛⅜⅝⅞".char_list().map(fraction => read("{fraction} in"))
  expect found.join(" ").replace(" in", "")
    == "1/4 1/2 3/4 1/7 1/9 1/10 1/3 2/3 1/5 2/5 3/5 4/5 1/6 5/6 1/8 3/8 5/8 7/8"
  expect read("¹²³⁴⁵⁶⁷⁸⁹⁰/1234567891 in") == "1234567890/1234567891 in"
  expect read("¹/₁₂₃₄₅₆₇₈₉₀ in") == "1/1234567890 in"
}

test "no other short word is read as a unit or a label" {
  known =
    Set.of((units.map(row => row.1) + labels.map(row => row.1) + ["by and"]).flat_map(spellings))
  letters = "abcdefghijklmnopqrstuvwyz".char_list().map(letter => "{letter}")
  for first in letters {
    for second in letters + [""] {
      for third in letters + [""] {
        word = first + second + third
        if known.has(word) { continue }
        expect read("5 {word}") fails Error { problem: :unknown_word, offset: 2 }
      }
    }
  }
}
