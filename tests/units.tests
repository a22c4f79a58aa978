import sizes { Error, Fraction, Length, Settings, Unit }
import ./helpers { in_cm, only, read }

test "a number and its unit make an exact length" {
  expect only("2.54 cm").sides[0].length == Length(Fraction(1), Unit.inch)
  expect read(".5in") == "1/2 in"
  expect read("007.50 m") == "7.5 m"
  expect read("0 mm") == "0 mm"
  expect read("30.480000000000000000000004 cm") == "30.480000000000000000000004 cm"
}

test "a unit has many spellings" {
  expect read("5" + each("'", "′", "’", " ft", "FT.", " foot", " Feet")) == "5 ft"
  expect read("5" + each("\"", "\u{2033}", "”", "''", "’’", "in", " in.", " inches", "\"."))
    == "5 in"
  expect read("5" + each("m", " metres", "\u{a0}meters")) == "5 m"
}

test "every unit is read by its symbol and its name" {
  unit = each(Unit.all)
  expect read("5 {each(unit.symbol, unit.name)}") == "5 {unit.symbol}"
}

test "sides have many separators" {
  expect read("30cm{each("x", "X", " x ", " × ", "*", " by ")}4in") == "30 cm x 4 in"
  expect read("2cmx.5cm") == "2 cm x 0.5 cm"
}

test "text that isn't a size is refused, with the place" {
  expect read("") fails Error { problem: :expected_number, offset: 0 }
  expect read("3 cm x") fails Error { problem: :expected_number, offset: 6 }
  expect read("3 kg") fails Error { problem: :unknown_word, offset: 2 }
  expect read("3 cm²") fails Error { problem: :unknown_character, offset: 4 }
  expect read("1.2.3 cm") fails Error { problem: :malformed_number, offset: 0 }
  expect read("3 cm 4 cm") fails Error { offset: 5, .. }
  expect read("-3 cm") fails Error { offset: 0, .. }
}

test "the limit on a text's size can be changed, and its error names it" {
  long = "9".repeat(999) + " m"
  expect read(long[1..]) == long[1..]
  expect read(long) fails Error { problem: :too_long(1_000), offset: 1_000 }
  expect read(long, Settings { max_bytes: 1_001 }) == long

  error = Error { problem: :too_long(1_000), offset: 1_000 }
  expect "{error}" == "the text has more than 1000 bytes (max_bytes), at byte 1000"
}

test "the longest text has few readings, however many doubts it has" {
  text = "1m5, 1,200 x 2 m, 3 cm x ".repeat(39) + "1 H 2"
  expect 2 <= sizes.parse(text, Settings { decimal_mark: none }).readings().size <= 64
}

test "a quotation mark isn't a unit" {
  metric = Settings { unit: :centimeter }
  text = each("\"30 cm x 40\"", "'12 x 16'", "“12 x 16”")
  expect read(text, metric) fails Error { problem: :unknown_character, offset: 0 }
}

test "a quotation mark with a space after it isn't a unit either" {
  text = each("\" 30 x 40 \"", "' 30 x 40 '")
  expect read(text, in_cm) fails Error { problem: :unknown_character, offset: 0 }
  expect read("30 x 40 \"", in_cm) == "30 in x 40 in"
}

test "a text that's too long is refused between two characters" {
  expect read("30 × 40 cm", Settings { max_bytes: 4 }) fails Error {
    problem: :too_long(4),
    offset: 3,
  }
}
