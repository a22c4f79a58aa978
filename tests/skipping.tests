// No part of a text is skipped.

import sizes { Error, Problem, Reading, Settings }
import ./helpers { printed, read, readings_if_any }

test "a unit before a number that has another is refused" {
  text = each("30 x cm 40 in", "30 x cm 40 W in", "30 x cm 5 ft 3 in", "30 x cm 6-2 in")
  expect read(text) fails Error { problem: :unused_unit, offset: 5 }
  expect read(each(" cm 40 in", " cm, 30 in x 40 in")) fails Error {
    problem: :unused_unit,
    offset: 1,
  }

  expect read("W cm 40 in") fails Error { problem: :unused_unit, offset: 2 }
  expect read("30 x Wcm 40 in") fails Error { problem: :unused_unit, offset: 6 }
  expect read("30 in H cm 50 in") fails Error { problem: :unused_unit, offset: 8 }
}

test "a unit before a number is read if a side takes it" {
  expect read(each("30 x cm 40", "30 x cm 40 cm", "cm 30 cm x 40 cm")) == "30 cm x 40 cm"
  expect read("cm 30 in x 40") == "30 in x 40 cm"
  expect read("W ({each("ft", "in")}) 5 ft 3 in") == "width 63 in"
  expect read("W (in) 1-1/2 x H (ft) 6-2") == "width 1 1/2 in x height 74 in"
}

test "a form's prompt gives way to the unit in its answer" {
  expect read(each("Width (cm): 2 m", "Width (cm) - 2 m")) == "width 2 m"
  expect read(each("Size (cm) 2 m x 3 m", "cm: 2 m x 3 m")) == "2 m x 3 m"
  expect read(each("2 m x 3 m (W x H, cm)", "cm WxH 2 m x 3 m")) == "width 2 m x height 3 m"
}

test "a minus sign before a unit isn't skipped" {
  expect read("30 x -cm 40") fails Error { problem: :expected_number, offset: 5 }
}

test "an inch isn't dropped along with the preposition after it" {
  metric = Settings { unit: :millimeter }
  expect read("12{each(" in", " in.", "in", "\"")} in diameter", metric) == "diameter 12 in"
  expect read("5 ft 3 in in height", metric) == "height 63 in"
  expect read("Size in in (WxH): 30 x 40", metric) == "width 30 in x height 40 in"
  expect read("30 in in cm", metric) fails Error { problem: :expected_separator, offset: 9 }
}

test "an inch isn't taken for a preposition before a second unit" {
  text = each("400in cm", "4 in. cm", "4 in (cm)", "4 (in)cm", "400 in'")
  expect read(text) fails Error { problem: :expected_separator, offset: 6 }
  expect read(each("40 in cm", "40 in\u{a0} cm", "40(in cm)", "Size in (cm): 40")) == "40 cm"
  expect read("40in\"") == "40 in"
}

test "what may be a decimal point isn't skipped as a unit's period" {
  text = each("     cm.5", "30 x in.5", "30 W cm.5 H", "300 Wcm.5 H")
  expect read(text) fails Error { problem: :malformed_number, offset: 7 }
  expect read(each("5ft.3in", "5-ft.3in")) == "63 in"
  expect read("cm. .5") == "0.5 cm"
}

// Each word of a sample can be replaced, and another can be put before it or after it.
const samples: List<Text> = [
  "6",
  "6 ft",
  "6 x 2",
  "6 m x 2 cm",
  "6 ft 2 1/2 inch",
  "6 m 20",
  "6 m , 2 cm",
  "6 ft and 1/2",
  "6 - 2",
  "6 - 1/2 x 2",
  "W 6 H 2 m",
  "6 W x 2 H m",
  "6 m x 2 H 20 cm",
  "6 - ft - tall",
  "W : 6 ft ; H - 2",
  "m 6 x 2",
  "Size m : 6 x 2",
  "W x H : 6 x 2 ft",
  "6 x 2 ft W x H",
  "6 x 2 ( W / H , m )",
  "6 ft in W",
  "6 x 2 in m",
]

const insertions: List<Text> = [
  "2", "1/2", "ft", "inch", "in", "m", "cm", "W", "L", "tall", "x", "-", ",", "and", ":", "/",
]

// Returns a word of the same kind that no sample has.
table stand_in(word: Str) -> Str? {
  "6" or "2" or "20"            => "7"
  "1/2"                         => "1/3"
  "ft" or "inch" or "m" or "cm" => "km"
  "W" or "H" or "L"             => "D"
  "tall"                        => "deep"
  else                          => none
}

fn is_unit(word: Str) -> Bool { stand_in(word) == "km" or word == "in" }

// A unit may give way in a prompt, which is a caption or a label with a colon or a dash after it.
fn may_be_prompt(words: [Text], at: Size) -> Bool {
  is_outside = [words[..at], words[at..]].any(part => not part.any(word => word[0].is_digit()))
  text = words.join(" ")
  has_caption = ["Size", ":", "W x H", "W / H"].any(mark => text.contains(mark))
  follows_label = words.get(at - 1) is some("W" | "H" | "L")
  (is_outside and has_caption) or (follows_label and words.get(at + 1) is some(":" | "-"))
}

// Each statement may have a caption of its own.
fn may_be_statements_prompt(words: [Text], at: Size) -> Bool {
  from = words[..at].find_last_where(word => word is "(" | "/") else 0
  to = at + (words[at..].find_where(word => word is "(" | "/" | ")") else words.size - at)
  may_be_prompt(words[from..to], at - from)
    or (words[..at].find_last_where(word => word == ",") is some(comma)
      and may_be_prompt(words[comma..], at - comma))
}

const in_yards = Settings { unit: :yard }

fn read_words(words: [Text]) -> List<Reading> { readings_if_any(words.join(" "), in_yards) }

// Returns the words that could be replaced and leave some reading as it was.
fn idle_words(words: [Text], is_restated: Bool = false) -> List<Text> {
  before = printed(read_words(words))
  var idle = List<Text>()
  if before.is_empty() { return idle }
  for at, word in words {
    if is_unit(word) and may_be_prompt(words, at) { continue }
    if is_unit(word) and is_restated and may_be_statements_prompt(words, at) { continue }
    var changed = copy words
    changed[at] = stand_in(word) else continue
    if read_words(changed).any(reading => before.has("{reading}")) {
      idle.push("{word} in {words.join(" ")}")
    }
  }

  idle
}

fn words_of(sample: Str) -> List<Text> { sample.words().map(word => copy word) }

fn with_insertions(words: [Text]) -> List<List<Text>> {
  var all = List<List<Text>>()
  for at in 0..=words.size {
    for word in insertions { all.push(words[..at] + [word] + words[at..]) }
  }

  all
}

test "every number, unit and label of a text has an effect on each of its readings" {
  set_time_limit(120s)
  sample = words_of(each(samples))
  expect not read_words(sample).is_empty()
  for once in with_insertions(sample) {
    for words in [sample, once] + with_insertions(once) {
      expect idle_words(words) == []

      // The default is only for a text with no unit.
      if words.any(word => is_unit(word)) {
        expect read_words(words)
          .flat_map(reading => reading.assumptions())
          .all(((_, made)) => made is not :unit(_))
      }
    }
  }
}

test "an unknown word or character is refused at its place, wherever it stands" {
  sample = words_of(each(samples))
  for at in 0..=sample.size {
    front = sample[..at].join(" ") + " "
    for (junk, problem) in [("kg", Problem.unknown_word), ("é", :unknown_character)] {
      expect read("{front}{junk} {sample[at..].join(" ")}") fails error
        and error == Error { problem, offset: front.size }
    }
  }
}

test "an inch in brackets, or with a period, isn't dropped as a preposition" {
  expect read("Size (in) (cm): 30 x 40") fails Error { problem: :expected_number, offset: 14 }
  expect read(each("30 cm (in) H", "30 cm  in. H")) fails Error {
    problem: :expected_separator,
    offset: 7,
  }
}

test "an in that can't be a preposition is read as inch is" {
  short = each("(in)", "[in]", "in.", "Win", "inW", "(W, in)")
  long = short.replace("in", "inch")
  sample = words_of(each(samples))
  for words in [sample] + with_insertions(sample) {
    for at in 0..=words.size {
      // One inch may be dropped for another, which loses nothing.
      before = words[..at].last_where(word => word is not ("(" | ")"))
      after = words[at..].first_where(word => word is not ("(" | ")"))
      if before is some("in" | "inch") or after is some("in" | "inch") { continue }

      expect read_words(words[..at] + [short] + words[at..])
        == read_words(words[..at] + [long] + words[at..])
    }
  }
}

test "quotes around a size never change what it's read as" {
  (open, close) = each(("\"", "\""), ("'", "'"), ("“", "”"), ("‘", "’"), ("''", "''"), ("\"", ""))
  front = each("", "Size: ", "L ", "9 L x ", "9 L\n")
  for sample in samples + ["(6 x 2)"] {
    unquoted = readings_if_any(front + sample, in_yards)
    quoted = readings_if_any(front + open + sample + close, in_yards)
    expect quoted.is_empty() or quoted == unquoted
  }
}

test "a feet or inch mark that begins a text is refused there, whatever follows it" {
  mark = each("\"", "\u{2033}", "”", "“", "''", "'", "′", "’", "‘", "´")
  front = each("", " ", "\n\u{a0}")
  for gap in ["", " ", "\t", "\n", ": ", ", ", "-", ") "] {
    for sample in samples + [""] {
      for close in ["", mark, " {mark}"] {
        expect read("{front}{mark}{gap}{sample}{close}") fails error
          and error == Error { problem: :unknown_character, offset: front.size }
      }
    }
  }
}

test "a mark that can't open a quotation is a unit" {
  text = each("30\"W 40\"H", "30 \"W x 40 H", "30W\"40H", "W\" 30 x H 40", "Size (\"): 30W x 40H")
  expect read(text) == "width 30 in x height 40 in"
  expect read("(30 x 40)\"WxH") == "width 30 in x height 40 in"
  expect read("5 '3") == "63 in"
  expect read(each("(\") 30 x 40", "Size: \" 30 x 40 \"")) == "30 in x 40 in"
}

test "the period of Dims. isn't a decimal point" {
  expect read("Dims.30 x 40 cm") fails Error { problem: :malformed_number, offset: 4 }
  expect read("Dims. 30 x 40 cm") == "30 cm x 40 cm"
}

const restated_samples: List<Text> = [
  "6 ft ( 2 m )",
  "6 ft / 2 m W",
  "6 x 6 ft ( 2 x 2 m ) W x H",
  "W 6 ft ( 2 m ) H 6 ft / 2 m",
  "2 m ( 6 ft ) in W , 2 m ( 6 ft ) tall",
]

test "every number, unit and label of a size that's stated twice has an effect too" {
  set_time_limit(120s)
  sample = words_of(each(restated_samples))
  expect not read_words(sample).is_empty()
  for once in with_insertions(sample) {
    for words in [sample, once] + with_insertions(once) {
      expect idle_words(words, is_restated: true) == []
    }
  }
}
