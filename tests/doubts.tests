// Texts with several doubts at once, whose readings are put together from those of their parts.

import sizes { DecimalMark, Error, Problem, Settings }
import ./helpers { no_mark, printed, read, readings_if_any, readings_of }

// Each doubt is settled by one habit of the writer's.
type Habit = keeps_unit | splits_at_commas | leads_with_labels | uses_decimal_comma

table Part     | text: Str       | habit: Habit?       | usual: Str           | other: Str {
  plain        | "4 in"          | none                | "4 in"               | ""
  compound     | "6'2\""         | none                | "74 in"              | ""
  short_tail   | "1m5"           | :keeps_unit         | "105 cm"             | "1.5 m"
  half         | "5 ft 1/2"      | :keeps_unit         | "60 1/2 in"          | "5 1/2 ft"
  comma        | "2 m, 30 cm"    | :splits_at_commas   | "230 cm"             | "2 m x 30 cm"
  conjunction  | "1 yd and 2 ft" | :splits_at_commas   | "5 ft"               | "1 yd x 2 ft"
  label        | "6 cm H 7 cm"   | :leads_with_labels  | "height 6 cm x 7 cm" | "6 cm x height 7 cm"
  grouped      | "1,200 mm"      | :uses_decimal_comma | "1200 mm"            | "1.2 mm"
  three_places | "1.250 km"      | :uses_decimal_comma | "1.25 km"            | "1250 km"
}

fn expected_readings(parts: [Part], mark: DecimalMark?) -> Set<Text> {
  var writers: List<List<Habit>> = [if mark == :comma { [:uses_decimal_comma] } else { [] }]
  for habit in Habit.all {
    if habit == :uses_decimal_comma and mark is not none { continue }
    writers.append(writers.map(habits => habits + [habit]))
  }

  Set.of(writers.map(habits => {
    parts
      .map(part => if habits.any(habit => part.habit == habit) { part.other } else { part.usual })
      .join(" x ")
  }))
}

test "a text has one reading for each combination of the habits that it leaves in doubt" {
  mark: DecimalMark? = each(none, :point, :comma)
  for chosen in 1..1 << Part.all.size {
    parts = Part.all.filter(part => (chosen >> Int(part)) & 1 == 1)
    text = parts.map(part => part.text).join(" x ")
    found = printed(readings_of(text, Settings { decimal_mark: mark }))
    expected = expected_readings(parts, mark)
    expect Set.of(found) == expected and found.size == expected.size
    expect found[0] == expected.keys()[0]
  }
}

test "with no default mark, a text has the readings of both marks" {
  text = "5 ft{each(" ", ", ")}{each("1.125", "1,125")} in x {each("6 ft, 3 in", "2 m, 3 cm")}"
  var expected = Set<Text>()
  for mark in DecimalMark.all {
    expected.extend(printed(readings_if_any(text, Settings { decimal_mark: mark })))
  }

  expect Set.of(printed(readings_of(text, no_mark))) == expected
}

test "a comma between two sides isn't counted as one between feet and inches" {
  expect read(each("6-2 ft, 5 ft, 3 in", "ft, 6 ft 2 in x 5 ft, 3 in"))
    == "74 in x 63 in or 74 in x 5 ft x 3 in"
}

test "a comma or an and that can only separate sides doesn't settle another" {
  joint = each(", ", " and ")
  expect read("2 m, 30 cm x 4 in{joint}5 in") == "230 cm x 4 in x 5 in or 2 m x 30 cm x 4 in x 5 in"
  expect read("2 m, 30 cm x 4 in{joint}5") == "230 cm x 4 in x 5 in or 2 m x 30 cm x 4 in x 5 in"
}

test "a habit that part of the text can't be read in gives no reading" {
  expect read("1m5 x 5 ft 3/2") == "105 cm x 61 1/2 in"
  expect read("1 m W 2 m x 3 m H 4 m D") == "width 1 m x 2 m x height 3 m x depth 4 m"
}

test "a plain number after a comma may be a side, though another comma is within a length" {
  expect read("L 5 ft, 3 in, W 2 ft, 4 high")
    .starts_with("length 63 in x width 2 ft x height 4 ft or ")
}

// With an x these are no lists, so metric sides after feet and inches are only a second statement.
const restated: List<(Text, Text)> = [
  ("5 ft, 3 in x 6 ft", "4 x 1 m, 20 cm"),
  ("5 ft, 3 in x 6 ft", "4, 1 m, 20 cm"),
  ("5 ft, 3 in, 6 ft", "4 x 1 m, 20 cm"),
  ("5 ft and 3 x W 2 ft", "4 x 1 m, 20 cm"),
  ("5 ft and 3 x W 2 ft", "4, 1 m, 20 cm"),
  ("5 ft and 3, W 2 ft", "4 x 1 m, 20 cm"),
  ("1 yd\n2 ft", "4 x 1 m, 20 cm"),
]

test "a comma before a second statement that disagrees is refused as a semicolon is" {
  (front, last) = each(restated)
  expect read(front + each(", ", "; ") + last) fails error
    and error == Error { problem: :statements_disagree, offset: front.size + 2 }
}

test "a comma before a plain number has every reading that a semicolon has" {
  for front in [
    "2 m, 30 cm",
    "5 ft, 3 in x 6 ft",
    "5 ft, 3 in, 6 ft",
    "5 ft and 3 x W 2 ft",
    "5 ft and 3, W 2 ft",
    "1 yd\n2 ft",
    "1m5 x 2 m",
  ] {
    for last in ["4", "1/2", "4 high", "4 H 5", "4 x 1 m, 20 cm", "4, 1 m, 20 cm"] {
      if restated.has((front, last)) { continue }
      with_comma = printed(readings_of("{front}, {last}"))
      expect printed(readings_of("{front}; {last}")).all(reading => with_comma.has(reading))
    }
  }
}

test "a fraction or an area is refused at its place, though the usual habit doesn't fit the text" {
  front = each("L 8 ft, 4 in dia x ", "4 m and 6-2 ft x ", "5 m 1,200 x ")
  (last, problem, at) = each(("11/2 in", Problem.doubtful_fraction, 0), ("8 m2", :may_be_area, 2))
  expect read("{front}8 m", no_mark) succeeds
  expect read("{front}{last}", no_mark) fails error
    and error == Error { problem, offset: front.size + at }
}
