import sizes { Error, Settings }
import ./helpers { in_inches, only, read }

const no_feet_dash = Settings { unit: :inch, feet_dash_inches: false }

test "6-2 is feet and inches, and that's reported" {
  settings = each(Settings {}, Settings { unit: :centimeter })
  expect read("6-2", settings) == "74 in"
  expect only("6-2", settings).assumptions() == [(0, :feet_dash_inches)]
  expect read(each("6-2 1/2", "6-2-1/2", "6-2.5", "6–2½"), settings) == "74 1/2 in"
  expect read("2-6 x 6-8", settings) == "30 in x 80 in"
  expect read("6-2 x 30 in", settings) == "74 in x 30 in"
}

test "6-2 with a mark needs no setting" {
  reading = only(each("6-2\"", "6-2 ft"), no_feet_dash)
  expect "{reading}" == "74 in" and reading.assumptions().is_empty()
}

test "equal numbers aren't a range" { expect read("6-6 ft") == "78 in" }

test "what may be a range is refused" {
  text = each(
    "6-12",
    "10-20",
    "6-8 ft",
    "6-8 in",
    "6-2 cm",
    "6-2 x 30 cm",
    "6-8 x 30 cm",
    "10-11 x 12 in",
    "2-6 x 80 in",
  )
  expect read(text, in_inches) fails Error { problem: :may_be_range, offset: 0 }
  expect read("6-2", no_feet_dash) fails Error { problem: :may_be_range, offset: 0 }
}

test "1-1/2 has two readings, each with its own assumption" {
  :ambiguous([mixed, as_feet]) = sizes.parse("1-1/2", in_inches) else panic("expected two readings")
  expect "{mixed}" == "1 1/2 in" and mixed.assumptions() == [(0, :unit(:inch))]
  expect "{as_feet}" == "12 1/2 in" and as_feet.assumptions() == [(0, :feet_dash_inches)]
}

test "1-1/2 has one reading if the text or the settings rule the other out" {
  expect read("1-1/2", no_feet_dash) == "1 1/2 in"
  expect read("1-1/2 x 3 in", in_inches) == "1 1/2 in x 3 in"
  expect read("1 1/2", in_inches) == "1 1/2 in"
}

test "a text uses its hyphens in one way" {
  expect read("1-1/2 x 3-1/2", in_inches) == "1 1/2 in x 3 1/2 in or 12 1/2 in x 36 1/2 in"
}

test "with no default unit, 1-1/2 isn't passed off as feet and inches" {
  expect read("1-1/2") fails Error { problem: :missing_unit, offset: 0 }
}
