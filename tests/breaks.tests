// A second statement that follows a comma, a semicolon or a new line. The readings that such a
// text has as a list of sides are left to lists.tests.

import sizes { Problem, Settings }
import ./helpers { in_cm, only, plain, printed_plain, read, readings_of, refusal, stated_twice }

test "a comma, a semicolon or a new line may come before the second statement" {
  joint = each(", ", ",", " , ", "; ", ";", "\n", "\r\n", "\u{2028}", ",\n", "\n;", ".\n\n")
  text = "8 x 10 in{joint}20 x 25 cm"
  expect plain(text) == "8 in (20 cm) x 10 in (25 cm)"

  reading = only(text, Settings { unit: :centimeter, axes: [:width, :height] })
  expect "{reading}" == "width 8 in (20 cm) x height 10 in (25 cm)"
  expect reading.assumptions() == [(0, :axis(:width)), (1, :axis(:height))]
}

test "both lengths come back as they're written" {
  expect plain("29 × 36 1/4 in.; 73.7 × 92.1 cm") == "29 in (73.7 cm) x 36 1/4 in (92.1 cm)"
  expect plain("73,7 x 92,1 cm, 29 x 36 1/4 in") == "73.7 cm (29 in) x 92.1 cm (36 1/4 in)"
}

test "the break may follow a number, but a comma between digits is part of the number" {
  expect plain("14'9 x 10'6{each(", ", ";", "\n")}4.50m x 3.20m")
    == "177 in (4.5 m) x 126 in (3.2 m)"
  expect plain("Size (cm): 30 x 40\n12 x 16 in") == "30 cm (12 in) x 40 cm (16 in)"
  expect only(each("6-2, 188 cm", "188 cm, 6-2"), in_cm).assumptions() == [(0, :feet_dash_inches)]
  expect plain("30 cm x 40,12 x 16 cm") == "30 cm x 40.12 cm x 16 cm"
  expect refusal("14'9 x 10'6,4.50m x 3.20m") == (:malformed_number, 10)
}

test "labels, legends and captions are as they are with brackets" {
  text = each(
    "80 x 202 cm; 31.5 x 79.5 in (W x H)",
    "W 80 x H 202 cm\nW 31.5 x H 79.5 in",
    "80 x 202 cm (W x H), 31.5 x 79.5 in",
    "W 80 cm / H 202 cm, W 31.5 in / H 79.5 in",
    "80 x 202, 31.5 x 79.5 in (W x H, cm)",
    "80 x 202 (W x H, cm)\n31.5 x 79.5 (W x H, in)",
  )
  expect plain(text) == "width 80 cm (31 1/2 in) x height 202 cm (79 1/2 in)"
  expect plain("Size (cm): 30 x 40\nSize (in): 12 x 16") == "30 cm (12 in) x 40 cm (16 in)"
  expect read("80 cm wide, 202 cm, 31.5 in, 79.5 in high")
    == "width 80 cm (31 1/2 in) x height 202 cm (79 1/2 in)"
      + " or width 80 cm x 202 cm x 31 1/2 in x height 79 1/2 in"
}

test "a legend at the very end may be the second statement's own" {
  expect plain("30 x 40 cm, 12 x 16 (W x H, in)") == "width 30 cm (12 in) x height 40 cm (16 in)"
}

test "each statement may have breaks and brackets of its own" {
  text =
    each("(30 x 40) cm, (12 x 16) in", "(30 x 40 cm)\n(12 x 16) in", "(30 x 40 cm, 12 x 16 in)")
  expect plain(text) == "30 cm (12 in) x 40 cm (16 in)"
  for (list, twice) in [
    ("30, 40 cm, 12, 16 in", "30 cm (12 in) x 40 cm (16 in)"),
    ("30 cm; 40; 12; 16 in", "30 cm (12 in) x 40 cm (16 in)"),
    ("30 cm\n40 cm\n12 in\n16 in", "30 cm (12 in) x 40 cm (16 in)"),
    ("1 m, 60 cm, 5 ft, 3 in", "160 cm (63 in)"),
    ("1 m, 3 ft 1/2", "1 m (36 1/2 in) or 1 m (3 1/2 ft)"),
  ] {
    expect printed_plain(stated_twice(readings_of(list, in_cm))).join(" or ") == twice
  }
}

test "statements that disagree are refused at the second length" {
  for (text, offset) in [
    ("8 x 10 in, 20 x 52 cm", 16),
    ("30 x 40 cm; 16 x 12 in", 12),
    ("Size (cm): 30 x 40\nSize (in): 12 x 61", 35),
    ("30 x 40 cm; 12 x 61 in (W x H)", 17),
  ] {
    expect refusal(text) == (:statements_disagree, offset)
  }
}

test "a text whose halves break any other rule is one statement" {
  for (text, expected) in [
    ("30, 40, 50 cm", "30 cm x 40 cm x 50 cm"),
    ("5 ft, 3 in", "63 in"),
    ("30 x 40 cm, 2 in deep", "30 cm x 40 cm x depth 2 in"),
    ("30 x 40 cm, 50 x 70 cm", "30 cm x 40 cm x 50 cm x 70 cm"),
    ("W 12 in, H 50 cm", "width 12 in x height 50 cm"),
    ("30 x 40 cm, 12 in", "30 cm x 40 cm x 12 in"),
    ("2 m x 1 in thick", "2 m x thickness 1 in"),
    ("L 2 m, 1 in thick", "length 2 m x thickness 1 in"),
    ("30 x 40, 12 x 16 in", "30 in x 40 in x 12 in x 16 in"),
    ("12 in, 30 cm, 300 mm", "12 in x 30 cm x 300 mm"),
    ("30 cm, 12 in (W x H)", "width 30 cm x height 12 in"),
    ("30 cm and 12 in", "30 cm x 12 in"),
    // Second lengths that come side by side need brackets or a slash.
    ("8 in, 20 cm x 10 in, 25 cm", "8 in x 20 cm x 10 in x 25 cm"),
  ] {
    expect plain(text) == expected
  }
}

test "a refused text whose halves break any other rule keeps its reason" {
  for (text, problem, offset) in [
    ("W 30 cm, W 12 x 16 in", Problem.repeated_axis, 11),
    ("Size (cm): 30 x 40\n12 in", :expected_separator, 19),
    ("8 in, 20 cm x 10 in (25 cm)", :unequal_sides, 6),
  ] {
    expect refusal(text) == (problem, offset)
  }
}

test "each break has its readings, though they need different decimal marks" {
  settings = Settings { decimal_mark: each(:point, :comma, none) }
  expect printed_plain(stated_twice(readings_of("1 yd, 35 2/5 in, 1.000, 0 km, 900 mm", settings)))
    == ["1 yd (1000 mm) x 35 2/5 in (900 mm)", "71 2/5 in (0 km) x 1 yd (900 mm)"]
}

test "the break is found in a long list, without trying each of its commas" {
  count = 1_000
  text = "30 cm, " + "30, ".repeat(count - 1) + "12, ".repeat(count - 1) + "12 in"
  expect printed_plain(stated_twice(readings_of(text, Settings { max_bytes: text.size })))
    == [List.filled(count, "30 cm (12 in)").join(" x ")]
}

test "the break is found beside a unit that may be on either line" {
  expect printed_plain(stated_twice(readings_of("1 yd 2 ft 3 in\ncm 160", in_cm)))
    == ["63 in (160 cm)"]
  expect plain("Size (m): 1 x 2\nft 3 x 7") == "1 m (3 ft) x 2 m (7 ft)"
}

test "the break is found after the longest ending that a statement can have" {
  ending = "- cm in diameter , L x W x H x D x thk x dia , in cm".replace(" ", "\n")
  expect only("5x5x5x5x5x5 {ending}\n2x2x2x2x2x2 in").sides.map(side => "{side}").last()
    == "diameter 5 cm (2 in)"
}
