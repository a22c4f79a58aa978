// A size in which each side has its second length beside it.

import sizes { Fraction, Length, Problem, Settings }
import ./helpers { in_cm, only, plain, read, refusal }

test "each side may have its second length beside it, and a label on either or around both" {
  text = each(
    "W 80 cm (31.5\") x H 202 cm (79.5\")",
    "W 80cm/31.5\" x H 202cm/79.5\"",
    "80 cm (31.5\") wide x 202 cm (79.5\") high",
    "Width: 80 cm (31 1/2 \")\nHeight: 202 cm (79 1/2 \")",
    "80 cm (31.5 in) in width and 202 cm (79.5 in) in height",
    "W 80 cm (31.5\") H 202 cm (79.5\")",
    "W 80cm/31.5\" H 202cm/79.5\"",
    "80 cm W (31.5\") 202 cm H (79.5\")",
    "80 cm (31.5\"W) 202 cm (79.5\"H)",
    "80cm/31.5\" W 202cm/79.5\" H",
    "80 cm W/31.5\" W 202 cm H/79.5\" H",
    "W 80 cm / W 31.5 in / H 202 cm / H 79.5 in",
    "W 80 cm (31.5\") / H 202 cm / 79.5\"",
    "W 80 cm / (31.5\") wide - H 202 cm / (79.5\")",
    "W x H: 80 cm (31.5\") x 202 cm (79.5\")",
    "(80cm/31.5\" x 202cm/79.5\") (W x H)",
    "Size (cm): 80 (31.5) W x 202 (79.5 in) H",
    "80 (31.5 in) x 202 (79.5) (W x H, cm)",
  )
  expect plain(text) == "width 80 cm (31 1/2 in) x height 202 cm (79 1/2 in)"
  expect only(text, in_cm).along(:width) == Length(Fraction(80), :centimeter)
}

test "a second length ends its side" {
  joint = each(", ", " and ", "\n", "; ", ", and ")
  expect plain("2 m (79\"){joint}30 cm (12\")") == "2 m (79 in) x 30 cm (12 in)"
  expect plain("5 ft/152 cm{joint}3 in/8 cm") == "5 ft (152 cm) x 3 in (8 cm)"
  expect plain("152 cm/5 ft{joint}8 cm/3 in") == "152 cm (5 ft) x 8 cm (3 in)"
  expect plain("1 m, 60 cm/5 ft, 3 in{joint}2 m, 3 cm (6 ft, 8)")
    == "160 cm (63 in) x 203 cm (80 in)"
  expect refusal("5 ft (152 cm) 3 in (8 cm)") == (:expected_separator, 14)
  expect refusal("5 ft (152 cm) 3 in") == (:unpaired_side, 14)
  expect refusal("80 (31.5\") cm x 5 cm (2\")") == (:expected_separator, 11)
}

test "a length before its second isn't cut in two" {
  expect refusal("2 m, 30 cm (6 ft, 11 in) x 1 m (39 in)") == (:statements_disagree, 12)
}

test "a label between two sides may be either's, unless the first has its own" {
  expect read("8\" (20 cm) H 4\" (10 cm)")
    == "height 8 in (20 cm) x 4 in (10 cm) or 8 in (20 cm) x height 4 in (10 cm)"
  expect read("8\"/20 cm H 4\"/10 cm") == read("8\" (20 cm) H 4\" (10 cm)")
  (open, close) = each((" (", ")"), ("/", ""))
  side = "4\"{open}10 cm{close}"
  expect sizes.parse("W {side} H {side} x {side} D {side}")
      .readings()
      .map(reading => reading.sides.map(each_side => each_side.axis))
    == [[:width, :height, :depth, none], [:width, :height, none, :depth]]
}

test "the decimal mark is tried on every side" {
  expect plain("3049 cm/1,200 1/2 in x 5 cm/2 in") == "3049 cm (1200 1/2 in) x 5 cm (2 in)"
  expect plain("1.200 mm (47\") x 5 cm (2\")") == "1200 mm (47 in) x 5 cm (2 in)"
}

test "each side reports what it assumed" {
  reading = only("188 cm (6-2)\n80 cm (2 ft 7) W", Settings { axes: [:width, :height] })
  expect reading.assumptions() == [(0, :feet_dash_inches), (0, :axis(:height))]
}

test "sides that aren't each restated once are refused" {
  for (text, problem, offset) in [
    ("8\" (20 cm) x 4\" (40 cm)", Problem.statements_disagree, 17),
    ("8\"/20 cm x 4\"/40 cm", :statements_disagree, 14),
    ("8\" (20 cm) x 10 cm (4\")", :wrong_systems, 13),
    ("8\" (20) x 4\" (10)", :missing_unit, 4),
    ("8 (20 cm) x 4 (10 cm)", :missing_unit, 0),
    ("8\" (20 cm) x 4\" x 2\" (5 cm)", :unpaired_side, 13),
    ("8\"/20 cm x 4\" x 2\"/5 cm", :unpaired_side, 11),
    ("8\" x 4\" (20 x 10 cm) x 2\" (5 cm)", :unpaired_side, 23),
    ("8\" (20 cm) x 4\" (10 x 5 cm)", :unpaired_side, 20),
    ("8\" (20 cm) x 4\" (10 cm) (100 mm)", :third_statement, 24),
    ("8\"/20 cm/200 mm x 4\"/10 cm", :third_statement, 8),
    ("8\" (20 cm) x 4\" (10 cm / 100 mm)", :third_statement, 23),
    ("8\" (20 cm) x 4\" (10 cm", :misplaced_bracket, 16),
    ("W 8\" (20 cm) high x 4\" (10 cm)", :different_labels, 6),
    ("W 8\" (20 cm) x 4\" (10 cm) W", :repeated_axis, 19),
    ("79\"L (2mL) x 4\"W (10 cm)", :may_be_milliliters, 7),
  ] {
    expect refusal(text) == (problem, offset)
  }
}
