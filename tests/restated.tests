// A size that's stated in two systems.

import sizes { Error, Fraction, Length, Problem, SecondLength, Settings }
import ./helpers { comma_mark, in_cm, no_mark, only, plain, read, refusal }

test "the second statement may follow the whole size" {
  expect plain("80x28x202 cm (31 1/2x11x79 1/2 \")")
    == "80 cm (31 1/2 in) x 28 cm (11 in) x 202 cm (79 1/2 in)"
  expect plain("8x10\" / 20x25cm") == "8 in (20 cm) x 10 in (25 cm)"
  expect plain("14'9 x 10'6 (4.50m x 3.20m)") == "177 in (4.5 m) x 126 in (3.2 m)"
}

test "each statement may have the brackets, slashes and line breaks that it could have alone" {
  text = each(
    "Size (cm): 30 x 40 (12 x 16 in)",
    "Size (cm): 30 x 40\n[12 x 16 in].",
    "30 x 40 (cm) / 12 x 16 (in)",
    "(30 x 40) cm / (12 x 16) in",
    "(30 x 40 cm) (12 x 16 in)",
    "(30 x 40 cm)/(12 x 16 in)",
    "(30 x 40 cm ((12 x 16) in))",
    "30 cm\n40 cm /\n12 in\n16 in",
    "30 x 40 in cm (in inches: 12 x 16)",
  )
  expect plain(text) == "30 cm (12 in) x 40 cm (16 in)"
}

test "a side is its first length, and has the second beside it" {
  sides = only("80 x 202 cm (31.5\" x 6 ft 7 1/2 in)", in_cm).sides
  expect sides[0].length == Length(Fraction(80), :centimeter) and sides[0].unit == :centimeter
  expect sides.map(side => side.unit_source) == [:shared, :written]
  expect sides.map(side => side.second) == [
    SecondLength { length: Length(Fraction(63, 2), :inch), unit: :inch },
    SecondLength { length: Length(Fraction(159, 2), :inch), unit: :inch },
  ]
}

test "a size that's stated once has no second length" {
  for (text, expected) in [
    ("12 in x 30 cm", "12 in x 30 cm"),
    ("(8 x 10 in)", "8 in x 10 in"),
    ("15/16 in", "15/16 in"),
  ] {
    expect plain(text) == expected and only(text).sides.all(side => side.second is none)
  }
}

test "two lengths agree within their rounding, or within 2%" {
  expect plain("1 in (4 cm)") == "1 in (4 cm)"
  expect plain("1/2\" (12 mm)") == "1/2 in (12 mm)"
  expect plain("60 x 80 in (150 x 200 cm)") == "60 in (150 cm) x 80 in (200 cm)"
  expect plain("50.0 in (124.46 cm)") == "50 in (124.46 cm)"
}

test "a disagreement is refused at the earliest second length that has one" {
  for (text, offset) in [
    ("1 in (4.0 cm)", 6),
    ("1/2\" (19 mm)", 6),
    ("50.0 in (124.45 cm)", 9),
    ("30 x 40 cm (16 x 12 in)", 12),
    ("30 x 40 cm (12 x 61 in)", 17),
    ("8 in (184 mm)", 6),
    ("H 160 cm / H 6 ft 3 in", 13),
    // The first pairing has two sides against one, and the next disagrees.
    ("2 m, 30 cm (79 x 21 in)", 17),
  ] {
    expect refusal(text) == (:statements_disagree, offset)
  }
}

test "one statement settles the other's doubts" {
  expect plain("30 x 6'8\" (76 x 203 cm)") == "30 in (76 cm) x 80 in (203 cm)"
  expect plain("1m5 (59\")") == "1.5 m (59 in)"
  expect plain("Size (cm): 12 x 16 in (30 x 40 cm)") == "12 in (30 cm) x 16 in (40 cm)"
}

test "each pairing that agrees is a reading, in the first's order and then the second's" {
  expect read("1 m (3 ft 1/2)", in_cm) == "1 m (36 1/2 in) or 1 m (3 1/2 ft)"
  expect read("3 ft 1/2 x 1 yd (1 m x 1m1)")
    == [
      "36 1/2 in (1 m) x 1 yd (101 cm)",
      "36 1/2 in (1 m) x 1 yd (1.1 m)",
      "3 1/2 ft (1 m) x 1 yd (101 cm)",
      "3 1/2 ft (1 m) x 1 yd (1.1 m)",
    ].join(" or ")
}

test "a hyphen between feet and inches is reported in either statement" {
  text = each("6-2 (188 cm)", "188 cm (6-2)")
  expect only(text, in_cm).assumptions() == [(0, :feet_dash_inches)]
  expect read(text, Settings { feet_dash_inches: false }) fails Error { problem: :may_be_range, .. }
}

test "a label in either statement is the pair's" {
  text = each(
    "80 x 202 cm (31.5\"W x 79.5\"H)",
    "W 80 x 202 cm / 31.5 x H 79.5 in",
    "W x H: 80 x 202 cm (31.5 x 79.5 in)",
    "80 x 202 cm (W x H) / 31.5 x 79.5 in",
    "80 x 202 cm W/H / 31.5 x 79.5 in W/H",
    "80 x 202 cm (W x H: 31.5 x 79.5 in)",
    "W 80 cm / H 202 cm (31.5 x 79.5 in)",
    "W 80 cm / H 202 cm / W 31.5 in / H 79.5 in",
  )
  expect plain(text) == "width 80 cm (31 1/2 in) x height 202 cm (79 1/2 in)"
}

test "each default axis is reported once" {
  reading =
    only("80 x 28 x 202 cm (31.5 x 11 W x 79.5 in)", Settings { axes: [:width, :depth, :height] })
  expect reading.sides.map(side => side.axis) == [:depth, :width, :height]
  expect reading.assumptions() == [(0, :axis(:depth)), (2, :axis(:height))]
}

test "two statements that don't make a pair are refused" {
  for (text, problem, offset) in [
    ("30 x 40 (12 x 16 in)", Problem.missing_unit, 0),
    ("30 x 40 cm (12 x 16)", :missing_unit, 12),
    ("Size (in): 12 (30)", :missing_unit, 15),
    ("1-1/2 (4 cm)", :missing_unit, 0),
    ("W 80 cm / W 31.5", :missing_unit, 12),
    ("12 in (1 ft)", :wrong_systems, 7),
    ("30 cm / 30 cm", :wrong_systems, 8),
    ("W 30 cm / W 30 cm", :wrong_systems, 12),
    ("30 cm x 16 in (12 in x 40 cm)", :wrong_systems, 8),
    ("30 x 40 cm (12 in x 40 cm)", :wrong_systems, 20),
    ("30 x 40 cm (16 in)", :unequal_sides, 5),
    ("30 cm / 12 x 16 in", :unequal_sides, 13),
    ("W 80 cm / H 202 cm (31.5 in)", :unequal_sides, 12),
    ("30 cm (12 in) x 40 cm", :unpaired_side, 16),
    ("W 80 cm (H 31.5 in)", :different_labels, 11),
    ("W 30 x 40 cm (12 x 16 in W)", :repeated_axis, 19),
    ("12 in (30 cm) (300 mm)", :third_statement, 14),
    ("12 in (30 cm) / 300 mm", :third_statement, 14),
    ("12 in / 30 cm (300 mm)", :third_statement, 14),
    ("12 in / 30 cm / 300 mm", :third_statement, 14),
    ("12 in (30 cm / 300 mm)", :third_statement, 13),
    ("12 in (30 cm (300 mm))", :third_statement, 13),
    ("W 12 in / W 30 cm / W 300 mm", :third_statement, 18),
    ("12 in W / 30 cm W (300 mm)", :third_statement, 18),
    ("8 x 10 in (20 x 25 cm) (200 x 250 mm)", :third_statement, 23),
  ] {
    expect refusal(text) == (problem, offset)
  }
}

test "a statement that would be refused alone is refused" {
  for (text, problem, offset) in [
    ("1 in (11/12 cm)", Problem.doubtful_fraction, 6),
    ("120 ft2 (11 m2)", :may_be_area, 4),
    ("79\"L (2mL)", :may_be_milliliters, 7),
    ("30 cm (12 in x)", :expected_number, 14),
    ("30 cm (12 in", :misplaced_bracket, 6),
    ("30 cm (12) in", :misplaced_bracket, 6),
    ("6'2 / 188 cm", :expected_separator, 4),
  ] {
    expect refusal(text) == (problem, offset)
  }
}

test "sides with slashes between them keep the reason that they have as one statement" {
  expect refusal("W 80 cm / D 20 cm / W 3 cm") == (:repeated_axis, 22)
  expect refusal("W 8 m / D 2 m / H 3 m / W 4 m") == (:repeated_axis, 26)
  expect refusal("W 80 cm / H 140/200") == (:doubtful_fraction, 12)
}

test "no decimal mark is assumed if only one makes the statements agree" {
  for (text, expected) in [
    ("1.200 x 800 mm (47 1/4 x 31 1/2 in)", "1200 mm (47 1/4 in) x 800 mm (31 1/2 in)"),
    ("47 1/4 in (1,200 m)", "47 1/4 in (1.2 m)"),
    ("1,200 mm (47.2 in)", "1200 mm (47 1/5 in)"),
    ("1 m (3 ft 1,125 in)", "1 m (37 1/8 in)"),
  ] {
    reading = only(text, each(in_cm, comma_mark, no_mark))
    expect "{reading}" == expected and reading.assumptions().is_empty()
  }
}

test "the default mark is used, and reported once a side, if both marks agree" {
  text = "2 x 1,000 in (51 x 25,400 mm)"
  (point, comma) = ("2 in (51 mm) x 1000 in (25400 mm)", "2 in (51 mm) x 1 in (25.4 mm)")
  expect read(text, in_cm) == point and only(text).assumptions() == [(1, :decimal_mark(:point))]
  expect read(text, comma_mark) == comma
  expect only(text, comma_mark).assumptions() == [(1, :decimal_mark(:comma))]
  expect read(text, no_mark) == "{point} or {comma}"
  expect sizes.parse(text, no_mark).readings().all(reading => reading.assumptions().is_empty())

  expect read("1,000 in (25,400 mm)", in_cm) == "1000 in (25400 mm)"
  expect only("1,000 in (25,400 mm)", in_cm).assumptions() == [(0, :decimal_mark(:point))]
}

test "both statements have the same decimal mark" {
  expect refusal("1,200 m (47.2 in)") == (:statements_disagree, 9)
  expect refusal("1.000 in (25,400 mm)") == (:statements_disagree, 10)
}

test "a disagreement is placed with the default mark tried first" {
  text = "1,200 x 800 mm (47 x 13 in)"
  expect read(text, each(in_cm, no_mark)) fails Error { problem: :statements_disagree, offset: 21 }
  expect read(text, comma_mark) fails Error { problem: :statements_disagree, offset: 16 }
}

test "with no default mark, the first statement's order still comes first" {
  expect read("1 m x 25 x 5 mm (39 x 1,000 x 1/4 in)", no_mark)
    == "1 m (39 in) x 25 mm (1 in) x 5 mm (1/4 in) or 1 m (39 in) x 25 m (1000 in) x 5 mm (1/4 in)"
}

test "two statements that can only be read with different marks are refused" {
  expect refusal("3 ft 1.125 in (0 m 94,300 cm)") == (:different_marks, 15)
}

test "a legend after both statements labels the pairs, and its unit is the first's" {
  text = each(
    "80 x 202 cm (31.5 x 79.5 in) (W x H)",
    "80 x 202 cm / 31.5 x 79.5 in, WxH",
    "80 x 202 (31.5 x 79.5 in) (W x H, in cm)",
    "80W x 202H cm (31.5W x 79.5 in) H (W x H)",
    "W x H: 80 x 202 cm (31.5 x 79.5 in) (W x H)",
    "80 x 202 (W x H, cm) / 31.5 x 79.5 (W x H, in)",
  )
  expect plain(text) == "width 80 cm (31 1/2 in) x height 202 cm (79 1/2 in)"
  expect refusal("30 x 40 cm (12 x 16) (W x H, in)") == (:missing_unit, 12)
  expect refusal("30 x 40 cm / 12 x 16 (W x H, in)") == (:missing_unit, 13)
  expect refusal("30 x 40 cm (12 x 16 in) (L x W x H)") == (:legend_mismatch, 25)
  expect refusal("30 x 40 cm (12H x 16 in) (W x H)") == (:different_labels, 12)
}

test "a label after both statements is the last pair's" {
  after = each(" W", " (W)", " wide", "-wide", " in width")
  for both in ["12 in (30 cm)", "W 12 in (30 cm)", "12 in W (30 cm W)", "12 in / 30 cm"] {
    expect plain(both + after) == "width 12 in (30 cm)"
  }

  expect plain("4 x 12 in (10 x 30 cm){after}") == "4 in (10 cm) x width 12 in (30 cm)"
  expect refusal("H 12 in (30 cm){after}") == (:different_labels, 9)
  expect refusal("12 in (H 30 cm){after}") == (:different_labels, 9)
}

test "an in after the brackets is a preposition or is refused, and is never a length's unit" {
  expect only("188 cm (6-2) in height").assumptions() == [(0, :feet_dash_inches)]
  expect refusal("30 cm (12) in width") == (:missing_unit, 7)
  expect refusal(each("12 in (30 cm) (in) W", "12 in (30 cm) in. W")) == (:misplaced_bracket, 6)
}

test "slashes that can divide a text into two statements are read as brackets are" {
  expect plain(each("80 cm wide / 31.5 in", "80 cm W / 31.5 in", "80 cm / W 31.5 in"))
    == "width 80 cm (31 1/2 in)"
  expect plain("30W x 40H cm / 12 x 16 in") == "width 30 cm (12 in) x height 40 cm (16 in)"
  expect plain("80 cm wide / 31.5 in x 202 cm high / 79.5 in")
    == "width 80 cm (31 1/2 in) x height 202 cm (79 1/2 in)"
  expect plain("Size (cm): 80 W / 31.5 in") == "width 80 cm (31 1/2 in)"
  expect refusal("80 cm wide / 40 in") == (:statements_disagree, 13)
  expect refusal("80 cm wide / 31.5 in x 202 cm high / 97.5 in") == (:statements_disagree, 37)
}

test "labeled sides with a slash between them are one statement if they don't pair up" {
  for (text, expected) in [
    ("W 80 cm / H 31.5 in", "width 80 cm x height 31 1/2 in"),
    ("12 in wide / 30 cm high", "width 12 in x height 30 cm"),
    ("80 cm W / 31.5 cm", "width 80 cm x 31.5 cm"),
    ("30 x 40 cm H / 2 in", "30 cm x height 40 cm x 2 in"),
    ("6'2 / H 188 cm", "74 in x height 188 cm"),
    ("80 W / 31.5 in", "width 80 in x 31 1/2 in"),
    ("W 80 cm / H 40 in", "width 80 cm x height 40 in"),
    ("L 2 m / W 6 ft", "length 2 m x width 6 ft"),
    ("W 80 cm / H 80 cm", "width 80 cm x height 80 cm"),
    ("W 80 cm x H 31.5 in", "width 80 cm x height 31 1/2 in"),
    ("W/H: 80 cm x 31.5 in", "width 80 cm x height 31 1/2 in"),
    ("80 cm W / 31.5 in (W x H)", "width 80 cm x height 31 1/2 in"),
    ("W 80 cm / H 31.5 in / D 2 in", "width 80 cm x height 31 1/2 in x depth 2 in"),
  ] {
    expect plain(text) == expected
  }
}

test "the limits that README.md gives" {
  expect plain("81 cm (31.5 in)") == "81 cm (31 1/2 in)"
  expect plain("1 m (20 in)") == "1 m (20 in)"
  expect refusal("6'2/188 cm") == (:not_a_remainder, 2)
  expect plain("6'2\"/188 cm") == "74 in (188 cm)"
}
