// A thickness or a diameter that has no comma before it.

import sizes { Problem }
import ./helpers { in_cm, plain, plain_readings, read, readings_if_any, refusal, stated_once }

test "a thickness after a later side is first a side of its own" {
  expect read("4' x 8'{each(" ", " - ")}3/4\" thick", in_cm)
    == "4 ft x 8 ft x thickness 3/4 in or 4 ft x thickness 96 3/4 in"
  expect read("2 m x 1 m 5 cm thick", in_cm)
    == "2 m x 1 m x thickness 5 cm or 2 m x thickness 105 cm"
}

test "a space that counts as a comma shares one habit with the commas that are written" {
  expect plain_readings("2 m, 5 cm 3 mm thick")
    == ["2 m x 5 cm x thickness 3 mm", "thickness 2053 mm"]
}

test "anywhere else, a space alone doesn't separate sides" {
  for (text, expected) in [
    ("1 ft 6 in thick", "thickness 18 in"),
    ("Size: 1 ft - 6 in thick x 8 ft", "thickness 18 in x 8 ft"),
    ("20 ft x 1'-6\" thick", "20 ft x thickness 18 in"),
    ("20 ft x 1'- 6\" thick", "20 ft x thickness 18 in"),
    ("20 ft x 1'6\" thick", "20 ft x thickness 18 in"),
    ("20 ft x 1ft.6in thick", "20 ft x thickness 18 in"),
    ("20 ft x 1 ft 6 thick", "20 ft x thickness 18 in"),
    ("8 x 1 1/2 in thick", "8 in x thickness 1 1/2 in"),
    ("4' x 8' 3\" high", "4 ft x height 99 in"),
    ("4' x 8' 3\" Dia: 2\"", "4 ft x 99 in x diameter 2 in"),
    ("4' x 8' 3\" (dia x L)", "diameter 4 ft x length 99 in"),
  ] {
    expect plain(text) == expected
  }

  for (text, problem, offset) in [
    ("4' x 8' 13\" thick", Problem.not_a_remainder, 8),
    ("4' x 8' 18 mm thick", :not_a_remainder, 8),
    ("48\" x 96\" 3/4\" thick", :not_a_remainder, 10),
    ("4' x 8.5' 3\" thick", :not_a_remainder, 10),
    ("4 m x 2 m 1,200 mm thick", :not_a_remainder, 10),
    ("1 m - 5 cm thick", :expected_separator, 4),
    ("4' x 8' 3\" (dia x L x W)", :legend_mismatch, 12),
  ] {
    expect refusal(text) == (problem, offset)
  }
}

// Each is the start of a length, and a smaller part that may end it.
const lengths: List<(Text, Text)> = [
  ("8'", "3/4\""),
  ("8 ft.", "3 1/2 in."),
  ("1 yd 2 ft", "6-inch"),
  ("2 yd", "1 ft"),
  ("1 m", "5 cm"),
  ("1,200 m", "2.5 (mm)"),
  ("1 m 5 cm", "3mm"),
  ("W 8 ft", "1.125 in"),
]

test "a space or a spaced dash before a later side's thickness or diameter is read as a comma" {
  gap = each(" ", "\t", " - ", " – ")
  label = each(" thick", "-thick", " thk", " (thickness)", " dia.", " in diameter", "Ø")
  for front in [
    "4' x ", "10 x ", "2 m, ", "L 4 ft; ", "5 ft, 3 in by ", "9 long ", "Size (in): 2\"\n",
  ] {
    for back in ["", " x 1m5", " 7 in", ", 2 m, 30 cm"] {
      for (larger, part) in lengths {
        (before, after) = (front + larger, part + label + back)
        text = before + gap + after

        // After a comma, a side may also be the first of a second statement.
        expect (text, stated_once(readings_if_any(text, in_cm)))
          == (text, stated_once(readings_if_any("{before}, {after}", in_cm)))
      }
    }
  }
}

test "each statement has its own first side, and its own thickness" {
  (sheet, metric) = ("4' x 8' 3/4\" thick", "122 x 244 x 2 cm")
  for (open, close) in [(" (", ")"), (" / ", ""), (", ", ""), ("\n", "")] {
    expect plain(sheet + open + metric + close)
      == "4 ft (122 cm) x 8 ft (244 cm) x thickness 3/4 in (2 cm)"
    expect plain(metric + open + sheet + close)
      == "122 cm (4 ft) x 244 cm (8 ft) x thickness 2 cm (3/4 in)"
  }

  expect refusal("30 x 15 cm (1 ft 6 in thick)") == (:unequal_sides, 5)
}
