// A line's length isn't just added to the one above, whatever the line starts with.

import ./helpers { in_cm, plain, plain_readings, read, readings_if_any, refusal }

test "a unit that starts a line is that line's" {
  for (text, expected) in [
    ("ft 12\nft 10", "12 ft x 10 ft"),
    ("m 4\nm 3", "4 m x 3 m"),
    ("cm 120 x 60\ncm 5", "120 cm x 60 cm x 5 cm"),
    ("8 x 10 in\ncm 2 deep", "8 in x 10 in x depth 2 cm"),
  ] {
    expect plain(text) == expected
  }

  // The heading makes the m a form's prompt, which the cm may override.
  expect read("Size:\nm 2\ncm 5", in_cm) == "2 m x 5 cm or 2 cm x 5 cm"
}

test "a dash or an and doesn't join two lines for certain" {
  expect read("4' x 8'\n- 1\" thick", in_cm)
    == "4 ft x 8 ft x thickness 1 in or 4 ft x thickness 97 in"
  expect read("4' x 8'\n- 1\" high", in_cm) == "4 ft x height 97 in or 4 ft x 8 ft x height 1 in"
  expect read("5 ft\nand 1/2", in_cm) == "5 1/2 ft or 5 ft x 1/2 ft"
  expect refusal("48 x 96\n{each("", "- ", "and ")}1/2 in thick") == (:expected_separator, 8)
}

test "a length may still run over two lines" {
  expect plain("5 ft\n{each("", "- ", "and ")}3 in") == "63 in"
  expect plain(
    each("30\ncm x 40", "30\ncm\n40\ncm", "30 x 40 in\ncm", "Size in\ncm 30 x 40", "30\nand 40 cm")
  ) == "30 cm x 40 cm"
  expect plain(each("30\ncm H: 4 in", "30\ncm - H 4 in")) == "30 cm x height 4 in"
  expect plain("30 deep\ncm - 4 in") == "depth 30 cm x 4 in"
  expect plain("Width\ncm 30\nHeight -\ncm 40") == "width 30 cm x height 40 cm"
}

test "a dash that can't join two lines may be a range's or a minus sign" {
  expect refusal(each("30 cm\n- 40 cm", "30 cm\n-40 cm")) == (:expected_separator, 6)
  expect refusal("6 ft\n- 8 ft") == (:not_a_remainder, 7)
}

test "a legend or a second statement may settle that two lines are one side" {
  expect plain("1 m\n60 cm (63 in)") == "160 cm (63 in)"
  expect plain("2 m\n30 cm x 4 m (W x H)") == "width 230 cm x height 4 m"
}

test "a plain number isn't joined to the line below by a unit or a hyphen" {
  expect refusal("5\nft 3 in") == (:unused_unit, 2)
  expect refusal("6\n-2") == (:expected_separator, 2)
}

test "a label between two lines may be either's" {
  expect plain_readings("1/2 in dia\n3 m") == ["diameter 1/2 in x 3 m", "1/2 in x diameter 3 m"]
}

const pieces: List<Text> = [
  "", "- ", "-", "and ", ", ", "; ", "x ", "/ ", ": ", "() ", "ft ", "in ", "m ", "(cm) ", "W ",
  "\n",
]

// The first side keeps these from being the exception, in which every side is like `5 ft, 3 in`.
test "whatever is around a line break, some reading keeps the two lengths apart or there's none" {
  above = each("5", "5 ft", "5 m", "ft 5", "5 ft 2")
  for below in ["3", "1/2", "3 in", "1/2 in", "3 cm"] {
    for end in pieces {
      for start in pieces {
        for next in pieces {
          text = "9 yd x {above} {end}\n{start}{next}{below}"
          found = readings_if_any(text, in_cm)
          expect (text, found.is_empty() or found.any(reading => reading.sides.size >= 3))
            == (text, true)
        }
      }
    }
  }
}

test "a line that starts with a unit is read as it is after a comma" {
  start = each("ft ", "in ", "(cm) ", "cm", "in mm ", "' ", "m W ", "cm W: ")
  for above in ["12", "m 2", "8 x 10 in", "5 ft 3", "1 m 20 cm", "30-inch", "L 2 m"] {
    for below in ["3", "1/2", "3 in", "3 deep", "3 x 4", "3\nmm 5"] {
      if start.contains("W") and below == "3 in" { continue }
      expect (above, below, readings_if_any("{above}\n{start}{below}", in_cm))
        == (above, below, readings_if_any("{above}, {start}{below}", in_cm))
    }
  }
}
