// A line's length isn't just added to the one above, whatever the line starts with.

import ./helpers { in_cm, plain, read, refusal }

test "a unit that starts a line is that line's" {
  for (text, expected) in [
    ("ft 12\nft 10", "12 ft x 10 ft"),
    ("m 4\nm 3", "4 m x 3 m"),
    ("cm 120 x 60\ncm 5", "120 cm x 60 cm x 5 cm"),
    ("8 x 10 in\ncm 2 deep", "8 in x 10 in x depth 2 cm"),
    ("Size:\nm 2\ncm 5", "2 m x 5 cm"),
  ] {
    expect plain(text) == expected
  }
}

test "a dash or an and doesn't join two lines for certain" {
  expect read("4' x 8'\n- 1\" thick", in_cm)
    == "4 ft x 8 ft x thickness 1 in or 4 ft x thickness 97 in"
  expect read("4' x 8'\n- 1\" high", in_cm) == "4 ft x height 97 in or 4 ft x 8 ft x height 1 in"
  expect read("5 ft\nand 1/2", in_cm) == "5 1/2 ft or 5 ft x 1/2 ft"
  expect refusal("48 x 96\n{each("", "- ", "and ")}1/2 in thick") == (:expected_separator, 8)
}

test "a length may still run over two lines" {
  expect plain("5 ft\n{each("", "- ", "and ")}3 in") == "63 in"
  expect plain(
    each("30\ncm x 40", "30\ncm\n40\ncm", "30 x 40 in\ncm", "Size in\ncm 30 x 40", "30\nand 40 cm")
  ) == "30 cm x 40 cm"
  expect plain("Width\ncm 30\nHeight -\ncm 40") == "width 30 cm x height 40 cm"
}

test "a dash that can't join two lines may be a range's or a minus sign" {
  expect refusal(each("30 cm\n- 40 cm", "30 cm\n-40 cm")) == (:expected_separator, 6)
  expect refusal("6 ft\n- 8 ft") == (:not_a_remainder, 7)
}
