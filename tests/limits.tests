// Answers that follow from simple rules, though the writer may have meant something else. README.md
// warns of them.

import ./helpers { plain }

test "a code, a volume or the in of a heading passes as a unit or a label" {
  expect plain("M8 x 30 mm") == "8 m x 30 mm"
  expect plain("55 x 40 x 20 cm, 44 L") == "55 cm x 40 cm x 20 cm x length 44 cm"
  expect plain("Dimensions in LxWxH: 30 x 40 x 50") == "length 30 in x width 40 in x height 50 in"
}

test "a slash, a hyphen or a period joins two numbers that may have been meant apart" {
  expect plain("4x6/10x15cm") == "4 cm x 0.6 cm x 15 cm"
  expect plain("12-10 in") == "154 in"
  expect plain("5'.10\"") == "60 1/10 in"
}

test "second lengths that aren't seen as a second statement pass as more sides" {
  expect plain("Width: 80 cm, 31.5 in\nHeight: 202 cm, 79.5 in")
    == "width 80 cm x 31 1/2 in x height 202 cm x 79 1/2 in"
  expect plain("8 in, 10 in, 20 cm, 52 cm") == "8 in x 10 in x 20 cm x 52 cm"
}
