// Sides that have their units before their numbers, and their labels after.

import ./helpers { in_cm, plain, read }

test "a unit between a label and a number is that number's, if the side before has its own" {
  text = each("m 2 long\ncm 80 wide", "m 2 long cm 80 wide", "m 2 long - cm 80 wide")
  expect plain(text) == "length 2 m x width 80 cm"
  expect plain("m 2 (L)\ncm 80 (W)\nmm 18 thick") == "length 2 m x width 80 cm x thickness 18 mm"
  expect plain("ft 8 L in 6 W") == "length 8 ft x width 6 in"
}

test "a unit after a label is still its side's, if that has none" {
  text = each("2 long (m) 80 wide (cm)", "2 long - m 80 wide - cm", "2 long\nm\n80 wide\ncm")
  expect plain(text) == "length 2 m x width 80 cm"
  expect read("Size (cm): 2 long (m) 80 wide", in_cm)
    == "length 2 m x width 80 cm or length 2 m x width 80 m"
}
