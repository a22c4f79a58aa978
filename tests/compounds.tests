import sizes { Error, Settings }
import ./helpers { in_cm, only, read }

test "feet and inches make one length" {
  text = each(
    "5 ft 3 1/2 in",
    "5'3½\"",
    "5'-3 1/2\"",
    "5' 3-1/2''",
    "5ft.3.5in.",
    "5'3\" 1/2",
    "5 feet, 3 1/2 inches",
    "5 feet and 3.5 inches",
    "5'3.5",
    "5-foot-3 1/2",
  )
  expect read(text) == "63 1/2 in"
}

test "other units combine too" {
  expect read("1 yd 2 ft 3 in") == "63 in"
  expect read("1 m 20 cm 5 mm") == "1205 mm"
  expect read("1 km 2 m x 1 m 2 dm") == "1002 m x 12 dm"
  expect read("1m20 x 30cm5") == "120 cm x 305 mm"
  expect read("2 m and 1/2") == "2.5 m"
}

test "the unit left off the end comes from the one before it, and not from the default" {
  reading = only("5'3", Settings { unit: :centimeter })
  expect "{reading}" == "63 in" and reading.assumptions().is_empty()
}

test "a last part with no unit is in the next smaller one, and is less than one of the larger" {
  expect read("1 yd 2") == "5 ft"
  expect read("1 yd 2 ft 11") == "71 in"
  expect read("1 m 99") == "199 cm"
  expect read("1 m 20 cm 9") == "1209 mm"
  expect read(
    each("1 yd 3", "1 ft 12", "10 m 100", "1 cm 10", "1 km 2", "1 dm 2", "1 mm 2")
  ) fails Error { problem: :not_a_remainder, offset: 5 }
}

test "a lone fraction keeps the unit before it" {
  expect read("1 yd 1/2 x 3\" 1/2 x 2 cm 1/2") == "1 1/2 yd x 3 1/2 in x 2.5 cm"
  expect read("1 yd 2/2") fails Error { problem: :not_a_remainder, offset: 5 }
}

test "a plain number after an and is another side, or else may be either" {
  expect read("2 m and 30") == "230 cm or 2 m x 30 m"
  expect read("2 in and 30") == "2 in x 30 in"
}

test "a short tail has two readings" {
  expect read("1m5") == "105 cm or 1.5 m"
  expect read("1m05") == "105 cm"
  expect read("5 ft 1/2") == "60 1/2 in or 5 1/2 ft"
  expect read("5 ft 1/2 in") == "60 1/2 in"
  expect read("5 ft and 1/2") == "5 1/2 ft"
}

test "a side next to one with two units may be in either" {
  expect read("30 x 6'8\"") == "30 ft x 80 in or 30 in x 80 in"
}

test "a comma separates sides, unless it's within a length" {
  expect read("30, 40, and 50 cm") == "30 cm x 40 cm x 50 cm"
  expect read("30 cm, 2 m") == "30 cm x 2 m"
  expect read("6 ft, 30 in") == "6 ft x 30 in"
  expect read("6 ft; 3 in") == "6 ft x 3 in"
  expect read("5 ft, 3 in x 6 ft, 2 in") == "63 in x 74 in"
  expect read("2 m, 30 cm") == "230 cm or 2 m x 30 cm"
  expect read("6 ft, 3 in, 4 in") == "75 in x 4 in or 6 ft x 3 in x 4 in"
}

test "a third side after a comma isn't just added to the second" {
  gap = each(", ", " and ", ", and ", "\n")
  expect read("10 x 12 ft{gap}4 in thick").starts_with("10 ft x 12 ft x thickness 4 in or ")
  expect read("6'8\" x 3 ft{gap}2 in") == "80 in x 38 in or 80 in x 3 ft x 2 in"
  expect read("width 2 m{gap}30 cm high") == "width 2 m x height 30 cm"
  expect read("30 x 40 cm{gap}5 cm deep") == "30 cm x 40 cm x depth 5 cm"
  expect read("5 feet{gap}3 inches tall") == "height 63 in"
  expect read("W 5 ft{gap}3 in, H 6 ft{gap}2 in") == "width 63 in x height 74 in"
}

test "amounts that aren't parts of one length are never added" {
  text = each("6 ft 72 in", "6 ft 12", "6 ft 10 cm", "6 in 0 ft", "6 cm 0 cm", "6 in 2", "6 in 3/2")
  expect read(text) fails Error { problem: :not_a_remainder, offset: 5 }
  expect read("2.5 m 30") fails Error { problem: :expected_separator, offset: 6 }
  expect read("1 m - 50 cm") fails Error { problem: :expected_separator, offset: 4 }
}

test "a length that's said twice isn't doubled" {
  expect read("0.5 m 50 cm") fails Error { problem: :not_a_remainder, offset: 6 }
  expect read("1/2 ft 6 in") fails Error { problem: :not_a_remainder, offset: 7 }
}

test "feet with a fraction aren't added to the inches of the next side" {
  expect read("2.5 ft, 6 in") == "2 1/2 ft x 6 in"
}

test "a plain number after feet and a comma or an and may be inches, or another side" {
  expect read("5 ft and 3") == "63 in or 5 ft x 3 ft"
  expect read("5 ft{each(", ", ", and ", "\n")}3") == "5 ft x 3 ft or 63 in"
}

test "a new line isn't passed over as a space" {
  expect read(each("2 m\r30 cm", "2 (m)\n30 (cm)")) == "230 cm or 2 m x 30 cm"
  expect read("48 x 96\n1/2 in thick") fails Error { problem: :expected_separator, offset: 8 }
}

test "a last part's digits are those before its decimal mark" {
  expect read("5'03.125 x 1m05.125") == "63 1/8 in x 105.125 cm"
  expect read("1m1,200") fails Error { problem: :not_a_remainder, offset: 2 }
}

test "1m050 isn't a meter and a half" {
  expect read("1m050") fails Error { problem: :not_a_remainder, offset: 2 }
  expect read("1'000") fails Error { problem: :not_a_remainder, offset: 2 }
}

test "a thickness or a diameter after a comma is most likely a side of its own" {
  expect read("8 ft, 4 in dia", in_cm) == "8 ft x diameter 4 in or diameter 100 in"
  expect read("10 x 12 ft, 4 in thick", in_cm).split_text(" or ").list()
    == ["10 ft x 12 ft x thickness 4 in", "10 ft x thickness 148 in", "10 in x thickness 148 in"]
  expect read("8 ft 4 in dia", in_cm) == "diameter 100 in"
  expect read("5 feet, 3 inches tall", in_cm) == "height 63 in"
}

test "an area or a volume isn't a length with a last part" {
  expect read("120 ft2", in_cm) fails Error { offset: 4, .. }
  expect read(each("12 m2", "25 m3"), in_cm) fails Error { offset: 3, .. }
  expect read(each("6ft2", "6 ft 2", "6 ft2in"), in_cm) == "74 in"
  expect read("12m2", in_cm) == "1202 cm or 12.2 m"
}
