import sizes { Error, Settings }
import ./helpers { in_cm, only, read }

test "a mixed number has many spellings" {
  amount = each(
    "3 1/2",
    "3-1/2",
    "3 - 1/2",
    "3½",
    "3 ½",
    "3-½",
    "3 and 1/2",
    "3¹\u{2044}₂",
    "3 1\u{2044}2",
    "7/2",
  )
  expect read("{amount} in") == "3 1/2 in"
}

test "fractions stay exact" {
  expect read("1/3 in x ⅔ in x ¹⁵/₁₆ in") == "1/3 in x 2/3 in x 15/16 in"
  expect only("3/3 in") == only("1 in")
  expect only("1/3 ft").sides[0].length == only("4 in").sides[0].length
  expect read("1 3/3 in") == "2 in"
}

test "a broken fraction is refused" {
  broken = each("1/0", "0/0", "1/2/3", "1.5/2", "1/2.5", "¹\u{2044}")
  expect read("{broken} in") fails Error { problem: :malformed_number, offset: 0 }
  expect read("5 11/2 in") fails Error { problem: :improper_fraction, offset: 2 }
  expect read("2.5 1/2 in") fails Error { problem: :expected_separator, offset: 4 }
  expect read("½½ in") fails Error { problem: :expected_separator, offset: 2 }
}

test "two sides with a slash, or a mixed number with no space, aren't read as a fraction" {
  expect read(each("140/200 cm", "90/190", "11/2\""), in_cm) fails Error { offset: 0, .. }
  expect read("5 ft 11/2 in", in_cm) fails Error { offset: 5, .. }
}

test "a fraction that people do write is still read" {
  expect read("15/16 in", in_cm) == "15/16 in"
  expect read("5/4 in", in_cm) == "1 1/4 in"
  expect read("1/10 mm", in_cm) == "0.1 mm"
  expect read("2 11/16 cm", in_cm) == "2.6875 cm"
  expect read("2/6 x 6/8", Settings { unit: :inch }) == "1/3 in x 3/4 in"
}
