import sizes { Error, Settings, Unit }
import ./helpers { in_cm, only, read }

test "a mixed number has many spellings" {
  amount = each(
    "3 1/2",
    "3-1/2",
    "3 - 1/2",
    "3½",
    "3 ½",
    "3-½",
    "3 and 1/2",
    "3¹\u{2044}₂",
    "3 1\u{2044}2",
    "7/2",
  )
  expect read("{amount} in") == "3 1/2 in"
}

test "fractions stay exact" {
  expect read("1/3 in x ⅔ in x ¹⁵/₁₆ in") == "1/3 in x 2/3 in x 15/16 in"
  expect only("3/3 in") == only("1 in")
  expect only("1/3 ft").sides[0].length == only("4 in").sides[0].length
  expect read("1 3/3 in") == "2 in"
}

test "a broken fraction is refused" {
  broken = each("1/0", "0/0", "1/2/3", "1.5/2", "1/2.5", "¹\u{2044}")
  expect read("{broken} in") fails Error { problem: :malformed_number, offset: 0 }
  expect read("5 11/2 in") fails Error { problem: :improper_fraction, offset: 2 }
  expect read("2.5 1/2 in") fails Error { problem: :expected_separator, offset: 4 }
  expect read("½½ in") fails Error { problem: :expected_separator, offset: 2 }
}

test "two sides with a slash, or a mixed number with no space, aren't read as a fraction" {
  expect read(each("140/200 cm", "90/190", "11/2\""), in_cm) fails Error { offset: 0, .. }
  expect read(each("12/4 in", "11/12 cm"), in_cm) fails Error { offset: 0, .. }
  expect read(each("2 cm 11/16", "2 m, 140/200"), in_cm) fails Error { offset: 5, .. }
  expect read("5 ft 11/2 in", in_cm) fails Error { offset: 5, .. }
}

test "a fraction that people do write is still read" {
  expect read("15/16 in", in_cm) == "15/16 in"
  expect read("5/4 in", in_cm) == "1 1/4 in"
  expect read("1/10 mm", in_cm) == "0.1 mm"
  expect read("2 11/16 cm", in_cm) == "2.6875 cm"
  expect read("2/6 x 6/8", Settings { unit: :inch }) == "1/3 in x 3/4 in"
}

// Each has a # for a fraction, a default unit, and whether the fraction's unit can only be metric.
const places: List<(Text, Unit?, Bool)> = [
  ("# cm", :inch, true),
  ("# in", :centimeter, false),
  ("#", :centimeter, true),
  ("#", :inch, false),
  ("# x 6-2", :meter, true),
  ("3 x # H mm", none, true),
  ("Width (cm): #", :inch, true),
  ("Width (cm): # in", none, false),
  ("# x 30 cm", :inch, true),
  ("2 yd x #", :centimeter, false),
  ("30 cm x # x 2 in", none, false),
  ("2 in x # x 30 cm", none, false),
  ("2 in x 30 cm x #", none, true),
  ("Size (cm): # x 30", :inch, true),
  ("Size (cm): # x 30 mm", :inch, true),
  ("Size (cm): # x 2 in", none, false),
  ("Size (in): # x 30 cm", none, false),
  ("cm # x 2 in", none, true),
  ("5 ft # in", none, false),
  ("5 ft #", :centimeter, false),
  ("5'-#\"", none, false),
  ("2 m # cm", :inch, true),
  ("2 m, #", :inch, true),
  ("2 m, # x 3 in", none, false),
  ("cm 5 ft, #", none, true),
  ("cm 3 x 5 ft, #", none, false),
  ("15/16 in x 2 11/16 cm x # mm", none, true),
]

test "a top number of 10 or more is refused if its fraction is over 1, or can only be metric" {
  (template, unit, is_metric) = each(places)
  for top in [1, 9, 10, 11, 16, 140, 10.pow(18)] {
    for bottom in [2, 10, 16, 200] {
      for fraction in ["{top}/{bottom}", "0{top}\u{2044}{bottom}"] {
        text = template.replace("#", fraction)
        if top >= 10 and (top > bottom or is_metric) {
          expect read(text, Settings { unit }) fails Error { offset, .. }
            and template.find('#') == offset
        } else {
          expect read(text, Settings { unit }) succeeds
        }
      }
    }
  }
}

test "a fraction in a mixed number may have any top number and any unit" {
  joint = each(" ", "-", " - ", " and ")
  for unit in Unit.all {
    expect read("2{joint}11/16 {unit.symbol}") == read("2.6875 {unit.symbol}")
  }

  expect read("1 m 2{joint}11/16") == "102.6875 cm"
  expect read("2{joint}11/16", in_cm).starts_with("2.6875 cm")
}

test "a long fraction keeps every reading if it may be in inches" {
  expect read("30 cm x 15/16 x 2 in") == "30 cm x 15/16 in x 2 in or 30 cm x 0.9375 cm x 2 in"
  expect read("Size (cm): 15/16 x 2 in") == "0.9375 cm x 2 in or 15/16 in x 2 in"

  // Without its caption's unit, this text would be refused.
  expect read("Size (in): 15/16 x 30 cm") == "15/16 in x 30 cm"
}

test "a metric fraction is printed as one, though it would be refused" {
  expect read("0 11/12 cm") == "11/12 cm"
}
