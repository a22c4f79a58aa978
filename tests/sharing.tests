import sizes { Error }
import ./helpers { in_inches, only, read }

test "a unit that's written once is shared, wherever it stands" {
  text = each("30 x 40 x 2.5 cm", "30 x 40 cm x 2.5", "30 cm x 40 x 2.5")
  expect read(text, in_inches) == "30 cm x 40 cm x 2.5 cm"
  expect only(text, in_inches).assumptions().is_empty()
}

test "a side's own unit beats a shared one and the default" {
  reading = only("30 x 40 cm x 5 mm", in_inches)
  expect "{reading}" == "30 cm x 40 cm x 5 mm"
  expect reading.sides.map(side => side.unit_source) == [:shared, :written, :written]
}

test "a side between two different units has two readings" {
  expect sizes.parse("30 cm x 40 x 5 mm") is :ambiguous(_)
  expect read("30 cm x 40 x 5 mm") == "30 cm x 40 mm x 5 mm or 30 cm x 40 cm x 5 mm"
  expect read("2 m x 30 cm x 40") == "2 m x 30 cm x 40 cm"
}

test "readings that give the same lengths are one reading" {
  expect sizes.parse("30 cm x 0 x 5 mm") is :one(_)
}

test "the default unit is reported for each side that it's used on" {
  reading = only("8 x 10", in_inches)
  expect "{reading}" == "8 in x 10 in"
  expect reading.assumptions() == [(0, :unit(:inch)), (1, :unit(:inch))]
  expect "{reading.sides[0].assumptions[0]}" == "the unit is the inch"
}

test "with no unit anywhere, nothing is guessed" {
  expect read(" 8 x 10") fails Error { problem: :missing_unit, offset: 1 }
}
