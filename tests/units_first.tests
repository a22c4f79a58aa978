// Sides that have their units before their numbers, and their labels after.

import sizes { Axis, Fraction, Length, Unit }
import ./helpers { in_cm, plain, read }

test "a unit between a label and a number is that number's, if the side before has its own" {
  text = each("m 2 long\ncm 80 wide", "m 2 long cm 80 wide", "m 2 long - cm 80 wide")
  expect plain(text) == "length 2 m x width 80 cm"
  expect plain("m 2 (L)\ncm 80 (W)\nmm 18 thick") == "length 2 m x width 80 cm x thickness 18 mm"
  expect plain("ft 8 L in 6 W") == "length 8 ft x width 6 in"
}

test "a unit after a label is still its side's, if that has none" {
  text = each("2 long (m) 80 wide (cm)", "2 long - m 80 wide - cm", "2 long\nm\n80 wide\ncm")
  expect plain(text) == "length 2 m x width 80 cm"
  expect plain(each("Size (cm) 2 long (m) 80 wide (cm)", "m 2 long m 80 cm wide"))
    == "length 2 m x width 80 cm"
  expect read("Size (cm): 2 long (m) 80 wide", in_cm)
    == "length 2 m x width 80 cm or length 2 m x width 80 m"
}

type Place = before_number | after_number | after_label
type Label = adjective | letter | bracketed
data Typed { amount: u8, unit: Unit, label: Label }

const axes: List<(Axis, Text, Text)> = [
  (:length, "long", "L"),
  (:width, "wide", "W"),
  (:depth, "deep", "D"),
]

fn spell(side: Typed, index: Size, place: Place) -> Text {
  (_, adjective, letter) = axes[index]
  label = match side.label {
    :adjective => adjective
    :letter => letter
    :bracketed => "({letter})"
  }

  match place {
    :before_number => "{side.unit.symbol} {side.amount} {label}"
    :after_number => "{side.amount} {side.unit.symbol} {label}"
    :after_label => "{side.amount} {label} ({side.unit.symbol})"
  }
}

test "each side gets the unit and the label that are written on it" (sides: [Typed; 3]) {
  var expected = List<(Length, Axis?)>()
  for index, side in sides {
    expected.push((Length(Fraction(side.amount), side.unit), axes[index].0))
  }

  for first in Place.all {
    for rest in Place.all {
      for joint in [" ", "\n", " - ", "\n- ", " -\n", ", ", " x "] {
        text = [spell(sides[0], 0, first), spell(sides[1], 1, rest), spell(sides[2], 2, rest)].join(
          joint
        )
        found = sizes.parse(text, in_cm).readings()
        expect (text, found.map(reading => reading.sides.map(side => (side.length, side.axis))))
          == (text, [expected])
      }
    }
  }
}

test "a line's unit isn't taken by the label above it, though that side has none" {
  text = "2 {each("long", "(L)")}\n{each("", "- ")}cm 80 wide\nmm 18 thick"
  expect plain(text) == "length 2 cm x width 80 cm x thickness 18 mm"
}

test "an inch after a label isn't dropped for the next side's unit" {
  expect plain("8 L (in) in 1 W m 2 D") == "length 8 in x width 1 in x depth 2 m"
  expect plain("8 long in\ncm 2 wide") == "length 8 in x width 2 cm"
}

test "after a first side with its unit first, a later side with none may have either habit" {
  label = each("wide", "(W)", "wide -")
  expect read("cm 120 x 60 {label} mm 18 thick", in_cm)
    == "120 cm x width 60 cm x thickness 18 mm or 120 cm x width 60 mm x thickness 18 cm"
}

test "a unit before the first number acts as a caption's, unless a label comes before it" {
  expect plain("m 2 x cm 80 x 4") == "2 m x 80 cm x 4 m"
  expect plain("m 2 x 80 x 4 cm") == "2 m x 80 m x 4 cm"
  expect plain("L m 2 x cm 80 x 4") == "length 2 m x 80 cm x 4 cm"
}

test "on one line, a side takes the unit after its label if the first side has none before it" {
  expect plain("2 long cm 80 wide mm 18 thick") == "length 2 cm x width 80 mm x thickness 18 mm"
}
