// What a person is shown when a text is refused, or when something was assumed.

import sizes { Settings }
import ./helpers { only }

fn message(text: Str) -> Text {
  _ = sizes.parse(text) catch error { return "{error}" }
  "accepted"
}

test message {
  "3 cm!"        => "this character isn't part of a size, at byte 4"
  "3 kg"         => "this word isn't a unit or a label, at byte 2"
  "1/0 in"       => "this isn't a number, at byte 0"
  "5 3/2 in"     => "a fraction after a whole number can't be more than 1, at byte 2"
  "3 x 11/2 in"  => "this may be two sides, or a mixed number with its space missing, at byte 4"
  "140/200 cm"   => "this may be two sides, or a mixed number with its space missing, at byte 0"
  "120 ft2"      => "this may be an area or a volume, at byte 4"
  "500 mL"       => "this may be milliliters, and not a length in meters, at byte 4"
  "6 ft 72 in"   => "this isn't a smaller part of the length before it, at byte 5"
  "3 x 6-8 ft"   => "this may be a range, and a side has one length, at byte 4"
  "3 cm ×"       => "expected a number, at byte 7"
  "1 200 mm"     => "expected an x between two sides, at byte 2"
  "W 30"         => "this number needs a unit, at byte 2"
  "3 x cm 4 in"  => "this unit comes before a number that has a different one, at byte 4"
  "3W x 4W cm"   => "an earlier side has the same label, at byte 5"
  "3 cm (W x H)" => "these labels don't match the sides, at byte 6"
  "1 m (3 ft"    => "brackets have to be in pairs, around all of the numbers or none, at byte 4"
}

test "a size that's stated twice is refused with what's wrong" {
  for (text, expected) in [
    ("1 m (9 ft)", "the two statements disagree about this length, at byte 5"),
    ("1 x 2 m (3 ft)", "the two statements have different numbers of sides, at byte 4"),
    ("1 m (3 ft) x 2 m", "each side has to have its own second length, or none may, at byte 13"),
    (
      "1 m (1 m)",
      "one statement has to be all metric, and the other in inches, feet or yards, at byte 5",
    ),
    ("W 1 m (H 3 ft)", "the two lengths of this side have different labels, at byte 9"),
    (
      "3 ft 1.125 in (0 m 94,300 cm)",
      "the two statements need different decimal marks, at byte 15",
    ),
    ("1 m (3 ft) (1 yd)", "a size can be stated twice, and this is a third statement, at byte 11"),
  ] {
    expect message(text) == expected
  }
}

test "each assumption says what was assumed" {
  settings = Settings { unit: :millimeter, axes: [:width, :height], decimal_mark: :comma }
  expect only("1.200 x 6-2", settings).assumptions().map(((side, made)) => "{side}: {made}") == [
    "0: the unit is the millimeter",
    "0: this side is the width",
    "0: the decimal mark is a comma",
    "1: the hyphen is between feet and inches",
    "1: this side is the height",
  ]
}
