// A list of sides in two systems, which may also be a size that's stated twice.

import ./helpers {
  in_cm, plain, plain_readings, printed, read, readings_if_any, refusal, stated_once,
}

test "a list whose halves disagree has its sides" {
  joint = each(", ", "; ", "\n")
  expect plain("50 m{joint}2 in wide") == "50 m x width 2 in"
  expect plain("8 ft{joint}18 mm thick") == "8 ft x thickness 18 mm"
  expect plain("12 in{joint}50 cm") == "12 in x 50 cm"
  expect plain("1/2 in dia, 3 m") == "diameter 1/2 in x 3 m"
  expect plain("2 m{joint}1 in thick") == "2 m x thickness 1 in"
}

test "a list whose halves agree is two statements first, and then its sides" {
  for (text, expected) in [
    ("1 m, 20 in wide", "width 1 m (20 in) or 1 m x width 20 in"),
    ("2 m, 5 ft", "2 m (5 ft) or 2 m x 5 ft"),
    (
      "30 cm, 40 cm, 12 in, 16 in",
      "30 cm (12 in) x 40 cm (16 in) or 30 cm x 40 cm x 12 in x 16 in",
    ),
    ("5 ft, 3 in, 160 cm", "63 in (160 cm) or 63 in x 160 cm or 5 ft x 3 in x 160 cm"),
  ] {
    expect read(text, in_cm) == expected
  }

  expect plain_readings("Height: 5'11\"\n180 cm")
    == ["height 71 in (180 cm)", "height 71 in x 180 cm"]
}

test "a text that's no list, or has no reading as one, is only two statements" {
  expect plain("8 x 10 in, 20 x 25 cm") == "8 in (20 cm) x 10 in (25 cm)"
  expect plain("W 12 in; W 30 cm") == "width 12 in (30 cm)"
  for (text, offset) in [
    ("8 x 10 in, 20 x 52 cm", 16),
    ("W 12 in; W 50 cm", 11),
    ("80 cm wide / 40 in", 13),
    ("80 cm wide /\n40 in", 13),
    ("8 in and 10 in, 20 cm, 52 cm", 23),
    ("8 in wide 10 in, 20 cm, 52 cm", 24),
  ] {
    expect refusal(text) == (:statements_disagree, offset)
  }
}

const metric: List<Text> = ["1 m", "50 m", "1m5cm", "1 m and 5 cm", "W: 30 cm", "18 mm thick"]

const imperial: List<Text> = [
  "3 ft", "20 in wide", "3'3\"", "3 and 1/4 ft", "L: 39 in", "1/2 in dia",
]

test "a list in two systems has each reading that it has with an x between its sides" {
  joint = each(", ", "; ", "\n", ",\n", ", and ")
  for (more, other_more) in [("", ""), ("{joint}2 m", "{joint}7 ft")] {
    for one in metric {
      for other in imperial {
        for text in [
          one + more + joint + other + other_more,
          other + other_more + joint + one + more,
        ] {
          as_list = printed(stated_once(readings_if_any(text, in_cm)))
          with_x = printed(stated_once(readings_if_any(text.replace(joint, " x "), in_cm)))
          expect (text, with_x.all(reading => as_list.has(reading))) == (text, true)
        }
      }
    }
  }
}
