import sizes { Error, Settings }
import ./helpers { in_cm, meaning, only, read, readings_if_any }

test "a legend labels the sides, and beats the default order" {
  text = each(
    "30 x 40 cm (W x H)",
    "30x40cm WxH",
    "30 x 40 (WH) cm",
    "30 x 40 [width x height, in cm]",
    "30 x 40 cm, W/H",
    "W x H: 30 x 40 cm",
    "Size (W x H, cm): 30 x 40",
    "Dimensions in cm (WxH) = 30 x 40",
    "30W x 40H cm (W x H)",
    "30 (W) x 40 (H) cm",
    "(W)30 x (H)40 (cm)",
    "Width (cm): 30, Height: 40",
  )
  reading = only(text, Settings { unit: :inch, axes: [:height, :width] })
  expect "{reading}" == "width 30 cm x height 40 cm" and reading.assumptions().is_empty()
}

test "a caption's unit goes to every side that has none" {
  expect read("Size (cm): 30 x 40 x 5 mm") == "30 cm x 40 cm x 5 mm or 30 mm x 40 mm x 5 mm"
  expect read(each("cm 30 x 40", "in cm: 30 x 40")) == "30 cm x 40 cm"
  expect read("(30 x 40) cm") == "30 cm x 40 cm"
}

test "a legend settles a comma" {
  expect read("2 m, 30 cm (W x H)") == "width 2 m x height 30 cm"
}

test "a legend that doesn't fit is refused" {
  expect read("30 x 40 cm (LxWxH)") fails Error { problem: :legend_mismatch, offset: 12 }
  expect read("WxH: 30H x 40W cm") fails Error { problem: :legend_mismatch, offset: 0 }
  expect read("WxW: 30 x 40 cm") fails Error { problem: :repeated_axis, offset: 10 }
  expect read("WxH: 30 x 40 cm HxW") fails Error { .. }
  expect read("Size in mm: 30 x 40 WxH cm") fails Error { .. }
}

test "a number in brackets is never added to the size" {
  expect read("1 m (50 cm)") fails Error { problem: :wrong_systems, offset: 5 }
  expect read("(1 m) 50 cm") fails Error { problem: :misplaced_bracket, offset: 0 }
  expect read("1 m (W") fails Error { problem: :misplaced_bracket, offset: 4 }
  expect read("1 m)") fails Error { problem: :misplaced_bracket, offset: 3 }
}

test "of several misplaced brackets, the first to close is refused, or else the last left open" {
  for (text, offset) in [("((1 m", 1), ("((1 m)", 0), ("(1 x (2) m", 5), ("(1 m)) (", 5)] {
    expect read(text) fails error and error == Error { problem: :misplaced_bracket, offset }
  }
}

test "a side's own unit may have been meant to override the caption's" {
  for (text, expected) in [
    ("Size (cm): 12 x 16 in", "12 cm x 16 in or 12 in x 16 in"),
    ("Size (cm): 30 x 40 x 5 mm", "30 cm x 40 cm x 5 mm or 30 mm x 40 mm x 5 mm"),
    ("Size (cm): 30 x 40 cm", "30 cm x 40 cm"),
    ("Size (in): 30 x 40", "30 in x 40 in"),
    ("Width (cm): 12 x Height: 16 in", "width 12 cm x height 16 in"),
  ] {
    expect read(text, in_cm) == expected
    expect sizes.parse(text, in_cm).readings().all(reading => reading.assumptions().is_empty())
  }
}

test "a caption is read as if filled in, and then as if it had no unit, if a side has its own" {
  (with_unit, without) = each(
    ("Size (UNIT): SIDES", "Size: SIDES"),
    ("Dims UNIT SIDES", "Dims SIDES"),
    ("UNIT: SIDES", "SIDES"),
    ("UNIT LxWxH SIDES", "LxWxH SIDES"),
    ("SIDES (L x W x H, UNIT)", "SIDES (L x W x H)"),
  )
  unit = each("cm", "inch")

  // A _ marks where a side's unit is left out.
  pool: List<Text> = ["12_", "0_", "1-1/2_", "16 in", "5 mm", "6'8\"", "1m5", "2 m, 30 cm"]
  for a in pool {
    for b in pool {
      for c in pool {
        sides = "{a} x {b} x {c}"
        (filled, typed) = (sides.replace("_", " {unit}"), sides.replace("_", ""))
        var expected = readings_if_any(without.replace("SIDES", filled)).map(meaning)

        // There's no default unit here, so this adds nothing unless a side has a unit of its own.
        for other in readings_if_any(without.replace("SIDES", typed)).map(meaning) {
          expected.push_unique(other)
        }

        text = with_unit.replace("UNIT", unit).replace("SIDES", typed)
        expect readings_if_any(text, Settings { unit: :yard }).map(meaning) == expected
      }
    }
  }
}

test "a unit that's before one side, and is no caption's prompt, settles that side" {
  expect read("Width (cm): 12 x 16 in") == "width 12 cm x 16 in"
  expect read("cm 12 x 16 in") == "12 cm x 16 in"
}

test "a text that can't do without its caption's unit keeps its reading" {
  expect read("Size (in): 6-2 x 30 cm") == "74 in x 30 cm"
  expect read("Size (cm): 6-2 x 30 in") fails Error { problem: :may_be_range, offset: 11 }
}
