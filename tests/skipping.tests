// No part of a text is skipped.

import sizes { Error, Settings }
import ./helpers { read }

test "a unit before a number that has another is refused" {
  text = each("30 x cm 40 in", "30 x cm 40 W in", "30 x cm 5 ft 3 in", "30 x cm 6-2 in")
  expect read(text) fails Error { problem: :unused_unit, offset: 5 }
  expect read(each(" cm 40 in", " cm, 30 in x 40 in")) fails Error {
    problem: :unused_unit,
    offset: 1,
  }

  expect read("W cm 40 in") fails Error { problem: :unused_unit, offset: 2 }
  expect read("30 in H cm 50 in") fails Error { problem: :unused_unit, offset: 8 }
}

test "a unit before a number is read if a side takes it" {
  expect read(each("30 x cm 40", "30 x cm 40 cm", "cm 30 cm x 40 cm")) == "30 cm x 40 cm"
  expect read("cm 30 in x 40") == "30 in x 40 cm"
  expect read("W ({each("ft", "in")}) 5 ft 3 in") == "width 63 in"
  expect read("W (in) 1-1/2 x H (ft) 6-2") == "width 1 1/2 in x height 74 in"
}

test "a form's prompt gives way to the unit in its answer" {
  expect read(each("Width (cm): 2 m", "Width (cm) - 2 m")) == "width 2 m"
  expect read(each("Size (cm) 2 m x 3 m", "cm: 2 m x 3 m")) == "2 m x 3 m"
  expect read(each("2 m x 3 m (W x H, cm)", "cm WxH 2 m x 3 m")) == "width 2 m x height 3 m"
}

test "a minus sign before a unit isn't skipped" {
  expect read("30 x -cm 40") fails Error { problem: :expected_number, offset: 5 }
}

test "an inch isn't dropped along with the preposition after it" {
  metric = Settings { unit: :millimeter }
  expect read("12{each(" in", " in.", "in", "\"")} in diameter", metric) == "diameter 12 in"
  expect read("5 ft 3 in in height", metric) == "height 63 in"
  expect read("Size in in (WxH): 30 x 40", metric) == "width 30 in x height 40 in"
  expect read("30 in in cm", metric) fails Error { problem: :expected_separator, offset: 9 }
}

test "an inch isn't taken for a preposition before a second unit" {
  text = each("400in cm", "4 in. cm", "4 in (cm)", "4 (in)cm", "400 in'")
  expect read(text) fails Error { problem: :expected_separator, offset: 6 }
  expect read(each("40 in cm", "40 in\u{a0} cm", "40(in cm)", "Size in (cm): 40")) == "40 cm"
  expect read("40in\"") == "40 in"
}

test "what may be a decimal point isn't skipped as a unit's period" {
  text = each("     cm.5", "30 x in.5", "30 W cm.5 H", "300 Wcm.5 H")
  expect read(text) fails Error { problem: :malformed_number, offset: 7 }
  expect read(each("5ft.3in", "5-ft.3in")) == "63 in"
  expect read("cm. .5") == "0.5 cm"
}
