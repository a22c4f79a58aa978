import system { FakeStdout }

test "the form asks about a size that has two readings, and explains a refusal" {
  var stdout = FakeStdout.new()
  with Console = edit stdout {
    show("1-1/2 H")
    show("6-8 ft")
  }

  expect stdout.out.utf8_lossy().lines() == [
    "1-1/2 H",
    "  Which did you mean?",
    "  height 1 1/2 in (3.81 cm)",
    "    side 1 assumes that the unit is the inch",
    "  height 12 1/2 in (31.75 cm)",
    "    side 1 assumes that the hyphen is between feet and inches",
    "6-8 ft",
    "  Sorry: this may be a range, and a side has one length, at byte 0.",
  ]
}
