import sizes { Error, Settings }
import ./helpers { comma_mark, no_mark, only, read }

test "a number with one meaning needs no setting" {
  text = "2,5 x 2.5 x 0,125 x 1,200.5 x 1.200,5 x 1234,567 x 1,000,000 mm"
  reading = only(text, each(Settings {}, comma_mark, no_mark))
  expect "{reading}"
    == "2.5 mm x 2.5 mm x 0.125 mm x 1200.5 mm x 1200.5 mm x 1234.567 mm x 1000000 mm"
  expect reading.assumptions().is_empty()
}

test "the default mark settles 1,200, and that's reported" {
  expect read("30 x 1,200 mm") == "30 mm x 1200 mm"
  expect only("30 x 1,200 mm").assumptions() == [(1, :decimal_mark(:point))]
  expect read("1,200 x 1.200 mm", comma_mark) == "1.2 mm x 1200 mm"
  expect only("1,200 mm", comma_mark).assumptions() == [(0, :decimal_mark(:comma))]
}

test "another number in the text beats the default mark" {
  reading = only("1,200 x 2,5 m")
  expect "{reading}" == "1.2 m x 2.5 m" and reading.assumptions().is_empty()
  expect read("1,200 x 2.5 mm", comma_mark) == "1200 mm x 2.5 mm"
}

test "with no default mark, both readings are returned if both make sense" {
  expect read("1,200 x 1,500 mm", no_mark) == "1200 mm x 1500 mm or 1.2 mm x 1.5 mm"
  expect read("5 ft 1.125 in", no_mark) == "61 1/8 in"
}

test "with no default mark, none is reported" {
  expect sizes.parse("1,200 mm", no_mark).readings().map(reading => reading.assumptions().size)
    == [0, 0]
}

test "a thousands separator has one to three digits before it, and three after it" {
  expect read("1,234 x 12,345 x 123,456 mm") == "1234 mm x 12345 mm x 123456 mm"
  expect read("1,23 x 1,2345 x 1234,567 mm") == "1.23 mm x 1.2345 mm x 1234.567 mm"
}

test "a comma doesn't begin a number" { expect read("30 ,5 cm") == "30 cm x 5 cm" }

test "digits that may be a list of sides aren't read as one number" {
  text = each("30,40,50", "100,200,300", "1,2.5", "1,200/3")
  expect read("{text} mm") fails Error { problem: :malformed_number, offset: 0 }
}
