// The parts of one length are like the digits of a number, so they can be read back from their sum.

import sizes { Fraction, Length, Unit }
import ./helpers { printed, readings_if_any, stated_once }

// Returns the length of each reading that has just one side, and is stated once.
fn sums(text: Str) -> List<Length> {
  stated_once(readings_if_any(text))
    .filter_map(reading => if reading.sides is [side] { side.length } else { none })
}

table Amount | text: Str | halves: u64 {
  zero       | "0"       | 0
  two        | "2"       | 4
  with_point | "2.0"     | 4
  half       | "1/2"     | 1
  decimal    | "0.5"     | 1
  mixed      | "2 1/2"   | 5
}

fn Amount.of(self, unit: Unit) -> Length { Length(Fraction(@halves, 2), unit) }

test "parts are added only if the first is the sum's whole number of its unit" {
  front = each("", "3 km ")
  joint = each(" ", ", ", " and ", "\n")
  for larger in Unit.all {
    if front != "" and (not larger.is_metric or larger == :kilometer) { continue }
    for smaller in Unit.all {
      for first in Amount.all {
        for second in Amount.all {
          sum = first.of(larger).add(second.of(smaller))
          whole_part = sum.amount_in(larger).to_float()?.floor()
          is_one_length = larger.is_metric == smaller.is_metric
            and larger.micrometers > smaller.micrometers
            and first.halves % 2 == 0
            and whole_part == F64(first.halves / 2)

          total = sum.add(Length(Fraction(if front == "" { 0 } else { 3 }), :kilometer))
          expect sums("{front}{first.text} {larger.symbol}{joint}{second.text} {smaller.symbol}")
            == if is_one_length { [total] } else { [] }
        }
      }
    }
  }
}

// Returns the readings that brackets would give, if the joint may come before a second statement.
fn as_restated(first: Str, joint: Str, second: Str) -> List<Text> {
  if joint is ", " | "\n" { printed(readings_if_any("{first} ({second})")) } else { [] }
}

test "a comma has the readings of a space and those of an x, but in 5 ft, 3 in" {
  joint = each(", ", ", and ", " and ", "\n")
  for larger in Unit.all {
    for amount in ["3", "30", "2.5", "3 1/2", "1/2"] {
      for smaller in Unit.all.map(unit => copy unit.symbol) + [""] {
        // This is a mixed number, like `5 and 1/2 ft`.
        if joint == " and " and amount == "1/2" and smaller == "" { continue }
        (first, second) = ("5 {larger.symbol}", "{amount} {smaller}")
        joined = printed(readings_if_any("{first} {second}"))
        apart = printed(readings_if_any("{first} x {second}"))
        expected = if larger == :foot and smaller == "in" and not joined.is_empty() {
          joined
        } else if smaller == "" and joint != " and " {
          apart + joined
        } else {
          joined + apart
        }

        expect printed(readings_if_any("{first}{joint}{second}"))
          == as_restated(first, joint, second) + expected
      }
    }
  }
}

test "a part after a comma is a side of its own first, if it's a thickness or a diameter" {
  joint = each(", ", ", and ", " and ", "\n")
  label = each(" thick", "-thick", " thk", " (thickness)", " dia.", " in diameter", " Ø")
  for (front, back) in [("", ""), ("10 x ", ""), ("L ", ""), ("", " x 1m5"), ("", " 7 in")] {
    for larger in Unit.all {
      for smaller in Unit.all.map(unit => copy unit.symbol) + [""] {
        for amount in ["3", "30", "3 1/2"] {
          (first, second) = ("{front}5 {larger.symbol}", "{amount} {smaller}{label}{back}")

          // A space may count as a comma here, but the period of an abbreviation only joins.
          joined = printed(readings_if_any("{first}.{second}"))
          apart = printed(readings_if_any("{first} x {second}"))
          expect printed(readings_if_any("{first}{joint}{second}"))
            == as_restated(first, joint, second) + apart + joined
        }
      }
    }
  }
}

test "any other label, or one that's another number's, leaves the whole length first" {
  joint = each(", ", " and ", "\n")
  for label in ["long", "wide", "tall", "deep", "L", "W", "H", "D"] {
    expect printed(readings_if_any("8 ft{joint}4 in {label}"))
      == printed(readings_if_any("8 ft 4 in {label}"))
    expect printed(readings_if_any("2 m{joint}4 cm {label}"))[0]
      == printed(readings_if_any("2 m 4 cm {label}"))[0]
  }

  expect printed(readings_if_any("dia 8 ft{joint}4 in")) == ["diameter 100 in"]
  for next in ["\nDiameter: 2 in", " Ø2 in", " x 2 in dia"] {
    expect printed(readings_if_any("8 ft{joint}4 in{next}"))
      == ["100 in x diameter 2 in", "8 ft x 4 in x diameter 2 in"]
  }
}

test "two lines that are each a side are read as two sides, or else refused" {
  line_break = each("\n", "\r", "\r\n", "\u{b}", "\u{c}", "\u{85}", "\u{2028}", "\u{2029}", " \n\t")
  for first in ["2", "2 m", "2 m.", "2 (m)", "2 [yd] ()", "2\"", "W 2", "2 m W", "1 m 20 cm"] {
    for second in ["5", "5 mm", "1/2", "½ in", "2 ft", "()5 mm", "H 5 mm", "5 mm H"] {
      found = printed(readings_if_any("{first}{line_break}{second}"))
      apart = printed(readings_if_any("{first} x {second}"))
      expect found.is_empty() or apart.all(reading => found.has(reading))
      expect found == printed(readings_if_any("{first}\n{second}"))
    }
  }
}

test "a metric unit between digits can be read as a decimal point, or else it's refused" {
  unit = each("km", "m", "dm", "cm", "mm")
  half = each(".5", " 1/2")
  for width in 1..=4 {
    for rest in 0..min(10.pow(width), 120) {
      digits = rest.zero_pad(width)
      found = sums("7{unit}{digits}")
      expect found.is_empty() or found.has(sums("7.{digits} {unit}")[0])

      // A half on the end doesn't make a doubtful last part any clearer.
      expect sums("7{unit}{digits}{half}").is_empty() == found.is_empty()
    }
  }
}
