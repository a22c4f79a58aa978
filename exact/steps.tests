import ./fraction { Fraction }

fn decimal(digits: u64, places: Size, unit: Unit) -> Rounded {
  length = Length(Fraction(digits, u64(10.pow(places))), unit)
  Rounded { length, unit, precision: :places(places) }
}

fn inches(top: u64, bottom: u64) -> Rounded {
  precision = Precision.over(Nat.from_u64(bottom))
  Rounded { length: Length(Fraction(top, bottom), :inch), unit: :inch, precision }
}

// Returns the first and the last of the whole micrometers that agree with a length.
fn reach(length: Rounded, tried: [u64]) -> List<u64> {
  agreeing = tried.filter(micrometers => {
    other = decimal(micrometers, 3, :millimeter)
    expect length.agrees_with(other) == other.agrees_with(length)
    length.agrees_with(other)
  })

  [agreeing.first(), agreeing.last()].filter_map(end => end)
}

fn around(low: u64, high: u64) -> List<u64> { [low - 1, low, high, high + 1] }

test "a short length agrees with those that are within half a step" {
  expect reach(decimal(1, 0, :inch), around(12_700, 38_100)) == [12_700, 38_100]
  expect reach(decimal(10, 1, :inch), around(24_130, 26_670)) == [24_130, 26_670]
  expect reach(inches(1, 2), around(11_112, 14_288)) == [11_112, 14_288]
  expect reach(inches(8, 16), around(11_906, 13_494)) == [11_906, 13_494]
}

test "a long length agrees with those that are within 2% of the larger" {
  expect reach(decimal(500, 1, :inch), around(1_244_600, 1_295_918)) == [1_244_600, 1_295_918]
}

test "both steps count" {
  expect decimal(1, 0, :inch).agrees_with(decimal(4, 0, :centimeter))
  expect not decimal(1, 0, :inch).agrees_with(decimal(40, 1, :centimeter))
  expect not decimal(10, 1, :inch).agrees_with(decimal(4, 0, :centimeter))
}
