fn whole(amount: u64, unit: Unit) -> Length { Length(Fraction(amount), unit) }

test "each unit has its defined size" {
  expect whole(1, :inch) == Length(Fraction(254, 10), :millimeter)
  expect whole(1, :foot) == whole(12, :inch)
  expect whole(1, :yard) == whole(3, :foot)
  expect whole(1, :centimeter) == whole(10, :millimeter)
  expect whole(1, :decimeter) == whole(10, :centimeter)
  expect whole(1, :meter) == whole(100, :centimeter)
  expect whole(1, :kilometer) == whole(1000, :meter)
}

test "three thirds of an inch are one inch" {
  third = Length(Fraction(1, 3), :inch)
  expect third.add(third).add(third) == whole(1, :inch)
}

test "lengths compare across units" {
  expect whole(1, :yard).compare(whole(1, :meter)) == -1
  expect whole(50, :inch).compare(whole(127, :centimeter)) == 0
  expect whole(1, :foot).compare(whole(30, :centimeter)) == 1
}

test "a length prints exactly in any unit" {
  height = Length(Fraction(127, 2), :inch)
  expect height.text_in(:inch) == "63 1/2 in"
  expect height.text_in(:foot) == "5 7/24 ft"
  expect height.text_in(:centimeter) == "161.29 cm"
  expect "{height}" == "1612.9 mm"
  expect "{Length(Fraction(1, 3), :inch)}" == "8 7/15 mm"
}
