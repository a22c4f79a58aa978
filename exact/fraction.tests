type Denominator = u8 where it > 0

test "three thirds are one" {
  third = Fraction(1, 3)
  expect third.add(third).add(third) == Fraction(1)
  expect Fraction(3, 3).is_whole() and not third.is_whole()
}

expect Fraction.from_big(Nat.from_u64(1), Nat.zero()) is none

test "a fraction prints in lowest terms" {
  expect "{Fraction(0, 7)}" == "0"
  expect "{Fraction(6, 2)}" == "3"
  expect "{Fraction(8, 16)}" == "1/2"
  expect "{Fraction(14, 4)}" == "3 1/2"
}

test "a decimal is exact, or there is none" {
  expect Fraction(0).decimal() == "0"
  expect Fraction(100).decimal() == "100"
  expect Fraction(127, 5).decimal() == "25.4"
  expect Fraction(1, 1024).decimal() == "0.0009765625"
  expect Fraction(1, 3).decimal() is none
}

test "numbers outgrow 64 bits" {
  large = Fraction(10_000_000_000_000_000_000, 3)
  expect "{large.mul(large).mul(Fraction(9))}" == "1" + "0".repeat(38)
}

test "arithmetic agrees with small numbers" (a: u8, b: Denominator, c: u8, d: Denominator) {
  left = Fraction(a, b)
  right = Fraction(c, d)
  expect left.add(right) == Fraction(u64(a) * d + u64(c) * b, u64(b) * d)
  expect left.mul(right) == Fraction(u64(a) * c, u64(b) * d)
  expect left.compare(right) == (Int(a) * d - Int(c) * b).sign()
  expect left.to_float() == F64(a) / F64(b)
}
