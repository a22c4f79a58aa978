// Units, and lengths that convert between them with no rounding.

import ./fraction { Fraction }

// The inch is the international one, so every unit is a whole number of micrometers.
pub table Unit | symbol: Str | micrometers: u64 | is_metric: Bool {
  millimeter   | "mm"        | 1_000            | true
  centimeter   | "cm"        | 10_000           | true
  decimeter    | "dm"        | 100_000          | true
  meter        | "m"         | 1_000_000        | true
  kilometer    | "km"        | 1_000_000_000    | true
  inch         | "in"        | 25_400           | false
  foot         | "ft"        | 304_800          | false
  yard         | "yd"        | 914_400          | false
}

// A length doesn't remember its unit, so 1 ft == 12 in.
pub type Length { pub readonly micrometers: Fraction }

pub Length is Equal

pub fn Length.new(amount: Fraction, unit: Unit) -> Length {
  claim result.micrometers.is_ratio(amount.top() * unit.micrometers, amount.bottom())

  Length { micrometers: amount.mul(Fraction(unit.micrometers)) }
}

// Returns how many of the unit make this length.
pub fn Length.amount_in(self, unit: Unit) -> Fraction {
  claim result.is_ratio(@micrometers.top(), @micrometers.bottom() * unit.micrometers)

  @micrometers.mul(Fraction(1, unit.micrometers))
}

pub fn Length.add(self, other: Length) -> Length {
  spec a = @micrometers
  spec b = other.micrometers
  claim result.micrometers.is_ratio(
    a.top() * b.bottom() + b.top() * a.bottom(),
    a.bottom() * b.bottom(),
  )

  Length { micrometers: @micrometers.add(other.micrometers) }
}

// Returns -1, 0 or 1 if this length is shorter than, equal to or longer than the other.
pub fn Length.compare(self, other: Length) -> Int {
  spec a = @micrometers
  spec b = other.micrometers
  claim result == (a.top() * b.bottom() - b.top() * a.bottom()).sign()
  claim (result == 0) == (self == other)

  proof fraction.equal_by_value(@micrometers, other.micrometers)
  @micrometers.compare(other.micrometers)
}

// Writes the length exactly, as in "63 1/2 in" or "2.5 cm". A metric amount is a decimal if it can
// be, and any other is a mixed number.
pub fn Length.text_in(self, unit: Unit) -> Text {
  amount = @amount_in(unit)
  if unit.is_metric and amount.decimal() is some(digits) { return "{digits} {unit.symbol}" }
  "{amount} {unit.symbol}"
}

Length is Shown {
  fn text(self) -> Text { @text_in(:millimeter) }
}

pub proof fn conversion_loses_nothing(amount: Fraction, unit: Unit) {
  claim Length(amount, unit).amount_in(unit) == amount

  fraction.equal_by_value(Length(amount, unit).amount_in(unit), amount)
}

pub proof fn three_thirds_make_one(unit: Unit) {
  spec third = Length(Fraction(1, 3), unit)
  claim third.add(third).add(third) == Length(Fraction(1), unit)

  spec one = Length(Fraction(1), unit)
  spec size = Int(unit.micrometers)
  spec two_thirds = third.add(third)
  spec total = two_thirds.add(third)
  fraction.numerators_add(
    third.micrometers,
    third.micrometers,
    two_thirds.micrometers,
    size,
    size,
    3,
  )
  fraction.numerators_add(
    two_thirds.micrometers,
    third.micrometers,
    total.micrometers,
    2 * size,
    size,
    3,
  )
  prove total.micrometers.is_ratio(size, 1) and one.micrometers.is_ratio(size, 1)
  fraction.equal_by_value(total.micrometers, one.micrometers)
}
