// Sizes that are written out from known values, and compared with plain integer arithmetic.

import sizes { Assumption, Axis, Fraction, Settings }

type Whole = Int where 0 <= it <= 999
type Inches = Int where 0 <= it <= 11
type Sixths = Int where 1 <= it <= 5
type Tenths = Int where 0 <= it <= 9

// The sizes of the units are written out again here, so as not to rely on the package's own.
table Written | mark: Str | micrometers: Int | unit: sizes.Unit {
  mm          | "mm"      | 1_000            | :millimeter
  cm          | " cm"     | 10_000           | :centimeter
  m           | " metres" | 1_000_000        | :meter
  inch        | "\""      | 25_400           | :inch
  ft          | " ft."    | 304_800          | :foot
}

type Amount = whole(Whole) | point(Whole, Tenths) | comma(Whole, Tenths) | mixed(Whole, Sixths)
type Measure = bare(Amount) | single(Amount, Written) | feet(Whole, Inches, Sixths)
type Label = absent | letter_before | letter_after | word_before | in_brackets
data Typed { measure: Measure, label: Label }

// Returns an amount's text, and its value in thirtieths.
fn spell(amount: Amount) -> (Text, Int) {
  match amount {
    :whole(n) => ("{n}", n * 30)
    :point(n, tenths) => ("{n}.{tenths}", n * 30 + tenths * 3)
    :comma(n, tenths) => ("{n},{tenths}", n * 30 + tenths * 3)
    :mixed(n, sixths) => ("{n} {sixths}/6", n * 30 + sixths * 5)
  }
}

fn spell_side(side: Typed, axis: Axis) -> Text {
  measure = match side.measure {
    :bare(amount) => spell(amount).0
    :single(amount, unit) => spell(amount).0 + unit.mark
    :feet(feet, inches, sixths) => "{feet}'{inches} {sixths}/6\""
  }

  letter = axis.name[..1].upper_ascii()
  match side.label {
    :absent => measure
    :letter_before => "{letter}{measure}"
    :letter_after => "{measure}{letter}"
    :word_before => "{axis.name}: {measure}"
    :in_brackets => "{measure} ({axis.name})"
  }
}

fn units_of(side: Typed) -> List<Written> {
  match side.measure {
    :bare(_) => []
    :single(_, unit) => [unit]
    :feet(_, _, _) => [:ft, :inch]
  }
}

// Returns the lengths that a side may have, in thirtieths of a micrometer.
fn lengths_of(sides: [Typed], at: Size, default: Written) -> List<Int> {
  match sides[at].measure {
    :single(amount, unit) => [spell(amount).1 * unit.micrometers]
    :feet(feet, inches, sixths) => [((feet * 12 + inches) * 30 + sixths * 5) * 25_400]
    :bare(amount) => {
      lenders = [sides[..at].last_where(has_unit), sides[at..].first_where(has_unit)]
      var units = lenders.flat_map(side => if side is some(found) { units_of(found) } else { [] })
      if units.is_empty() { units.push(default) }
      units.map(unit => spell(amount).1 * unit.micrometers)
    }
  }
}

fn has_unit(side: Typed) -> Bool { side.measure is not :bare(_) }

test "a size reads back as it was written" (sides: [Typed; 3], default: Written, has_order: Bool) {
  axes: List<Axis> = [:depth, :width, :height]
  var spelled = List<Text>()
  for at, side in sides { spelled.push(spell_side(side, axes[at])) }

  settings = Settings { unit: default.unit, axes: if has_order { axes } else { [] } }
  readings = sizes.parse(spelled.join(each("x", " × ", "; ")), settings).readings()
  for at, side in sides {
    expected = lengths_of(sides, at, default).map(length => Fraction(u64(length), 30))
    found = readings.map(reading => reading.sides[at].length.micrometers)
    expect Set.of(found) == Set.of(expected)

    var assumptions = List<Assumption>()
    if not sides.any(has_unit) { assumptions.push(:unit(default.unit)) }
    if side.label == :absent and has_order { assumptions.push(:axis(axes[at])) }
    for reading in readings {
      expect reading.sides.size == 3 and reading.sides[at].assumptions == assumptions
      expect reading.sides[at].axis
        == if side.label != :absent or has_order { axes[at] } else { none }
    }
  }
}
