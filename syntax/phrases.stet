// What a text says, before anything that it leaves out is filled in.

import ../exact/fraction { Fraction }
import ../exact/length { Length, Unit }
import ../exact/steps { Precision }
import ../readings { Axis, DecimalMark }

// `caption_unit` is one that's written for the size as a whole, as in `Size (cm): 30 x 40`. The
// phrase is prompted if that unit is a form's, and not just one before a number, as in `cm 30`.
pub data Phrase { sides: List<WrittenSide>, caption_unit: Unit?, is_prompted: Bool }

// The phrases that each statement may be, in a size that's stated twice.
pub data Restatement { firsts: List<Phrase>, seconds: List<Phrase> }

pub spec fn Restatement.has_sides(self) -> Bool {
  @firsts.size > 0
    and @seconds.size > 0
    and (every phrase in @firsts { phrase.sides.size > 0 })
    and every phrase in @seconds { phrase.sides.size > 0 }
}

pub data WrittenSide {
  measure: Measure,
  // That of its last number, which is in its smallest unit.
  precision: Precision,
  label: Axis?,
  assumed_mark: DecimalMark?,
  offset: Size,
  // The offsets of its fractions that have a top number of 10 or more, and no whole number.
  long_fractions: List<Size>,
}

pub type Measure =
  | stated(Stated)
  | bare(Fraction)           // 30
  | feet_inches(FeetInches)  // 6-2, which can only be feet and inches
  | dashed(Dashed)           // 1-1/2

// It rises if its second number is the larger, as in a range.
pub data FeetInches { length: Length, rises: Bool }

// The two things that a whole number, a hyphen and a fraction can mean.
pub data Dashed { mixed: Fraction, feet_and_inches: Length }

// A length whose unit is written on its own side. 5 ft 3 in has two units, and 30 cm has one.
pub data Stated { length: Length, largest: Unit, smallest: Unit }

// The habits that change what a text says. A writer is taken to keep to one style in a text, so the
// number of readings doesn't grow with the number of sides. `Style {}` is the usual one.
pub data Style {
  // `5 ft 1/2` is 5 1/2 ft and `1m5` is 1.5 m, where they'd usually end in inches and centimeters.
  tail_keeps_unit: Bool = false,
  // `2 m, 30 cm` and `2 m and 30 cm` are two sides each.
  commas_split: Bool = false,
  // `2 m, 30` is one side.
  comma_joins_tail: Bool = false,
  // The H of `30 x 40 H 50` is the 50's.
  label_leads: Bool = false,
  // The mm of `cm 30 x 40 high mm 5 thick` is the 40's, though the first unit leads its number.
  later_units_trail: Bool = false,
}

// 6-2" can only be feet and inches, but 6-8" is just as likely to be a range.
pub fn FeetInches.fits(self, unit: Unit) -> Bool { not @rises and unit is :foot | :inch }

// Says whether the side states this unit, as its only one or as its first or last.
pub fn Measure.is_in(self, unit: Unit) -> Bool {
  self is :stated(stated) and (stated.largest == unit or stated.smallest == unit)
}

pub fn Stated.new(amount: Fraction, unit: Unit) -> Stated {
  Stated { length: Length(amount, unit), largest: unit, smallest: unit }
}

pub fn Stated.plus(self, amount: Fraction, unit: Unit) -> Stated {
  Stated { length: @length.add(Length(amount, unit)), largest: @largest, smallest: unit }
}

pub spec fn Phrase.has_unit(self, unit: Unit) -> Bool {
  @caption_unit == unit or any side in @sides {
    side.measure is :stated(stated) and (stated.largest == unit or stated.smallest == unit)
  }
}

pub spec fn Phrase.has_no_unit(self) -> Bool {
  @caption_unit is none and every side in @sides { side.measure is not :stated(_) }
}

// Says that the side at `other` states a unit, and that none between the two does.
pub spec fn Phrase.is_lender(self, index: Int, other: Int) -> Bool {
  0 <= index < @sides.size
    and 0 <= other < @sides.size
    and @sides[other].measure is :stated(_)
    and every at in min(index, other) + 1..max(index, other) {
      @sides[at].measure is not :stated(_)
    }
}

// Says that the unit is the caption's, or if there's none, that a nearest side on either hand has
// it.
pub spec fn Phrase.offers(self, index: Int, unit: Unit) -> Bool {
  if @caption_unit is not none { return @caption_unit == unit }
  any other in 0..@sides.size {
    @is_lender(index, other)
      and @sides[other].measure is :stated(stated)
      and (stated.largest == unit or stated.smallest == unit)
  }
}
