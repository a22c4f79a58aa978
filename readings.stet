// What a text was read as.

import ./exact/length { Length, Unit }

// A caller has to look at which case it has, so a guess can't pass for the only reading.
pub type Parsed = one(Reading) | ambiguous(List<Reading>)

// The sides are in the order that they were written.
pub data Reading { sides: List<Side> }

pub data Side {
  length: Length,
  // This is none if neither the text nor the settings say which side it is.
  axis: Axis? = none,
  // The unit that the side was read in, or the smallest if it has several.
  unit: Unit,
  unit_source: UnitSource,
  assumptions: List<Assumption> = [],
  // This is none unless the size is stated twice. The length and its unit above are the first's.
  second: SecondLength? = none,
}

// A side as it's stated in the other system. The unit is the smallest, if it has several.
pub data SecondLength { length: Length, unit: Unit }

pub type Axis = length | width | height | depth | thickness | diameter

// A shared unit was written elsewhere in the text, and an assumed one came from the settings.
pub type UnitSource = written | shared | assumed

// Something that the text didn't say, and that was taken from the settings.
pub type Assumption = unit(Unit) | axis(Axis) | feet_dash_inches | decimal_mark(DecimalMark)

pub type DecimalMark = point | comma

// Returns every reading, with the most usual one first.
pub fn Parsed.readings(self) -> List<Reading> {
  match self {
    :one(reading) => [reading]
    :ambiguous(readings) => readings
  }
}

// Returns the length of the side that has this axis, if one does.
pub fn Reading.along(self, axis: Axis) -> Length? {
  @sides.first_where(side => side.axis == axis)?.length
}

// Returns the assumptions of all the sides, each with the index of its side.
pub fn Reading.assumptions(self) -> List<(Size, Assumption)> {
  var all = List<(Size, Assumption)>()
  for index, side in @sides {
    for assumption in side.assumptions { all.push((index, assumption)) }
  }

  all
}

Reading is Shown {
  fn text(self) -> Text { @sides.map(side => "{side}").join(" x ") }
}

Side is Shown {
  fn text(self) -> Text {
    var amount = @length.text_in(@unit)
    if @second is some(second) { amount.add(" ({second.length.text_in(second.unit)})") }
    if @axis is some(axis) { "{axis.name} {amount}" } else { amount }
  }
}

Assumption is Shown {
  fn text(self) -> Text {
    match self {
      :unit(unit) => "the unit is the {unit.name}"
      :axis(axis) => "this side is the {axis.name}"
      :feet_dash_inches => "the hyphen is between feet and inches"
      :decimal_mark(mark) => "the decimal mark is a {mark.name}"
    }
  }
}
