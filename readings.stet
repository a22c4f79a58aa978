// What a text was read as.

import ./exact/length { Length, Unit }

// A caller has to look at which case it has, so a guess can't pass for the only reading.
pub type Parsed = one(Reading) | ambiguous(List<Reading>)

// The sides are in the order that they were written.
pub data Reading { sides: List<Side> }

// `unit` is the one that the side was read in, or the smallest if it has several.
pub data Side { length: Length, unit: Unit, unit_source: UnitSource, assumptions: List<Assumption> }

// A shared unit was written elsewhere in the text, and an assumed one came from the settings.
pub type UnitSource = written | shared | assumed

// Something that the text didn't say, and that was taken from the settings.
pub type Assumption = unit(Unit) | feet_dash_inches

// Returns every reading, with the most usual one first.
pub fn Parsed.readings(self) -> List<Reading> {
  match self {
    :one(reading) => [reading]
    :ambiguous(readings) => readings
  }
}

// Returns the assumptions of all the sides, each with the index of its side.
pub fn Reading.assumptions(self) -> List<(Size, Assumption)> {
  var all = List<(Size, Assumption)>()
  for index, side in @sides {
    for assumption in side.assumptions { all.push((index, assumption)) }
  }

  all
}

// Two readings say the same thing if they differ only in how they were reached.
pub fn Reading.says_same_as(self, other: Reading) -> Bool {
  @sides.map(side => side.length) == other.sides.map(side => side.length)
}

Reading is Shown {
  fn text(self) -> Text { @sides.map(side => "{side}").join(" x ") }
}

Side is Shown {
  fn text(self) -> Text { @length.text_in(@unit) }
}

Assumption is Shown {
  fn text(self) -> Text {
    match self {
      :unit(unit) => "the unit is {unit.symbol}"
      :feet_dash_inches => "the hyphen is between feet and inches"
    }
  }
}
