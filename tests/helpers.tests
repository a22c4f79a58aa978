import sizes { Axis, Length, Problem, Reading, Settings }

pub const in_cm = Settings { unit: :centimeter }
pub const in_inches = Settings { unit: :inch }
pub const comma_mark = Settings { decimal_mark: :comma }
pub const no_mark = Settings { decimal_mark: none }

// Fails if the text is refused.
pub fn readings_of(text: Str, settings: Settings = Settings {}) -> List<Reading> {
  sizes.parse(text, settings).readings()
}

// A text that's refused has none. Its error still has to be at a place in the text.
pub fn readings_if_any(text: Str, settings: Settings = Settings {}) -> List<Reading> {
  readings_of(text, settings) catch error {
    expect text.slice(0, error.offset) is not none
    []
  }
}

pub fn stated_once(readings: [Reading]) -> List<Reading> {
  readings.filter(reading => reading.sides[0].second is none)
}

pub fn stated_twice(readings: [Reading]) -> List<Reading> {
  readings.filter(reading => reading.sides[0].second is not none)
}

pub fn printed(readings: [Reading]) -> List<Text> { readings.map(reading => "{reading}") }

// The same, for readings that mustn't assume anything.
pub fn printed_plain(readings: [Reading]) -> List<Text> {
  expect readings.all(reading => reading.assumptions().is_empty())
  printed(readings)
}

// Leaves out the units and the assumptions, since 0 cm and 0 in aren't two readings.
pub fn meaning(reading: Reading) -> List<(Length, Length?, Axis?)> {
  reading.sides.map(side => (side.length, side.second?.length, side.axis))
}

// Writes out every reading of a text, so that a test can compare all of them in one line.
pub fn read(text: Str, settings: Settings = Settings {}) -> Text {
  printed(readings_of(text, settings)).join(" or ")
}

pub fn only(text: Str, settings: Settings = Settings {}) -> Reading {
  :one(reading) = sizes.parse(text, settings) else panic("the text has several readings")
  reading
}

// Returns the text's one reading, which mustn't assume anything.
pub fn plain(text: Str) -> Text { printed_plain([only(text, in_cm)])[0] }

// Returns each of the text's readings, none of which may assume anything.
pub fn plain_readings(text: Str) -> List<Text> { printed_plain(readings_of(text, in_cm)) }

pub fn refusal(text: Str) -> (Problem, Size)? {
  _ = sizes.parse(text, in_cm) catch error { return (error.problem, error.offset) }
  none
}
