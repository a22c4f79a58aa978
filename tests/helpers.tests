import sizes { Problem, Settings }

pub const in_cm = Settings { unit: :centimeter }

// Writes out every reading of a text, so that a test can compare all of them in one line.
pub fn read(text: Str, settings: Settings = Settings {}) -> Text {
  sizes.parse(text, settings).readings().map(reading => "{reading}").join(" or ")
}

pub fn only(text: Str, settings: Settings = Settings {}) -> sizes.Reading {
  :one(reading) = sizes.parse(text, settings) else panic("the text has several readings")
  reading
}

// Returns the text's one reading, which mustn't assume anything.
pub fn plain(text: Str) -> Text {
  reading = only(text, in_cm)
  expect reading.assumptions().is_empty()
  "{reading}"
}

// Writes out every reading, none of which may assume anything.
pub fn plain_readings(text: Str) -> List<Text> {
  readings = sizes.parse(text, in_cm).readings()
  expect readings.all(reading => reading.assumptions().is_empty())
  readings.map(reading => "{reading}")
}

pub fn refusal(text: Str) -> (Problem, Size)? {
  _ = sizes.parse(text, in_cm) catch error { return (error.problem, error.offset) }
  none
}
