import sizes { Settings }

pub const in_cm = Settings { unit: :centimeter }

// Writes out every reading of a text, so that a test can compare all of them in one line.
pub fn read(text: Str, settings: Settings = Settings {}) -> Text {
  sizes.parse(text, settings).readings().map(reading => "{reading}").join(" or ")
}

pub fn only(text: Str, settings: Settings = Settings {}) -> sizes.Reading {
  :one(reading) = sizes.parse(text, settings) else panic("the text has several readings")
  reading
}
