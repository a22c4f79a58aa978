import sizes { Settings }

// Writes out what a text was read as, so that a test can compare all of it in one line.
pub fn read(text: Str, settings: Settings = Settings {}) -> Text {
  sides = sizes.parse(text, settings)
  sides.map(side => side.length.text_in(side.unit)).join(" x ")
}
