// Every short jumble of the pieces that sizes are made of, checked against rules that don't depend
// on knowing what it means.

import sizes { Reading, Settings }
import ./helpers { readings_if_any }

const pieces: List<Text> = [
  "6", " 2", "1/2", "1,200", "-", "'", " in", "m", " x ", ", ", " W", "H ", "(", ")",
]

const all_settings: List<Settings> = [
  Settings {},
  Settings { unit: :inch, axes: [:width, :height], decimal_mark: :comma },
  Settings { unit: :centimeter, feet_dash_inches: false, decimal_mark: none },
]

fn check(text: Str) {
  results = all_settings.map(settings => readings_if_any(text, settings))
  for index, readings in results {
    for reading in readings {
      // What's printed means the same thing again, with no help from the unit or the axes.
      shown = "{reading}"
      again = readings_if_any(shown, Settings { max_bytes: shown.size })
      expect again.map(lengths) == [lengths(reading)]
      expect again[0].sides.map(side => side.axis) == reading.sides.map(side => side.axis)
    }

    // If nothing was assumed, then other settings can't change the answer.
    if readings is [only]
        and only.assumptions().is_empty()
        and all_settings[index].decimal_mark is not none {
      for others in results { expect others.map(lengths) == [lengths(only)] }
    }
  }
}

fn lengths(reading: Reading) -> List<sizes.Length> { reading.sides.map(side => side.length) }

test "every jumble of four pieces" {
  set_time_limit(120s)
  for a in pieces {
    for b in pieces {
      for c in pieces {
        for d in pieces { check(a + b + c + d) }
      }
    }
  }
}

test "longer jumbles" (choices: List<u8>) {
  check(choices.map(choice => pieces[choice % pieces.size]).join(""))
}

test "a size whose printed form is longer than the default limit" { check("6x".repeat(143) + "6") }

test "any text at all" (text: Text) { check(text) }
