// A parcel form that shows how it understood each size, and asks when it can't be sure. It reads
// its arguments, or some samples if there are none.

import sizes { Reading, Settings }

const form = Settings { unit: :inch, axes: [:length, :width, :height] }

const samples: List<Text> = [
  "30 x 40 x 2.5 cm", "5 ft 3 1/2 in tall", "12H x 18 x 6", "1-1/2", "6-8 ft",
]

fn show(text: Str) {
  Console.print(text)
  parsed = sizes.parse(text, form) catch error {
    Console.print("  Sorry: {error}.")
    return
  }

  match parsed {
    :one(reading) => describe(reading)
    :ambiguous(readings) => {
      Console.print("  Which did you mean?")
      for reading in readings { describe(reading) }
    }
  }
}

fn describe(reading: Reading) {
  metric = reading.sides.map(side => side.length.text_in(:centimeter)).join(" x ")
  Console.print("  {reading} ({metric})")
  for (index, assumption) in reading.assumptions() {
    Console.print("    side {index + 1} assumes that {assumption}")
  }
}

fn main() {
  arguments = Env.args()
  if arguments.is_empty() {
    for text in samples { show(text) }
  }

  for text in arguments { show(text.utf8_lossy()) }
}
