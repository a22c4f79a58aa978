// Texts with commas, semicolons and new lines, compared with a slow model that puts brackets around
// what follows each of them in turn.

import sizes { Reading, Settings }
import ./helpers { meaning, printed, readings_if_any, readings_of, stated_twice }

const all_settings: List<Settings> = [
  Settings { unit: :centimeter },
  Settings { axes: [:width, :height, :depth], decimal_mark: :comma },
  Settings { feet_dash_inches: false, decimal_mark: none },
]

// The readings that have second lengths, and where the statements disagree if they do.
data Outcome { readings: List<Reading> = [], disagreement: Size? = none }

fn outcome(text: Str, settings: Settings) -> Outcome {
  found = readings_of(text, settings) catch error {
    return Outcome {
      disagreement: if error.problem == :statements_disagree { error.offset } else { none },
    }
  }

  Outcome { readings: stated_twice(found) }
}

// Says whether a list can be one statement. An "and" that a space can replace is within a length,
// and the ending rules out a second statement.
fn is_one_statement(list: Str, settings: Settings) -> Bool {
  not readings_if_any("{list.replace(" and ", " ")}; 0 in x 0 km", settings).is_empty()
}

// Each joint is two bytes long, like the ` (` that's put in its place, so offsets stay the same.
fn check(text: Str, is_list: Bool, settings: Settings) {
  var expected = Outcome {}
  for at in 0..text.size {
    if text.slice(at, at + 2) is not some(", " | "; " | " \n") { continue }
    cut = outcome("{text[..at]} ({text[at + 2..]})", settings)
    for reading in cut.readings {
      if not expected.readings.any(kept => meaning(kept) == meaning(reading)) {
        expected.readings.push(reading)
      }
    }

    expected.disagreement = expected.disagreement else cut.disagreement
  }

  if not expected.readings.is_empty() or (is_list and is_one_statement(text, settings)) {
    expected.disagreement = none
  }

  expect (text, outcome(text, settings)) == (text, expected)
}

// Nothing but commas, semicolons and new lines parts the sides of these.
const metric_lists: List<Text> = [
  "1 m", "1m5", "1,000 mm", "1 m, 5 cm", "1 m, 5", "1 \n1 m", "W 1 m", "1 m high", "1, 2 m",
  "1 m; 2", "m: 1", "Size (in): 1 m", "11/12 m", "1 m, 2, 3",
]

const imperial_lists: List<Text> = [
  "39 in", "3-3", "3'3", "3 ft 1/2", "3.281 ft", "3 ft, 3 in", "3 ft \n3", "1 yd 0 ft 3 in",
  "W 39\"", "H 39 in", "39, 79 in", "ft 3, 7", "Size (in): 39; 79", "3 ft, 7, 10",
]

// These add the statements that have an x, a slash or just a label between two sides.
const metric: List<Text> = metric_lists + [
  "(1 x 2) m", "m 1 x 2", "Size (m): 1 x 2", "1 x 2 in m", "W x H: 1 x 2 m", "1 H 2 m",
  "1 x 2 m, 3 cm", "1 x 2",
]

const imperial: List<Text> = imperial_lists + [
  "39 x 79 in", "3-3 x 6-7", "in 39 x 79", "W 39 in / H 79 in", "39 x 79 in (W x H)", "39 x 97 in",
  "39 in x 2 m",
]

test "a break gives just the readings that brackets would, or the same disagreement" {
  (joint, settings) = (each(", ", "; ", " \n"), each(all_settings))
  for one in metric {
    for other in imperial {
      is_list = metric_lists.has(one) and imperial_lists.has(other)
      check(one + joint + other, is_list, settings)
      check(other + joint + one, is_list, settings)
    }
  }
}

test "a legend at the end gives the readings that it would inside the brackets and after them" {
  (joint, legend) = (each(", ", "; ", "\n"), each(" (W x H)", ", WxH", " (W x H, m)", " W x H, in"))
  settings = all_settings[0]
  for one in metric {
    for other in imperial + ["39 x 79"] {
      for (first, second) in [(one, other), (other, one)] {
        found = printed(outcome(first + joint + second + legend, settings).readings)
        for text in ["{first} ({second}{legend})", "{first} ({second}){legend}"] {
          expect outcome(text, settings).readings.all(reading => found.has("{reading}"))
        }
      }
    }
  }
}

// These are so coarse that most agree, and many may be one side or several.
const metric_sides: List<Text> = ["0 km", "0", "0 m", "1 cm", "1,000 mm", "1/2", "0 km 1"]
const imperial_sides: List<Text> = ["0 yd", "0", "1 ft", "1 in", "1.000", "1/2", "1-0", "0 ft 3/2"]
const joints: List<Text> = [", ", ", ", "; ", " \n", " x ", " and "]

fn joint_of(pick: u8) -> Text { joints[pick / 8 % joints.size] }

fn listed(sides: [Text], picks: [u8]) -> Text {
  picks.map(pick => joint_of(pick) + sides[pick % sides.size]).join("")
}

test "a long list is cut wherever brackets could cut it" (firsts: [u8; 8], seconds: [u8; 8]) {
  settings = each(all_settings)
  for (count, other_count) in [(1, 2), (3, 3), (4, 2), (7, 8)] {
    one = "0 km" + listed(metric_sides, firsts[..count])
    other = "0 yd" + listed(imperial_sides, seconds[..other_count])
    is_list = (firsts[..count] + seconds[..other_count]).all(pick => joint_of(pick) != " x ")
    check("{one}, {other}", is_list, settings)
    check("{other}; {one}", is_list, settings)
  }
}
