# sizes
Reads sizes as people type them, such as `5 ft 3 1/2 in` and `30 x 40 x 2.5 cm`, into exact lengths.
It works out omitted units and which number is which side, and reports all that it took from your
defaults. If a text has two sensible readings, you get both.

Add it to a Stet program with `stet add PATH_TO_THIS_FOLDER local/sizes`.

```stet
import local/sizes { Settings }

fn main() {
  settings = Settings { unit: :inch, axes: [:width, :height] }
  match sizes.parse("2'6\" H x 18 1/2 in", settings) {
    :one(reading) => {
      width = reading.along(:width) else return
      Console.print(width.text_in(:centimeter))  // 46.99 cm
      for (side, assumption) in reading.assumptions() {
        Console.print("{side}: {assumption}")  // 1: this side is the width
      }
    }
    :ambiguous(readings) => {
      for reading in readings { Console.print("Did you mean {reading}?") }
    }
  }
}
```

demo/main.stet is a longer example. Build it with `stet build demo/main.stet -o tmp/demo`, and try
`tmp/demo "12H x 18 x 6" 1-1/2`.

## What it reads
| | Examples |
|-|-|
| Numbers | `2.5`, `2,5`, `1,200`, `1/3`, `3 1/2`, `3-1/2`, `3½` |
| Units | mm, cm, dm, m, km, in, ft, yd, their names, and straight or curly `'` and `"` |
| Several units | `5 ft 3 in`, `5'-3 1/2"`, `5'3`, `1m20`, `6-2` |
| Sides | `30 x 40 cm`, `30cm×40`, `8 by 10 in`, `30, 40, 50 cm` |
| Labels | `W30 x H40 cm`, `24"W x 36"H`, `Depth: 5 cm`, `6 ft tall`, `Ø30 cm` |
| Captions | `Size (cm): 30 x 40`, `30 x 40 x 50 cm (L x W x H)` |
| Two readings | `1-1/2` with a default unit, `30 cm x 40 x 5 mm`, `30 x 6'8"`, `120 x 60 H 75 cm`, `1m5` |

Anything else fails with an `Error`, which has a `problem` and a byte `offset`, and prints as a
message. That includes ranges, negative numbers, numbers in words and other words around the size.
NOTES.md has the finer rules.

## Settings
| Field | Default | What it does |
|-|-|-|
| `unit` | none | The unit for a text that has none. Without it, such a text is refused. |
| `axes` | `[]` | The axes for sides with no label, in order. Without them, those sides' axes are none. |
| `feet_dash_inches` | true | Reads `6-2` as 6 ft 2 in. Turn it off to refuse that, and to give `1-1/2` one reading. |
| `decimal_mark` | `:point` | Settles `1,200` and `1.125` if no other number in the text does. With none, you get both readings. |
| `max_bytes` | 1,000 | A longer text is refused, which keeps hostile input cheap. |

## What you get
- `parse` returns `:one(reading)` or `:ambiguous(readings)`. `readings()` lists them in either case.
- A `Reading` has its `sides` in the order written, `along(axis)` and `assumptions()`.
- A `Side` has a `length`, an `axis` if it's known, its `assumptions`, the `unit` that it was read
  in, and a `unit_source`, which is `:written`, `:shared` or `:assumed`.
- A `Length` has `==`, `compare`, `add`, `text_in(unit)` and `amount_in(unit)`, which returns a
  `Fraction`. Make one with `Length(Fraction(1, 3), :inch)`.
- A `Fraction` has a `numerator` and a `denominator` of any size, `add`, `mul`, `compare`,
  `decimal()` and `to_float()`. Only `to_float()` rounds.

## What's proved
- Adding, multiplying, comparing and converting are exact, and equal values are `==`. Three thirds
  of any unit are one.
- No reading has two sides with the same axis, or uses the default unit beside a written one.
- Parsing always ends, and no index or sum goes out of range. Two of the parser's own assumptions are
  checked as it runs.

These are proved of the numbers, units and labels that were found in the text:
- A side keeps its own unit and its own label, whatever the other sides or the settings say.
- A plain number gets a unit that's written in the text, or the default if the text has none.
- A side reports a default exactly when it took that default.
- `1-1/2` is read both ways if the text has no unit, there's a default unit and `feet_dash_inches`
  is on. A reading is only dropped if another has the same lengths and axes.

Finding those numbers, units and labels is only tested. So are the sizes of the units, which
neighbor's unit is shared, the order of the default axes, which other texts have two readings, when
a decimal mark is in doubt, and printing. The tests use examples, generated sizes that are checked by
plain arithmetic, and every jumble of four common pieces.
