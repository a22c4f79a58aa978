# sizes
Reads sizes as people type them, such as `5 ft 3 1/2 in` and `30 x 40 x 2.5 cm`, into exact lengths.
It works out omitted units and which number is which side, and reports all that it took from your
defaults. If a text has two sensible readings, you get both. If it states its size in two systems,
as in `8x10" / 20x25cm`, the two are checked against each other.

Add it to a Stet program with `stet add PATH_TO_THIS_FOLDER local/sizes`.

```stet
import local/sizes { Settings }

fn main() {
  settings = Settings { unit: :inch, axes: [:width, :height] }
  match sizes.parse("2'6\" H x 18 1/2 in", settings) {
    :one(reading) => {
      width = reading.along(:width) else return
      Console.print(width.text_in(:centimeter))  // 46.99 cm
      for (side, assumption) in reading.assumptions() {
        Console.print("{side}: {assumption}")  // 1: this side is the width
      }
    }
    :ambiguous(readings) => {
      for reading in readings { Console.print("Did you mean {reading}?") }
    }
  }
}
```

demo/main.stet is a longer example. Build it with `stet build demo/main.stet -o tmp/demo`, and try
`tmp/demo "12H x 18 x 6" 1-1/2`.

## What it reads
| | Examples |
|-|-|
| Numbers | `2.5`, `2,5`, `1,200`, `1/3`, `3 1/2`, `3-1/2`, `3½` |
| Units | mm, cm, dm, m, km, in, ft, yd, their names, and straight or curly `'` and `"` |
| Several units | `5 ft 3 in`, `5'-3 1/2"`, `5'3`, `1m20`, `6-2` |
| Sides | `30 x 40 cm`, `30cm×40`, `8 by 10 in`, `30, 40, 50 cm` |
| Labels | `W30 x H40 cm`, `24"W x 36"H`, `Depth: 5 cm`, `6 ft tall`, `Ø30 cm` |
| Captions | `Size (cm): 30 x 40`, `30 x 40 x 50 cm (L x W x H)` |
| Two systems | `30 x 40 cm (12 x 16 in)`, `8x10" / 20x25cm`, `W 80 cm (31.5") x H 202 cm (79.5")`, `W 80cm/31.5" x H 202cm/79.5"` |
| Two systems, with no brackets | `8 x 10 in, 20 x 25 cm`, `29 × 36 1/4 in.; 73.7 × 92.1 cm`, `14'9 x 10'6, 4.50m x 3.20m`, `80 cm wide / 31.5 in`, or each system on its own line |
| Two readings | `1-1/2` with a default unit, `30 cm x 40 x 5 mm`, `30 x 6'8"`, `120 x 60 H 75 cm`, `1m5`, `5 ft, 3`, `8 ft, 4 in dia`, `Size (cm): 12 x 16 in`, `2 m, 5 ft` |

Anything else fails with an `Error`, which has a `problem` and a byte `offset`, and prints as a
message. That includes ranges, negative numbers, numbers in words, other words or quotes around the
size, and a unit that no side takes, as in `30 x cm 40 in`. NOTES.md has the finer rules.

### A size that's stated twice
The second statement comes in brackets, or after a slash that follows a unit or a label. It follows
the whole size, or each side has its second length beside it. If it follows the whole size, it may
also come after a comma, a semicolon or a new line, and has each reading that it would in brackets:

```
Size (cm): 30 x 40
Size (in): 12 x 16
```

One statement has to be all metric, and the other all in inches, feet or yards.
- **Units.** Each statement is read as if it stood alone with no default unit, so
  `30 x 40 (12 x 16 in)` is refused. A caption's unit is the first's:
  `Size (cm): 30 x 40 (12 x 16 in)`.
- **Axes.** The sides pair up in order. A label or a legend in either statement, or before or after
  both, labels the pair, as in `80 cm (31.5") wide`. Two different labels on one pair are refused.
- **Agreement.** Two lengths agree if they differ by at most half of their two steps added together,
  or by at most 2% of the larger. A step is one in the last place written, so 1 cm for `80 cm` and
  0.01 m for `4.50m`. A fraction's is an eighth of its unit, or one over its bottom number if that's
  less. If two lengths disagree, the error is `:statements_disagree`, at the second of them.
- **Doubts.** Each pairing of readings that agrees is a reading, so `1m5 (59")` is only 1.5 m, and
  `1 m (3 ft 1/2)` has two. If no number shows the decimal mark, both are tried, and your default is
  only used if both give a reading.

The check has limits:
- A nominal size is refused, as in `8 in (184 mm)`.
- A small typo can pass as rounding, as in `81 cm (31.5 in)`. With coarse steps a large one can, as
  in `1 m (20 in)`.
- A slash between two numbers is a fraction bar, so `6'2/188 cm` is refused. Write `6'2"/188 cm`.
- A comma between digits is part of the number, so `14'9 x 10'6,4.50m x 3.20m` is refused. Put a
  space after it.
- Second lengths that come side by side need brackets or a slash, so `8 in, 20 cm x 10 in, 25 cm`
  has four sides.
- A comma, a semicolon, a new line or a slash next to a label can also be between two sides. It's
  taken to begin a second statement if the two would keep every rule but agreement. So
  `80 cm wide / 40 in` and `8 x 10 in, 20 x 52 cm` are refused, even if more sides were meant. Write
  an x between them, or label each.
- The exception is a list, in which commas, semicolons and new lines are all that part the sides. It
  keeps its readings as a list, after any as two statements that agree. So `50 m, 2 in wide` has two
  sides, and `2 m, 5 ft` is `2 m (5 ft)` or `2 m x 5 ft`. **A typo in such a list passes as more
  sides,** as in `8 in, 10 in, 20 cm, 52 cm`, which has four.
- If the two would break any other rule, the text is read as one statement, and nothing is checked.
  So `W 80 cm / H 31.5 in` has two sides, `30 x 40 cm, 12 in` and `12 in, 30 cm, 300 mm` have three,
  and `30 x 40, 12 x 16 in` has four. Brackets have no such doubt.

### Where the text can't settle it
These rules are simple, so each lets some misreadings through, or refuses some real sizes.
- **Spaces.** A space alone doesn't separate sides, with one exception. If a side after the first
  ends in a smaller part with its own unit, and then a thickness or diameter label, a space or a
  spaced dash before that part is read as a comma. So `4' x 8' 3/4" thick` is first
  `4 ft x 8 ft x thickness 3/4 in`, and then `4 ft x thickness 96 3/4 in`. But `4' x 8' 3" high` is
  only 99 in high, `1 ft 6 in thick` is one side, and `4' x 8' 18 mm thick` is refused, since 18 mm
  is no part of 8 ft.
- **Slashes.** Outside a mixed number, a fraction whose top number is 10 or more is refused if it's
  more than 1, like `11/2"`, or if its unit can only be metric, like `140/200 cm`. So `12/4 in` is
  refused too, as is `11/12 cm`, though a length may be printed that way. `2/6 x 6/8` is read as two
  fractions, and `60/80 in` as one.
- **Areas and volumes.** A unit's word with a space before it and a lone 2 or 3 on its end is
  refused, as in `120 ft2`, unless that digit has a unit, as in `6 ft2in`. So `5 ft3` is refused
  even as a height, and `12m2` is read as a length, like `6ft2`.
- **Milliliters.** `mL` is refused unless another label touches a unit too, as in `2mL x 50cmW`. So
  `2mL x 50 cm W` is refused, while `20cmH, 500 mL` and `500 ML` each have a side of 500 m.
- **Quotes.** A feet or inch mark is refused if it's the first thing in the text, as in
  `" 30 x 40 "`. Later on, one with a space after it is a unit, so `Size: " 30 x 40 "` is in inches.

## Settings
| Field | Default | What it does |
|-|-|-|
| `unit` | none | The unit for a text that has none. Without it, such a text is refused. It's never used for a size that's stated twice. |
| `axes` | `[]` | The axes for sides with no label, in order. Without them, those sides' axes are none. |
| `feet_dash_inches` | true | Reads `6-2` as 6 ft 2 in. Turn it off to refuse that, and to give `1-1/2` one reading. |
| `decimal_mark` | `:point` | Settles `1,200` and `1.125` if no other number in the text does. With none, you get both readings. |
| `max_bytes` | 1,000 | A longer text is refused, which keeps hostile input cheap. |

## What you get
- `parse` returns `:one(reading)` or `:ambiguous(readings)`. `readings()` lists them in either case.
- A `Reading` has its `sides` in the order written, `along(axis)` and `assumptions()`.
- A `Side` has a `length`, an `axis` if it's known, its `assumptions`, the `unit` that it was read
  in, and a `unit_source`, which is `:written`, `:shared` or `:assumed`. If the size is stated
  twice, the length, unit and source are the first statement's, and `second` has the other `length`
  and its `unit`. The side then prints as `width 80 cm (31 1/2 in)`. Otherwise `second` is none.
- A `Length` has `==`, `compare`, `add`, `text_in(unit)` and `amount_in(unit)`, which returns a
  `Fraction`. Make one with `Length(Fraction(1, 3), :inch)`.
- A `Fraction` has a `numerator` and a `denominator` of any size, `add`, `mul`, `compare`,
  `decimal()` and `to_float()`. Only `to_float()` rounds.

## What's proved
These are proved for any input:
- Adding, multiplying, comparing and converting are exact, and equal values are `==`. Three thirds
  of any unit are one.
- No reading has two sides with the same axis, or uses the default unit beside a written one.
- A side whose unit was assumed reports that, and each assumption is what your settings say.
- `:ambiguous` has at least two readings, and no two of them have the same lengths, second lengths
  and axes.
- Either every side of a reading has a second length or none has. If they have, the first lengths
  are all in one system and the second in the other, and the default unit isn't used. The two
  lengths of a side are at most 2% apart, or half of their two units added together.
- A list is never refused if it can be read as one statement. It has all of those readings, in their
  order, and any before them have second lengths. Here a list has no x or slash between its numbers,
  and no label or "and" there without a comma, a semicolon or a new line. That an "and" within a
  length leaves it a list, and that no other text is taken for one, is only tested.
- If any other text can be read as one statement, you get that answer, or readings with second
  lengths, or the error `:statements_disagree`. You always get that answer if the text has no metric
  unit, or if all of its units are metric and it has no hyphen.
- Parsing always ends, and no index or sum goes out of range. That the parser keeps its place among
  the words and the sides is checked as it runs, and a slip there would panic.

### One statement
These rules are about reading a text as one statement. That answer is set aside if the text can be
taken for two and isn't a list, so `80 cm wide / 40 in` is refused though it has two good sides.

A text is first split into numbers, units, labels and punctuation, which drops brackets and the
preposition "in", and turns some spaces, dashes and new lines into commas. From there on, these are
proved:
- Each label is the axis of some side in every reading, and any other axis is reported as assumed.
  That it's the right side is only tested.
- If there's a unit anywhere, the default unit isn't used. If there's none, each side reports where
  its unit came from.
- The default decimal mark is reported exactly when a number is unclear, no other number settles it,
  and there is a default.
- No unit among the sides is passed over. Its side is stated in that unit, or in a larger and a
  smaller one, unless it's a prompt's, as in `Width (cm): 2 m`.
- Each decimal mark that the text may use is tried, and so is each way to read a short last part, a
  comma and a label between two numbers. One that fits the whole text gives a reading, unless it
  would cut every `5 ft, 3 in` in two, and none of those inches is a thickness or a diameter. What
  each of those ways makes of a text is only tested, as are the order of the readings and the two
  ways to read a unit after a label.

Once those pieces have been grouped into sides, these are proved:
- A side keeps the length and the label that it states, whatever the other sides or the settings
  say. Which side a unit or a label is grouped with is only tested.
- A plain number gets the caption's unit, or else the largest or smallest unit of the nearest side
  that has one, on either hand, or else the default. Each of those choices gives a reading.
- The exception is that a form's caption is also read as if it had no unit, when a side has its own.
  The proof leaves out a text with a `6-2`, and one with a fraction that would then be refused.
  Which captions are a form's is only tested.
- Sides with no label get the default axes in order, or none if too few are left.
- `1-1/2` is read both ways if the text has no unit, there's a default unit and `feet_dash_inches`
  is on.
- Sides that lack nothing aren't refused: their labels differ, each has a unit to take, and a `6-2`
  has `feet_dash_inches` on and no unit in the text. The one exception is a fraction like that of
  `140/200 cm`, which is always refused if its unit can only be metric. Finding those fractions, and
  refusing the ones over 1, is only tested.

### Two statements
Noticing that a size is stated twice, cutting it in the right place, and giving each statement its
own words and labels are only tested. So it isn't proved that a typo is caught, or that a comma, a
semicolon or a new line gives what brackets would.

Once a text has been cut into two statements, and each grouped into sides, these are proved:
- In every reading, the two lengths of each side agree by the rule above. Finding the last place
  that a length is written to is only tested.
- Each of the two is the length that its own statement gives, with no unit taken from the other or
  from your default. A `6-2` is feet and inches, and is reported exactly where it's read so.
- A label on either length is the side's axis. Any other axis is one of your defaults, and is
  reported. Their order is only tested.
- Each reading of the first statement is tried with each of the second. The two give a reading
  exactly when they have the same decimal mark, one system each, equal numbers of sides, labels that
  fit and lengths that agree. That each statement has all of the readings that it would alone is
  only tested.
- Such a reading is only left out if another says the same, or for the sake of your default decimal
  mark. That default is only used and reported if both marks give a reading. Which marks are tried
  is only tested.
- If the text was cut in several places, you get the readings of every cut, and no others with
  second lengths.
- If there's no reading, not even as a list, the error is `:statements_disagree` when some cut keeps
  every rule but agreement.

## What's only tested
| Job | Tests |
|-|-|
| Splitting a text, what each word means, and the sizes of the units | Every word and symbol, and every other word of up to three small letters |
| Line breaks, quotes, periods, and which "in" is a preposition | Each kind, put into samples and compared with a plainer spelling |
| A number's value, whether its mark is unclear, adding up a side's parts, and where a side ends | Examples, every two units, and generated sizes that are checked by plain arithmetic |
| That no number is skipped, nor a unit alone at the start | Samples with up to two words put in, where changing any number, unit or label has to change every reading |
| Which texts fit more than one way of reading | Combinations of the known doubts, each part after a comma, and each way to join a label to its number |
| The order of the readings | Captions compared with the same text filled in and without its unit, and each thickness or diameter after a comma |
| Which spaces and dashes count as commas | Each label, length and place, compared with a comma there |
| That a legend in brackets, or with a colon on a new line, names the sides in order | Each form of one between each kind of size, with each joint after it |
| Which side a unit is written on | Generated sizes with their units before the numbers, after them and after the labels |
| That two lines aren't just added together | Each word or symbol before a line break, with each two after it |
| Doubtful fractions, areas, `mL` and opening quotes | Fractions in each place that gives them a unit, each unit's word with a digit on it, `mL` beside each way to label a side, and each mark before each sample |
| Cutting a text into two statements, and giving out the labels around them | Each form with generated sizes and labels, and samples with up to two words put in |
| Which commas, semicolons and new lines begin a second statement | Pairs of statements and generated lists, compared with brackets at each of those places in turn |
| Which texts in two systems are lists | Lists with each joint, compared with the same sides joined by an x |
| Steps, and the readings of two statements and their order | Each way to write two lengths, across the edges of agreement and checked by plain arithmetic, and statements compared with themselves alone |
| Which texts are refused, the place and the reason, and printing | Examples, and every jumble of four common pieces |
