# sizes
This Stet package reads sizes as people type them, such as `5 ft 3 1/2 in` and `30 x 40 x 2.5 cm`,
into exact lengths. It works out omitted units and which number is which side, and tells you what it
took from your defaults. If a text has two sensible readings, you get both. If it states its size in
two systems, as in `8x10" / 20x25cm`, the two are checked against each other.

## Reading a size
In your program's folder, run `stet add PATH_TO_THIS_FOLDER local/sizes`. Put this in src/main.stet,
and run it with `stet run src/main.stet`.

```stet
import local/sizes { Settings }

fn main() {
  settings = Settings { unit: :inch, axes: [:width, :height] }
  match sizes.parse("2'6\" H x 18 1/2 in", settings) {
    :one(reading) => {
      width = reading.along(:width) else return
      Console.print(width.text_in(:centimeter))  // 46.99 cm
      for (side, assumption) in reading.assumptions() {
        Console.print("{side}: {assumption}")  // 1: this side is the width
      }
    }
    :ambiguous(readings) => {
      for reading in readings { Console.print("Did you mean {reading}?") }
    }
  }
}
```

To try your own texts, run `stet run demo/main.stet -- "12H x 18 x 6" 1-1/2` in this folder.

### Settings
| Field | Default | What it does |
|-|-|-|
| `unit` | none | The unit for a text that has none, which is otherwise refused. A size that's stated twice never uses it. |
| `axes` | `[]` | The axes for sides with no label, in order. |
| `feet_dash_inches` | true | Reads `6-2` as 6 ft 2 in. Turn it off to refuse that, and to give `1-1/2` one reading. |
| `decimal_mark` | `:point` | Settles `1,200` if no other number in the text does. With none, you get both readings. |
| `max_bytes` | 1,000 | A longer text is refused. A megabyte of ambiguous text would take gigabytes to read. |

### The result
- `parse` returns `:one(reading)` or `:ambiguous(readings)`, and `readings()` lists them in either
  case. It fails with an `Error`, which has a `problem` and a byte `offset`, and prints as a
  message.
- A `Reading` has its `sides` in the order written, `along(axis)` and `assumptions()`.
- A `Side` has a `length`, an `axis` if it's known, its `assumptions`, the `unit` that it was read
  in, and a `unit_source`, which is `:written`, `:shared` or `:assumed`. If the size is stated
  twice, those are the first statement's, and `second` has the other `length` and its `unit`. The
  side then prints as `width 80 cm (31 1/2 in)`.
- A `Length`, such as `Length(Fraction(1, 3), :inch)`, has `==`, `compare`, `add`, `text_in(unit)`
  and `amount_in(unit)`, which returns a `Fraction`.
- A `Fraction` has a `numerator` and a `denominator` of any size, `add`, `mul`, `compare`,
  `decimal()` and `to_float()`. Only `to_float()` rounds.

## What it reads
| | Examples |
|-|-|
| Numbers | `2.5`, `2,5`, `1,200`, `1/3`, `3 1/2`, `3-1/2`, `3½` |
| Units | mm, cm, dm, m, km, in, ft, yd, their names, and straight or curly `'` and `"` |
| Several units | `5 ft 3 in`, `5'-3 1/2"`, `5'3`, `1m20`, `6-2` |
| Sides | `30 x 40 cm`, `30cm×40`, `8 by 10 in`, `30, 40, 50 cm` |
| Labels | `W30 x H40 cm`, `24"W x 36"H`, `Depth: 5 cm`, `6 ft tall`, `Ø30 cm` |
| Captions | `Size (cm): 30 x 40`, `30 x 40 x 50 cm (L x W x H)` |
| Two statements | `30 x 40 cm (12 x 16 in)`, `8x10" / 20x25cm`, `8 x 10 in, 20 x 25 cm`, `W 80 cm (31.5") x H 202 cm (79.5")` |
| Two readings | `1-1/2` with a default unit, `30 cm x 40 x 5 mm`, `120 x 60 H 75 cm`, `1m5`, `5 ft, 3` |

Ranges, negative numbers, numbers in words, and other words or quotes around a size are refused.
NOTES.md has the finer rules. Both pages use these words:
- A *caption* comes before or after all of the sides. It may have a heading, a unit and a *legend*,
  which is a run of labels such as `L x W x H`.
- A *prompt* is a form's request for a unit, as in `Width (cm):` or `Size (cm):`.
- A *statement* gives the whole size in one system. To *cut* a text is to divide it into two, at its
  brackets or slashes, or at a comma, a semicolon or a new line.
- A *list* is a text in which commas, semicolons and new lines are all that part the sides.

One of two statements has to be all metric, and the other in inches, feet or yards. Their sides pair
up in order. Two lengths *agree* if they differ by at most 2% of the larger, or by half of their two
steps added together. A step is one in the last place written, so it's 1 cm for `80 cm`. A
fraction's is an eighth of its unit, or one over its bottom number if that's less. If two lengths
disagree, the error is `:statements_disagree`, at the second of them.

## Limits
The rules are simple, so show people how their text was read. Here `\n` is a new line.

**These are misread, with no warning:**
- Codes, watts and liters pass as lengths. `M8 x 30 mm` starts with 8 m, the `44 L` of
  `55 x 40 x 20 cm, 44 L` is a length of 44 cm, and `500 ML` and `20cmH, 500 mL` have a side of 500
  m.
- An area with no space, such as `12m2`, is read as a length, like `6ft2`.
- A word may pass as a unit. `Dimensions in LxWxH: 30 x 40 x 50` and `Size: " 30 x 40 "` are both in
  inches.
- A slash between numbers is a fraction bar, as in `60/80 in` and `2/6 x 6/8`, so `4x6/10x15cm` has
  a side of 0.6 cm. A comma or a period before a digit may be a decimal mark, so `5'.10"` is 60.1
  in.
- A range that falls is feet and inches, so `12-10 in` is 154 in, whatever the settings say.
- A space only parts two sides before a later side's thickness or diameter, so `4' x 8' 3" high` is
  99 in high, and `1 ft 6 in thick` is one side.
- A unit before the first number goes to every side that has none, so `m 2 x cm 80 x 4` ends in 4 m.
- A typo can pass as rounding, as in `81 cm (31.5 in)`, or with coarse steps `1 m (20 in)`.
- A list keeps its readings as sides, so a typo there isn't caught. `8 in, 10 in, 20 cm, 52 cm` has
  four sides, and `2 m, 5 ft` is `2 m (5 ft)` or `2 m x 5 ft`.
- Two statements that don't pair up are read as more sides if they can be, and aren't checked. So
  `8 x 10 in, 20 x 52` has four sides, and `W 80 cm / H 31.5 in` has two. Brackets have no such
  doubt. Second lengths beside each side need brackets or slashes, so
  `Width: 80 cm, 31.5 in\nHeight: 202 cm, 79.5 in` has four sides.
- The first reading isn't always the likeliest. That of `120 x 60 cm\nHeight 75 cm` is 60 cm high.

**These are refused, though they may be real sizes:**
- A nominal size, such as `8 in (184 mm)`, disagrees. So does `1.200 x 2.400 mm, 47.2 x 94.5 in`,
  since both statements get one decimal mark.
- `80 cm wide / 40 in` and `8 x 10 in, 20 x 52 cm` disagree, even if more sides were meant. Write an
  x between the sides, or label each.
- `6'2/188 cm` needs its inch mark, and `14'9 x 10'6,4.50m x 3.20m` needs a space after its comma.
- `4' x 8' 18 mm thick` needs a comma, since 18 mm is no part of 8 ft.
- Outside a mixed number, a fraction whose top number is 10 or more is refused if it's more than 1,
  like `12/4 in`, or if its unit can only be metric, like `140/200 cm`. That includes `11/12 cm`,
  though a length may be printed that way.
- `5 ft3` may be a volume, like `120 ft2`. So may `2mL x 50 cm W`, though `2mL x 50cmW` is read,
  since another label touches a unit too.
- A feet or inch mark at the very start, as in `" 30 x 40 "`, is taken for a quotation mark.

## What's proved
A text is split into words, the words are grouped into sides, and then what's missing is filled in.
The proofs hold for any input, but most start after the first or the second of those steps.

**For any text:**
- Adding, multiplying, comparing and converting are exact, so three thirds of a unit equal one.
- No reading has two sides with the same axis. An assumed unit is always reported, and each
  assumption is what your settings say. An `:ambiguous` answer has at least two readings, which all
  differ.
- Every side of a reading has a second length, or none has. The first lengths are then in one system
  and the second in the other, and a side's two are within 2%, or half of their two units together.
- A text that can be one statement keeps that answer, unless it gets readings with second lengths or
  `:statements_disagree`. It always keeps it if it has no metric unit, or only metric units and no
  hyphen.
- A list that can be one statement keeps all of those readings, in order, after any with second
  lengths. The proof leaves out a list with an "and" within a length.
- Parsing always ends, and no index or sum goes out of range. That the parser keeps its place is
  checked as it runs, and a slip there would panic.

**For a text that's read as one statement, once it's split into words:**
- Each label is the axis of some side, and any other axis is reported as assumed.
- The default unit is only used if no unit is written. No unit among the sides is passed over,
  unless it's a prompt's.
- The default decimal mark is reported exactly when it settles a number that the text doesn't.
- Each decimal mark that the text may use is tried, and so is each way to read a short last part, a
  comma and a label between two numbers. Each that fits gives a reading, unless it would only divide
  every `5 ft, 3 in` in two.

**Once those words are grouped into sides:**
- A side keeps the length and the label that it states. Sides with no label get the default axes in
  order, or none if too few are left.
- A plain number gets the caption's unit, or else the largest or smallest unit of the nearest side
  on either hand that has one, or else the default. Each choice gives a reading, and `1-1/2` is read
  both ways if there's a default unit, no written one, and `feet_dash_inches` is on.
- If a side has its own unit, a caption that's a prompt is also read without its unit. The proof
  leaves out a text with a `6-2`, or with a fraction that would then be refused.
- Sides aren't refused if their labels differ and each has a unit to take. The exceptions are a
  metric fraction like `140/200 cm`, and a `6-2` beside a unit or with its setting off.

**Once a text is cut into two statements, and each is grouped into sides:**
- Each length is the one that its own statement gives, with no unit from the other or from your
  default. A label on either is the side's axis, and any other axis is reported as assumed.
- A reading of the first and one of the second make a reading exactly when they have the same
  decimal mark, one system each, as many sides, labels that fit and lengths that agree. It's only
  left out if another says the same, or for the sake of your default decimal mark.
- You get the readings of every cut. If there's none, not even as a list, and some cut keeps every
  rule but agreement, the error is `:statements_disagree`.

## What's only tested
The rest is tested, by examples, by generated sizes that are checked with plain arithmetic, and by
comparing texts with plainer spellings of themselves. That includes:
- Splitting a text into words, what each word means, the sizes of the units and the value of a
  number. Splitting also drops brackets and the preposition "in", and turns some spaces, dashes and
  new lines into commas.
- Where a side ends, adding up its parts, which side a unit or a label belongs to, and that no
  number is skipped, nor a unit alone at the start.
- What each way to read a text makes of it, the two ways to read a unit after a label, and the order
  of the readings.
- Which captions are prompts, which texts are lists, and finding doubtful fractions, areas, volumes
  and quotation marks.
- Noticing a second statement, cutting in the right place, and giving each statement its own words,
  decimal marks, steps and readings. So **it isn't proved that a typo is caught,** or that a comma
  gives what brackets would.
- Which other texts are refused, with what place and reason, and how answers are printed.
