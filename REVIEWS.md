# Reviews

## 2027-01-08, at debbaed
I called `parse` from a program outside the project. `\n` below is a new line, and the default unit
is cm. I tried:
- About 580 texts by hand: hyphens, fractions, marks, labels, captions, ranges and second statements.
- 120,000 sizes built from known lengths and stated twice. Each was read with brackets, with a comma,
  a semicolon or a new line, and as each statement alone, under six settings.
- 900,000 jumbled or damaged texts. None panicked, and each error's offset was between characters.
- Texts near `max_bytes` with long numbers, deep brackets or many commas. Each took about 10 ms or
  less, and a list of 14,000 lengths took 0.2 s.

### Bugs
**1. A legend written with a slash swaps the width and the height of a size that's stated twice.**

The right answer to each of these is the one reading `width 30 cm (12 in) x height 40 cm (16 in)`.
The legend names the sides in order, and a labeled side keeps its label (NOTES.md, rule 4). That's
what `30 x 40 cm (W/H), 12 x 16 in` gives, and what the first three give with `W x H` for `W/H`. The
last has only a space before its second statement, so it could also be refused.

| Input | What it did |
|-|-|
| `30 x 40 cm (W/H) (12 x 16 in)` | `:ambiguous`. The first reading, which should be the most usual, is `height 30 cm (12 in) x width 40 cm (16 in)`, and the right one is second. |
| `30 x 40 cm (W/H)\n12 x 16 in` | The same. A new line and a comma should give the same answer. |
| `30 x 40 cm\nW/H: 12 x 16 in` | The same. |
| `30 x 40 cm (W/H) 12 x 16 in` | `:one`, with just the swapped reading and no assumption. |

**2. A legend with a number after it gives its labels to the wrong sides, with no warning.**

In `120 x 60 cm (L x W)`, the length is 120 cm and the width is 60 cm. If more follows, those sides
should keep their labels (rule 4), or the text should be refused, since "a legend needs one label
for each side". It is refused with a comma or an x after the legend. Each of the first three is
`:one`, with no assumption.

| Input | What it did |
|-|-|
| `120 x 60 cm (L x W)\n75 cm`, or with a space for the new line | `120 cm x length 60 cm x width 75 cm` |
| `30 x 40 cm (W x H)\n50 x 70 cm` | `30 cm x width 40 cm x height 50 cm x 70 cm` |
| `30 x 40 cm (W x H)\n12 x 16`, whose second unit was forgotten | `30 cm x width 40 cm x height 12 cm x 16 cm` |
| `30 x 40 cm (W x H) 12 x 16 in` | Two readings of four sides, and both have a width of 40 cm. |

### For the owner to decide
These follow from rules or limits in README.md and NOTES.md, so I don't count them as bugs. Each
could hurt a user.
- **Two sides can become one.** `1 m, 20 in wide` is only `width 1 m (20 in)`, and `2 m, 5 ft` is
  only `2 m (5 ft)`, since whole meters agree with almost anything. Should the two sides be a second
  reading, as rule 6 suggests? In the same way, `6 ft, 168 cm` passes as agreeing.
- **Two sides can be refused.** `10 m, 1/2 in dia`, `8 ft, 50 mm dia` and `12 in, H 50 cm` are said
  to disagree. This is the first open question in NOTES.md, and hoses and pipes are sold this way.
- **A slip in a second statement turns the check off.** `8 x 10 in, 20 x 52` is four sides in inches.
  `8 x 10 in, and 20 x 52 cm` has four too, and so has `30 x 40, 76 x 102 cm`, all in cm, even if the
  default unit is the inch.
- **A line for each side is four sides.** `Width: 80 cm, 31.5 in\nHeight: 202 cm, 79.5 in` is
  `width 80 cm x 31 1/2 in x height 202 cm x 79 1/2 in`, with no warning.
- **Some ranges are read as feet and inches.** `12-10 in` is 154 in with no assumption, even with
  `feet_dash_inches` off. The range of heights `5 ft, 10 - 6 ft` is only `5 ft x 126 in`.
- **A comma or a slash with no space joins two numbers.** `14'9 x 10'6,4 x 3 m` is
  `177 in x 126 2/5 in x 3 m`, `60/80 in` is 3/4 in, and `5'10/178` is 60 5/89 in or 5 5/89 ft.
- **Areas and volumes pass as lengths.** `30x40cm2` has a side of 402 mm, and `500 ML` is 500 m long.
- **"in" beats a form's unit.** `Size (cm): 30 in width` is only 30 inches wide.
- **Mixed decimal marks look like a typo.** `1.200 x 2.400 mm, 47.2 x 94.5 in` is said to disagree.

## 2027-01-08, at 4248ad1
The review above was mostly of second statements after a break, and its two bugs are still there. I
looked elsewhere, with a caller outside the project. `\n` is a new line. I tried:
- About 260 texts by hand: units before their numbers, bulleted lines, size codes and odd fractions.
- 300,000 sizes built from known lengths, stated once or side by side, with each kind of label and
  separator, under six settings. Half had their units after the numbers, and the only misreadings
  there were documented ones. The half with units first showed bugs 1 and 2.
- 10,000 pairs of lengths with up to 330 digits. `compare`, `==`, `add`, `amount_in`, `text_in`,
  `decimal` and `to_float` all matched Python's fractions. README.md's example runs after `stet add`.
- 19 repeated patterns. Each took at most 0.06 s near `max_bytes`, and 2 s at 32 KB. None panicked.

### Bugs
Each answer below is all that `parse` returns, and has no assumption. Most need a unit that's written
before its number, as in `cm 80`, which NOTES.md allows.

**1. The sides swap units, if each has its unit before the number and its label after.**

A unit that's written on a side is the one it gets (NOTES.md, rule 2). With a comma or an x between
the sides, `m 2 long, cm 80 wide` is rightly `length 2 m x width 80 cm`.

| Input | The right answer | What it did |
|-|-|-|
| `m 2 long\ncm 80 wide`, or with a space or ` - ` for the new line | `length 2 m x width 80 cm` | `length 2 cm x width 80 m` |
| `m 2 (L)\ncm 80 (W)\nmm 18 thick` | 2 m, 80 cm and 18 mm | `length 2 cm x width 80 mm x thickness 18 m` |
| `ft 8 L in 6 W` | `length 8 ft x width 6 in` | `length 8 in x width 6 ft` |

**2. Two lines are added into one side, if the second starts with a unit, a dash or "and".**

A new line before what may be a smaller part gives two readings, and one between two plain numbers is
refused (NOTES.md). So each of these should have its lines as separate sides in some reading, or be
refused. The first four are read rightly with a comma for the new line, and the fifth with no dash.
In the last, the word "in" is lost too, so no side is in inches (rules 2 and 7).

| Input | The right sides | What it did |
|-|-|-|
| `ft 12\nft 10` | 12 ft and 10 ft | `154 in` |
| `cm 120 x 60\ncm 5` | 120 cm, 60 cm and 5 cm | `120 cm x 605 mm` |
| `m 4\nm 3` | 4 m and 3 m | `403 cm`, or `4.3 m` |
| `Size:\nm 2\ncm 5` | 2 m and 5 cm, or 205 cm | `25 mm` |
| `4' x 8'\n- 1" thick` | 4 ft, 8 ft and 1 in | `4 ft x thickness 97 in` |
| `48 x 96\n- 1/2 in thick`, or with `and` for the dash | 48 in, 96 in and 1/2 in | `48 in x thickness 96 1/2 in` |
| `8 x 10 in\ncm 2 deep` | 8 in, 10 in and 2 cm | `8 cm x depth 102 mm`, or `8 mm x depth 102 mm` |

**3. A unit before the first number goes to every side that lacks one, past a nearer unit.**

A side with no unit takes the nearest, and has both readings between two different units (NOTES.md).
The `m` here is no form's prompt. The right answers are those of the same texts with `2 m` for `m 2`.

| Input | The right answer | What it did |
|-|-|-|
| `m 2 x cm 80 x 4` | `2 m x 80 cm x 4 cm`, as `L m 2 x cm 80 x 4` has | `2 m x 80 cm x 4 m` |
| `m 2 x 80 x 4 cm` | Two readings, with 80 cm first and then 80 m | Only `2 m x 80 m x 4 cm` |
| `m 2 x cm 80 x 4 (79 x 31.5 x 1.6 in)` | One reading, whose statements agree | `:statements_disagree`, at byte 29 |

### For the owner to decide
These follow from rules or limits in README.md and NOTES.md, so I don't count them as bugs. Each
could hurt a user.
- **A thickness with no comma is added to the side before it.** `4' x 8' 3/4" thick` is only
  `4 ft x thickness 96 3/4 in`, and both readings of `120 x 60 cm 5 mm thick` are 605 mm thick.
- **Photo sizes can pass as fractions.** `4x6/10x15cm` is `4 cm x 0.6 cm x 15 cm`, and
  `5x7/13x18 cm` has a side of 7/13 cm, though `8x10/20x25cm` is refused.
- **Size codes pass as units or labels.** `M8 x 30 mm` is `8 m x 30 mm`, `Size M: 30 x 40` is in
  meters, and `Size L: 30 x 40 cm` has a length of 30 cm. The door `36 x 80 in LH` gets a legend.
- **Watts and liters pass as sides.** `60 x 60 cm, 40W` has a width of 40 cm, and
  `55 x 40 x 20 cm, 44 L` has a length of 44 cm.
- **The "in" of a heading can be the inch.** The first reading of
  `Dimensions in LxWxH: 30 x 40 x 50 cm` is 30 in by 40 in by 50 cm. With no cm, all are in inches,
  whatever the default is.
- **A label prefers the line above.** The first reading of `120 x 60 cm\nHeight 75 cm` is 60 cm
  high. The right one is second.
- **A period after a feet mark is a decimal point.** `5'.10"` is 60 1/10 in.
