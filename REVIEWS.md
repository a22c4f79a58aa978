# Reviews

## 2027-01-08, at debbaed
I called `parse` from a program outside the project. `\n` below is a new line, and the default unit
is cm. I tried:
- About 580 texts by hand: hyphens, fractions, marks, labels, captions, ranges and second statements.
- 120,000 sizes built from known lengths and stated twice. Each was read with brackets, with a comma,
  a semicolon or a new line, and as each statement alone, under six settings.
- 900,000 jumbled or damaged texts. None panicked, and each error's offset was between characters.
- Texts near `max_bytes` with long numbers, deep brackets or many commas. Each took about 10 ms or
  less, and a list of 14,000 lengths took 0.2 s.

### Bugs
**1. A legend written with a slash swaps the width and the height of a size that's stated twice.**

The right answer to each of these is the one reading `width 30 cm (12 in) x height 40 cm (16 in)`.
The legend names the sides in order, and a labeled side keeps its label (NOTES.md, rule 4). That's
what `30 x 40 cm (W/H), 12 x 16 in` gives, and what the first three give with `W x H` for `W/H`. The
last has only a space before its second statement, so it could also be refused.

| Input | What it did |
|-|-|
| `30 x 40 cm (W/H) (12 x 16 in)` | `:ambiguous`. The first reading, which should be the most usual, is `height 30 cm (12 in) x width 40 cm (16 in)`, and the right one is second. |
| `30 x 40 cm (W/H)\n12 x 16 in` | The same. A new line and a comma should give the same answer. |
| `30 x 40 cm\nW/H: 12 x 16 in` | The same. |
| `30 x 40 cm (W/H) 12 x 16 in` | `:one`, with just the swapped reading and no assumption. |

**2. A legend with a number after it gives its labels to the wrong sides, with no warning.**

In `120 x 60 cm (L x W)`, the length is 120 cm and the width is 60 cm. If more follows, those sides
should keep their labels (rule 4), or the text should be refused, since "a legend needs one label
for each side". It is refused with a comma or an x after the legend. Each of the first three is
`:one`, with no assumption.

| Input | What it did |
|-|-|
| `120 x 60 cm (L x W)\n75 cm`, or with a space for the new line | `120 cm x length 60 cm x width 75 cm` |
| `30 x 40 cm (W x H)\n50 x 70 cm` | `30 cm x width 40 cm x height 50 cm x 70 cm` |
| `30 x 40 cm (W x H)\n12 x 16`, whose second unit was forgotten | `30 cm x width 40 cm x height 12 cm x 16 cm` |
| `30 x 40 cm (W x H) 12 x 16 in` | Two readings of four sides, and both have a width of 40 cm. |

### For the owner to decide
These follow from rules or limits in README.md and NOTES.md, so I don't count them as bugs. Each
could hurt a user.
- **Two sides can become one.** `1 m, 20 in wide` is only `width 1 m (20 in)`, and `2 m, 5 ft` is
  only `2 m (5 ft)`, since whole meters agree with almost anything. Should the two sides be a second
  reading, as rule 6 suggests? In the same way, `6 ft, 168 cm` passes as agreeing.
- **Two sides can be refused.** `10 m, 1/2 in dia`, `8 ft, 50 mm dia` and `12 in, H 50 cm` are said
  to disagree. This is the first open question in NOTES.md, and hoses and pipes are sold this way.
- **A slip in a second statement turns the check off.** `8 x 10 in, 20 x 52` is four sides in inches.
  `8 x 10 in, and 20 x 52 cm` has four too, and so has `30 x 40, 76 x 102 cm`, all in cm, even if the
  default unit is the inch.
- **A line for each side is four sides.** `Width: 80 cm, 31.5 in\nHeight: 202 cm, 79.5 in` is
  `width 80 cm x 31 1/2 in x height 202 cm x 79 1/2 in`, with no warning.
- **Some ranges are read as feet and inches.** `12-10 in` is 154 in with no assumption, even with
  `feet_dash_inches` off. The range of heights `5 ft, 10 - 6 ft` is only `5 ft x 126 in`.
- **A comma or a slash with no space joins two numbers.** `14'9 x 10'6,4 x 3 m` is
  `177 in x 126 2/5 in x 3 m`, `60/80 in` is 3/4 in, and `5'10/178` is 60 5/89 in or 5 5/89 ft.
- **Areas and volumes pass as lengths.** `30x40cm2` has a side of 402 mm, and `500 ML` is 500 m long.
- **"in" beats a form's unit.** `Size (cm): 30 in width` is only 30 inches wide.
- **Mixed decimal marks look like a typo.** `1.200 x 2.400 mm, 47.2 x 94.5 in` is said to disagree.
