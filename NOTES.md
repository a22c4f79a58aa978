# Notes

There are no open questions. In these notes, `\n` is a new line.

## Rules that must always hold
1. Nothing is rounded. Three thirds of an inch are one inch, and one inch is 25.4 mm.
2. A unit that I wrote on a side is the one it gets, before its number or after it, whatever the
   other sides or the defaults say.
3. A unit that I wrote once goes to the sides that lack one. The default is only for text with none.
   A size that's stated twice has two statements, and neither shares a unit with the other.
4. A side that I labeled keeps its label, and no two sides get the same axis.
5. I'm told of everything that was taken from the defaults, and of nothing that wasn't.
6. If my text has two sensible readings, I get both, and neither is passed off as the only one.
7. Text that isn't a size is refused, with the place and the reason. No part of it is skipped.
8. If I state a size twice, I never get a side whose two lengths disagree.
9. Both lengths come back exactly as I wrote them. Neither is rounded, averaged or worked out from
   the other.
10. If I put a comma, a semicolon or a new line before my second statement, I get every reading that
    I'd get with brackets around it.
11. If commas, semicolons and new lines are all that part my sides, I get every reading that my text
    has as a list, and it isn't refused if it has one.
12. Whatever a line starts with, some reading keeps its length apart from the one above, or my text
    is refused. There are two exceptions. One is a text in which every side is written like
    `5 ft\n3 in`. The other is that a legend or a second statement may settle that two lines are one
    side, as in `2 m\n30 cm x 4 m (W x H)` and `1 m\n60 cm (63 in)`.

## Other rules
- A text is taken to keep one habit throughout, so `1-1/2 x 3-1/2` has two readings and not four.
  A habit that part of the text can't be read in gives no reading, so `1m5 x 5 ft 3/2` has one, and
  the only reading of `L 5 ft, 3 in, W 2 ft, 4 in high` has four sides.
- `1-1/2` is 1½ of the default unit, or 1 ft ½ in, when the text has no unit, there's a default
  unit, and `feet_dash_inches` is on. With no default unit it's refused, since only one of its
  readings could be returned.
- A side with no unit takes the nearest, so all of `2 x 4 x 8 ft` is in feet. If it stands between
  two different units, or next to a side like `6 ft 8 in`, each choice is a reading. A side with
  three units only lends its largest and its smallest.
- `6-2` needs fewer than 12 inches. If the text has a unit, that has to be feet or inches, and the
  second number can't be the larger, since `6-8 ft` and `10-11 x 12 in` may be ranges.
- `6-2` has no written unit to share, so the 12 of `12 x 6-2` takes the default.
- Each further part of a length has to be in a smaller unit of the same system, and less than one of
  the unit before it, whose amount has to be whole. `6 ft 72 in`, `12 in 30 cm` and `0.5 m 50 cm`
  are refused.
- A last part with no unit is in the next smaller of yd, ft, in or m, cm, mm, and isn't reported as
  an assumption. A lone fraction keeps the unit before it, as in `3" 1/2`, but `5 ft 1/2` has both
  readings. `1m05` and `5'03` are read, but a last part with too many digits is refused, as in
  `1m050`.
- `5.10 ft` is a decimal, and not 5 ft 10 in. The period of `5ft.3in` ends an abbreviation, but
  `D.75`, `cm.75` and `Dims.75` are refused, since theirs may be a decimal point.
- A comma, an "and" or a new line before what may be a smaller part gives two readings, as in
  `2 m, 30 cm` and `5 ft, 3`, unless every side is written like `5 feet, 3 inches`.
- If a thickness or diameter label follows that part and may be its own, even `8 ft, 4 in dia` has
  both readings, and those in which the part starts a side come first. Under a caption's unit,
  that's the order among the readings with the unit, and again among those without it.
- In any side after its statement's first, a space or a spaced dash before such a part counts as a
  comma, if the part has its own unit. That's so if the side is the second in any reading, so
  `2 m, 5 cm 3 mm thick` is read as `2 m, 5 cm, 3 mm thick` is, with one habit for both commas.
- An "and" between a whole number and a fraction makes a mixed number, even in a list such as
  `30, 40 and 1/2 in`.
- A number's own unit beats a form's prompt, so `Width (cm): 2 m` is 2 m wide. A prompt is a label
  with a colon or a dash, or a caption with a heading, a legend or a colon. Any other unit that no
  side takes is refused, as in `30 x cm 40 in` and `Width (cm) 2 m`.
- If a caption is a prompt and a side has a unit of its own, the readings with the caption's unit
  come first, and then those that the text would have without it. So `Size (cm): 12 x 16 in` has
  two, and `Size (in): 6-2 x 30 cm` has one, since `6-2 x 30 cm` is refused. The cm of
  `Width (cm): 12 x 16 in` settles its side.
- A unit before the first number acts as a caption's. It goes to every side that has none, even past
  a nearer unit, so `m 2 x cm 80 x 4` ends in 4 m. It's no prompt, so the only reading of
  `cm 12 x 16 in` is 12 cm x 16 in.
- A unit between a side's label and the next number is that number's if it starts a line, or if the
  side has a unit before its own number and the next has none after it. Otherwise it's the side's,
  so `2 long cm 80 wide mm 18 thick` is 80 mm wide.
- For that rule, the m of `m 2` and of `Size: m 2` is the first side's. In such a text, a later side
  with no unit has both readings, as in `cm 30 x 40 high mm 5 thick`.
- A unit before a number may repeat the number's own, as in `W (in) 5 ft 3 in`.
- A space alone doesn't separate thousands, or sides unless a thickness or diameter follows, as
  above. A label between two sides does. A tab is a space.
- In one statement, a new line between two plain numbers is refused, even before a fraction. A dash
  or an "and" that would join them on one line doesn't help, so `6\n-2` is refused too.
- A unit that starts a line is that line's if a number follows it, or a label and a number with no
  unit. The new line then counts as a comma, so `5\nft 3 in` is refused. `30\ncm x 40` is read.
- A dash between two lines counts as a comma if it would join a part to feet on one line, so
  `5 ft\n- 3 in` is 63 in. `30 cm\n- 40 cm` is refused, since it may be a range.
- A comma between digits is part of the number. `100,200,300` is refused, since it may be a list.
- A slash between numbers is always a fraction bar. Its top number counts as written, before it's
  reduced. Its unit can only be metric if no reading has it in inches, feet or yards, so
  `30 cm x 15/16 x 2 in` keeps both of its readings.
- A fraction after a unit isn't part of a mixed number. So `2 m 140/200`, `2 cm 11/16` and
  `2 cm and 11/16` are refused, though `2 11/16 cm` is read.
- The fraction in a mixed number can't be more than 1. A side may be zero.
- A label between two numbers goes with the one that it touches, or with the next if a colon
  follows. A dash settles nothing, so `120 x 60 H-75 cm` has two readings.
- D is depth, and T isn't a label. `4Dm` is refused, since it may be 4 dm or 4 m deep, but `4DM`
  is 4 dm.
- "in" straight after a number is the inch, even in `30 in width` and `30 in in width`, unless it's
  a word by itself before a unit, as in `30 x 40 in cm`. `40in cm` and `40 in (cm)` are refused.
  `(in)` and `in.` are the inch wherever they stand, so `Size (in) (cm): 30 x 40` is refused too.
- A legend needs one label for each side. The `DL` of `110 x 220 mm DL` is one, like `WH`.
- A legend that's in brackets, or that starts a line and has a colon, names the sides in order or
  the text is refused. So `30 cm (W x H) 40 cm` is refused, and the slash of `(W/H)` divides
  nothing. One starts a line if there's no number before it on that line.
- Default axes skip those that labels took. If too few are left, none is used.
- Brackets have to hold a second length, all of a statement's numbers or none, so `(30) x 40 cm` is
  refused. `(` and `[` are the same bracket, so `(30 x 40] cm` is read.
- A `'` or `"` that opens a quotation is refused, as in `"30 x 40"`, whose last mark may be an inch.
  One that's the first thing in the text always opens one. A bracket counts, so `(") 30 x 40` is
  read.
- The only limit on a text's size is `max_bytes`, which the caller can raise. A megabyte of
  ambiguous text takes gigabytes to read.

### A size that's stated twice
- If a text's slashes, or one comma, semicolon or new line, can divide it into two statements that
  keep every rule but agreement, it's stated twice, and isn't read as more sides unless it's a list.
  So `80 cm W / 31.5 in` has one side, and `80 cm W / 40 in` is refused.
- Otherwise it's one statement if it can be. So `W 80 cm / H 31.5 in` has two sides, since its
  labels differ, and so has `6'2 / H 188 cm`, since a slash after a number divides nothing.
- A list may have an "and" after a comma, at a new line or within a length, as in
  `5 ft and 3 in, 160 cm`. It then keeps all of its readings as one statement, even one in which
  that "and" parts two sides.
- If more than one comma, semicolon or new line can divide a text, each gives the readings that it
  would with brackets, with the earliest first. The default decimal mark doesn't choose among them.
  If none gives a reading, the error is that of the earliest whose statements disagree.
- If a comma, a semicolon or a new line divides a refused text into statements that break some rule
  other than agreement, the text keeps the reason that it would have had without that division.
- Each statement keeps its own habit, and both have the same decimal mark. A text whose numbers show
  both marks is tried with each, like one that shows neither.
- A fraction's bottom number counts as written, so the step of `8/16 in` is 1/16 in. `1m5` has a
  step of 0.1 m as 1.5 m, and of 1 cm as 105 cm.
- A second length ends its side, so `5 ft (152 cm), 3 in (8 cm)` has two sides, and
  `5 ft (152 cm) 3 in` and `80 (31.5") cm` are refused. A space alone still doesn't separate sides.
- Side by side, one second length may be in brackets and the next after a slash.
- A legend at the very end is the first statement's caption, unless that has a legend already. So
  its unit is the first's, and `30 x 40 cm / 12 x 16 (W x H, in)` is refused. After a comma, a
  semicolon or a new line, it's also tried as the second statement's own.
- A side reports an assumption once, whichever of its lengths needed it. So `188 cm (6-2)` reports
  the hyphen, though its unit source is `:written`.
- If a refused text's slashes may all be between labeled sides, it keeps the reason that it has as
  one statement, unless its halves pair up in two systems, or it repeats a label and has only one
  slash or both systems.
