# Notes

There are no open questions. README.md defines caption, legend, prompt, statement, cut and list, and
gives the limits. Here `\n` is a new line.

## Rules that must always hold
1. Nothing is rounded. Three thirds of an inch are one inch, and one inch is 25.4 mm.
2. A unit that I wrote on a side is the one it gets, before its number or after it, whatever the
   other sides or the defaults say.
3. A unit that I wrote once goes to the sides that lack one. The default is only for text with none.
   A size that's stated twice has two statements, and neither shares a unit with the other.
4. A side that I labeled keeps its label, and no two sides get the same axis.
5. I'm told of everything that was taken from the defaults, and of nothing that wasn't.
6. If my text has two sensible readings, I get both, and neither is passed off as the only one.
7. Text that isn't a size is refused, with the place and the reason. No part of it is skipped.
8. If I state a size twice, I never get a side whose two lengths disagree.
9. Both lengths come back exactly as I wrote them. Neither is rounded, averaged or worked out from
   the other.
10. If I put a comma, a semicolon or a new line before my second statement, I get every reading that
    I'd get with brackets around it.
11. If my text is a list, I get every reading that it has as one, and it isn't refused if it has
    one.
12. Whatever a line starts with, some reading keeps its length apart from the one above, or my text
    is refused. There are two exceptions. One is a text in which every side is written like
    `5 ft\n3 in`. The other is that a legend or a second statement may settle that two lines are one
    side, as in `2 m\n30 cm x 4 m (W x H)` and `1 m\n60 cm (63 in)`.

## Other rules
### Numbers
- `5.10 ft` is a decimal, and not 5 ft 10 in. The period of `5ft.3in` ends an abbreviation, but
  `D.75`, `cm.75` and `Dims.75` are refused, since theirs may be a decimal point.
- A comma between digits is part of the number, but `100,200,300` is refused, since it may be a
  list. A space doesn't separate thousands. A tab is a space. A side may be zero.
- A whole number and a fraction of at most 1 make a mixed number, even with an "and" in a list such
  as `30, 40 and 1/2 in`. A fraction after a unit is no part of one, so `2 cm 11/16` is refused,
  though `2 11/16 cm` is read.
- A fraction's top and bottom numbers count as written, so the step of `8/16 in` is 1/16 in. Its
  unit can only be metric if no reading has it in inches, feet or yards, so `30 cm x 15/16 x 2 in`
  keeps both of its readings.
- `6-2` needs fewer than 12 inches. If the text has a unit, that has to be feet or inches, and the
  second number can't be the larger, since `6-8 ft` and `10-11 x 12 in` may be ranges. It has no
  written unit to share, so the 12 of `12 x 6-2` takes the default.
- `1-1/2` is 1½ of the default unit, or 1 ft ½ in, when the text has no unit and `feet_dash_inches`
  is on. With no default unit it's refused, since only one of its readings could be returned.

### Where a side ends
- A text is taken to keep one habit throughout, so `1-1/2 x 3-1/2` has two readings and not four.
  A habit that part of the text can't be read in gives no reading, so `1m5 x 5 ft 3/2` has one.
- Each further part of a length has to be in a smaller unit of the same system, and less than one of
  the unit before it, whose amount has to be whole. `6 ft 72 in`, `12 in 30 cm` and `0.5 m 50 cm`
  are refused.
- A last part with no unit is in the next smaller of yd, ft, in or m, cm, mm, and isn't reported as
  an assumption. A lone fraction keeps the unit before it, as in `3" 1/2`, but `5 ft 1/2` has both
  readings. `1m05` and `5'03` are read, but `1m050` has too many digits.
- A 2 or 3 on the end of a unit's word is an exponent if a space comes before the word, unless the
  digit has a unit, as in `6 ft2in`.
- A comma or an "and" before what may be a smaller part gives two readings, as in `2 m, 30 cm` and
  `5 ft, 3`, unless every side is written like `5 feet, 3 inches`.
- If that part has a thickness or diameter label that may be its own, even `8 ft, 4 in dia` has both
  readings, and those in which the part starts a side come first. If it also has its own unit, and
  ends any side but its statement's first, a space or a spaced dash before it counts as a comma.
  That's so if the side is the second in any reading, so `2 m, 5 cm 3 mm thick` is read as
  `2 m, 5 cm, 3 mm thick` is.
- A new line counts as a comma between a unit and a number, and before a unit that's the new line's.
  It's that line's if a number follows it, or a label and a number with no unit, so `5\nft 3 in` is
  refused and `30\ncm x 40` is read. A dash between two lines counts as a comma if it would join a
  part to feet, as in `5 ft\n- 3 in`, but `30 cm\n- 40 cm` may be a range, and is refused. So is a
  new line between one statement's plain numbers, even with a dash or an "and" that would join them
  on one line, as in `6\n-2`.

### Units
- A side with no unit takes the nearest. If it stands between two different units, or next to a side
  like `6 ft 8 in`, each choice is a reading. A side only lends its largest unit and its smallest.
- A prompt is a label with a colon or a dash, or a caption with a heading, a legend or a colon. A
  number's own unit beats it, so `Width (cm): 2 m` is 2 m wide. A label's unit settles a plain
  number, as in `Width (cm): 12 x 16 in`. But if a caption is a prompt and some side has its own
  unit, all of the readings with the caption's unit come first, and then any that the text has
  without it. So `Size (cm): 12 x 16 in` has two, and `Size (in): 6-2 x 30 cm` has one.
- Any other unit that no side takes is refused, as in `30 x cm 40 in` and `Width (cm) 2 m`. One
  before a number may repeat the number's own, as in `W (in) 5 ft 3 in`.
- A unit before the first number acts as a caption's, so it goes past a nearer unit. By itself it's
  no prompt, so the only reading of `cm 12 x 16 in` is 12 cm x 16 in.
- A unit between a side's label and the next number is that number's if it starts a line, or if the
  side has a unit of its own before its number and the next has none after it. Otherwise a side with
  no unit after its number takes it, so `2 long cm 80 wide mm 18 thick` is 80 mm wide. Here the m of
  `m 2` and of `Size: m 2` is the first side's, and a later side with no unit then has both
  readings, as in `cm 30 x 40 high mm 5 thick`.
- "in" straight after a number is the inch, even in `30 in width` and `30 in in width`, unless it's
  a word by itself before a unit, as in `30 x 40 in cm`. `40in cm` and `40 in (cm)` are refused.
  `(in)` and `in.` are the inch wherever they stand, so `Size (in) (cm): 30 x 40` is refused too.
- A `'` or `"` that opens a quotation is refused, as in `Size: "30 x 40"`. One with a space or a
  closing bracket after it opens none unless it starts the text, so `(") 30 x 40` is read.

### Labels and brackets
- A label between two numbers parts them. It goes with the one that it touches, or with the next if
  a colon follows. A dash settles nothing, so `120 x 60 H-75 cm` has two readings.
- D is depth, and T isn't a label. `4Dm` is refused, since it may be 4 dm or 4 m deep, but `4DM`
  is 4 dm.
- A legend needs one label for each side, and the `DL` of `110 x 220 mm DL` is one. If it's in
  brackets, or has a colon and no number before it on its line, it names the sides in order or the
  text is refused. So `30 cm (W x H) 40 cm` is refused, and the slash of `(W/H)` divides nothing.
- Default axes skip those that labels took.
- Brackets have to hold a second length, all of a statement's numbers or none, so `(30) x 40 cm` is
  refused. `(` and `[` are the same bracket.

### A size that's stated twice
- The second statement follows the whole size, or each side has its second length beside it, in
  brackets or after a slash as it likes. A slash only divides after a unit or a label, so
  `6'2 / H 188 cm` has two sides.
- If a cut keeps every rule but agreement, the text is stated twice, and isn't read as more sides
  unless it's a list. So `80 cm W / 31.5 in` has one side.
- A list may have an "and" after a comma, at a new line or within a length, as in
  `5 ft and 3 in, 160 cm`. It then keeps all of its readings as one statement, even one in which
  that "and" parts two sides.
- If more than one comma, semicolon or new line can cut a text, each gives its readings, with the
  earliest first. The default decimal mark doesn't choose among them. If none gives a reading, the
  error is that of the earliest whose statements disagree.
- Each statement is read as if it stood alone with no default unit, so `30 x 40 (12 x 16 in)` is
  refused. Each keeps its own habit, and each pairing that agrees is a reading. So `1m5 (59")` is
  only 1.5 m, whose step is 0.1 m, and `1 m (3 ft 1/2)` has two.
- If the numbers show both decimal marks or neither, each mark is tried. The default is only used,
  and reported, if both give a reading.
- A label or a legend in either statement, or before or after both, labels the pair, as in
  `80 cm (31.5") wide`. Two different labels on one pair are refused.
- A caption's unit is the first statement's, as in `Size (cm): 30 x 40 (12 x 16 in)`. So is a legend
  at the very end, unless the first has one already, and `30 x 40 cm / 12 x 16 (W x H, in)` is
  refused. After a comma, a semicolon or a new line, that legend is also tried as the second's own.
- A second length ends its side, so `5 ft (152 cm), 3 in (8 cm)` has two sides, and
  `5 ft (152 cm) 3 in` and `80 (31.5") cm` are refused.
- A side reports an assumption once, whichever of its lengths needed it. So `188 cm (6-2)` reports
  the hyphen, though its unit source is `:written`.
- A refused text keeps its reason as one statement if a cut at a comma, a semicolon or a new line
  would break some rule other than agreement. So does one whose slashes may all be between labeled
  sides, unless its halves pair up in two systems, or it repeats a label and has only one slash or
  both systems.
