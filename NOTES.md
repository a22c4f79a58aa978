# Notes

## Open questions
SPEC.md is a brief, so these were decided here.
- **Which settings give `1-1/2` two readings?** It's 1½ of the default unit, or 1 ft ½ in, when the
  text has no unit, there's a default unit, and forms like `6-2` are turned on.
- **What if more than one unit is written?** A side with none takes the nearest. If it stands
  between two different units, or next to a side like `6 ft 8 in`, each choice is a reading.
- **Is `2 x 4 x 8 ft` lumber?** No. The unit is shared, so all three sides are in feet.
- **Is `140/200 cm` two sides?** No. A slash between numbers is always a fraction bar.

## Rules that must always hold
1. Nothing is rounded. Three thirds of an inch are one inch, and one inch is 25.4 mm.
2. A unit that I wrote on a side is the one it gets, whatever the other sides or the defaults say.
3. A unit that I wrote once goes to the sides that lack one. The default is only for text with none.
4. A side that I labeled keeps its label, and no two sides get the same axis.
5. I'm told of everything that was taken from the defaults, and of nothing that wasn't.
6. If my text has two sensible readings, I get both, and neither is passed off as the only one.
7. Text that isn't a size is refused, with the place and the reason. No part of it is skipped.
