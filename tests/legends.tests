// A legend that's in brackets, or that starts a line and has a colon, with numbers on each hand.

import ./helpers { plain, refusal }

test "a legend between two statements names their sides in order" {
  text = each(
    "30 x 40 cm (W/H) (12 x 16 in)",
    "30 x 40 cm (W/H)\n12 x 16 in",
    "30 x 40 cm\nW/H: 12 x 16 in",
  )
  expect plain(text) == "width 30 cm (12 in) x height 40 cm (16 in)"
}

test "a legend in the middle of one statement is refused" {
  for (text, offset) in [
    ("120 x 60 cm (L x W)\n75 cm", 13),
    ("120 x 60 cm (L x W) 75 cm", 13),
    ("120 x 60 cm\nL x W: 75 cm", 12),
    ("30 x 40 cm (W x H)\n50 x 70 cm", 12),
    ("30 x 40 cm (W x H)\n12 x 16", 12),
    ("30 x 40 cm (W/H) 12 x 16 in", 12),
  ] {
    expect refusal(text) == (:legend_mismatch, offset)
  }
}

test "two labels that aren't set apart together are their own numbers'" {
  text = each(
    "120 cm (L) x (W) 75 cm",
    "120 cm L x W 75 cm",
    "(120 cm L x W 75 cm)",
    "120 cm L x W: 75 cm",
    "120 cm L /\nW: 75 cm",
    "120 cm\nL x W 75 cm",
  )
  expect plain(text) == "length 120 cm x width 75 cm"
}
