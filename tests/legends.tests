// A legend that's in brackets, or that starts a line and has a colon, with numbers on each hand.

import sizes { Axis }
import ./helpers { in_cm, plain, refusal }

test "a legend between two statements names their sides in order" {
  text = each(
    "30 x 40 cm (W/H) (12 x 16 in)",
    "30 x 40 cm (W/H)\n12 x 16 in",
    "30 x 40 cm\nW/H: 12 x 16 in",
  )
  expect plain(text) == "width 30 cm (12 in) x height 40 cm (16 in)"
}

test "each statement may have a legend, and the two have to match" {
  expect plain("L x W: 30 x 20 cm\nL x W: 11.8 x 7.9 in")
    == "length 30 cm (11 4/5 in) x width 20 cm (7 9/10 in)"
  expect refusal("30 x 20 cm (L x W)\n11.8 x 7.9 in (W x L)") == (:legend_mismatch, 12)
}

test "a legend in the middle of one statement is refused" {
  for (text, offset) in [
    ("120 x 60 cm (L x W)\n75 cm", 13),
    ("120 x 60 cm (L x W) 75 cm", 13),
    ("120 x 60 cm\nL x W: 75 cm", 12),
    ("30 x 40 cm (W x H)\n50 x 70 cm", 12),
    ("30 x 40 cm (W x H)\n12 x 16", 12),
    ("30 x 40 cm (W/H) 12 x 16 in", 12),
  ] {
    expect refusal(text) == (:legend_mismatch, offset)
  }
}

test "two labels that aren't set apart together are their own numbers'" {
  text = each(
    "120 cm (L) x (W) 75 cm",
    "120 cm L x W 75 cm",
    "(120 cm L x W 75 cm)",
    "120 cm L x W: 75 cm",
    "120 cm L /\nW: 75 cm",
    "120 cm\nL x W 75 cm",
  )
  expect plain(text) == "length 120 cm x width 75 cm"
}

const legends: List<(Text, List<Axis>)> = [
  ("W x H", [:width, :height]),
  ("H/W", [:height, :width]),
  ("WH", [:width, :height]),
  ("length by width", [:length, :width]),
  ("L / W / H", [:length, :width, :height]),
  ("L/W x H/D", [:length, :width, :height, :depth]),
]

const forms: List<Text> = [
  " (@)", "[@]", " ((@))", " (@, cm)", " (cm @)", "\n(@):", ", (@)", "\n@:", "\n@ (in) =", " x\n@:",
  "\n(in) @:",
]

const befores: List<Text> = [
  "30",
  "30 cm",
  "30 x 40 cm",
  "30 x 40 x 5 cm",
  "30 cm (12 in) x 40 cm (16 in)",
]

const afters: List<Text> = [
  "12", "12 in", "12 x 16 in", "50 x 70 cm", "12 x 16 x 2 in", "5 cm/2 in", "12 in, 16 in",
]

test "wherever such a legend stands, every reading has just its axes, in its order" {
  (legend, axes) = each(legends)
  for form in forms {
    for before in befores {
      for after in afters {
        for joint in [" _", "_", "\n_", ", _", " x _", " - _", " / _", " (_)"] {
          text = before + form.replace("@", legend) + joint.replace("_", after)
          parsed = sizes.parse(text, in_cm) catch _ { continue }
          for reading in parsed.readings() {
            expect (text, reading.sides.map(side => side.axis))
              == (text, axes.map(axis => some(axis)))

            // With one number on each hand, the labels can only be in order by being handed out.
            expect reading.sides[0].second is not none
          }
        }
      }
    }
  }
}
