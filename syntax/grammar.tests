import ./tidying { tidy }
import ./tokens as lexer

const pieces: List<Text> = ["6 ", "1/2 ", "ft ", "in ", "x ", ", ", "and ", "W ", "tall ", "- "]

fn expect_no_new_phrase(text: Str) {
  tokens = tidy(lexer.tokenize(text), text)
  (caption, body) = captions.split_caption(tokens, text.size)
  tried = styles(body.tokens)
  found = tried.filter_map(style => read_in_style(caption, body, style) catch _ { none })
  for habits in 0..32 {
    style = Style {
      tail_keeps_unit: habits & 1 != 0,
      commas_split: habits & 2 != 0,
      label_leads: habits & 4 != 0,
      comma_joins_tail: habits & 8 != 0,
      later_units_trail: habits & 16 != 0,
    }

    if tried.has(style) { continue }
    phrase = read_in_style(caption, body, style) catch _ { continue }
    expect found.has(phrase)
  }
}

test "a style that isn't tried would have made no new phrase" {
  (start, ending) = (each("5 ", "m 2 x 5 "), each("3", "3 in"))
  for a in pieces {
    for b in pieces {
      for c in pieces { expect_no_new_phrase("{start}{a}{b}{c}{ending}") }
    }
  }
}

// Returns how many steps make the smallest unit, in each way to read a text that has one side.
fn steps_per_unit(text: Str) -> Text {
  read_phrases(marks.settle_marks(lexer.tokenize(text), none), text.size)
    .map(phrase => "{phrase.sides[0].precision.steps_per_unit()}")
    .join(" or ")
}

test steps_per_unit {
  "80 cm"        => "1"
  "4.50m"        => "100"
  "1.200,5"      => "10"
  "1,200"        => "1 or 1000"
  "14'9\""       => "1"
  "14'9.5"       => "10"
  "5 ft 3.25 in" => "100"
  "1m5"          => "1 or 10"
  "1/2"          => "8"
  "3½"           => "8"
  "1/9 in"       => "9"
  "3 8/16 in"    => "16"
  "3\" 1/32"     => "32"
  "1-1/16"       => "16"
  "6-2"          => "1"
  "6-2 1/2"      => "8"
  "6-2.5 in"     => "10"
}
