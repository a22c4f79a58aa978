import ./tokens as lexer

const pieces: List<Text> = ["6 ", "1/2 ", "ft ", "in ", "x ", ", ", "and ", "W ", "tall ", "- "]

fn expect_no_new_phrase(text: Str) {
  tokens = lexer.tokenize(text)
  (caption, body) = captions.split_caption(tokens, text.size)
  tried = styles(body.tokens)
  found = tried.filter_map(style => read_in_style(caption, body, style) catch _ { none })
  for habits in 0..16 {
    style = Style {
      tail_keeps_unit: habits & 1 != 0,
      commas_split: habits & 2 != 0,
      label_leads: habits & 4 != 0,
      comma_joins_tail: habits & 8 != 0,
    }

    if tried.has(style) { continue }
    phrase = read_in_style(caption, body, style) catch _ { continue }
    expect found.has(phrase)
  }
}

test "a style that isn't tried would have made no new phrase" {
  ending = each("3", "3 in")
  for a in pieces {
    for b in pieces {
      for c in pieces { expect_no_new_phrase("5 {a}{b}{c}{ending}") }
    }
  }
}
