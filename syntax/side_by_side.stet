// Cuts a size in which each side has its second length beside it, as in `8" (20 cm) x 10" (25 cm)`.

part of statements

// The indexes of a run of tokens.
data Span { from: Size, to: Size }

data SidePair { first: Span, second: Span, label_after: Label? }

// Where a side ends may depend on the writer's habits, so this returns each different way to cut
// the text. There's none if its first side has no second length.
fn split_side_by_side(divided: Divided, default: DecimalMark?) -> List<Split> {
  if divided.dividers.size < 2 { return [] }
  lines.refuse_stacked_numbers(divided.tokens)
  (body, ending) = cut_ending(tidy_gaps(divided.tokens, divided.text), divided.text.size)
  (_, at) = captions.read_opening(body.tokens, body.end)
  var cuts = List<List<SidePair>>(), errors = List<Error>()
  for tokens in marks.try_marks(body.tokens, divided.tokens, default) {
    for style in grammar.styles(tokens) {
      pairs = read_pairs(Reader { tokens, at, end: body.end }, style) catch error {
        errors.push(error)
        continue
      }

      if pairs.size > 1 { cuts.push_unique(pairs) }
    }
  }

  if cuts.is_empty() and errors.first() is some(error) { fail error }
  cuts.map(pairs => {
    Split {
      first: gather(body, at, pairs.map(pair => pair.first)),
      second: gather(body, 0, pairs.map(pair => pair.second)),
      labels_after: pairs.filter_map(pair => pair.label_after),
      side_count: pairs.size,
    }.with_ending(ending)
  })
}

// Makes a statement of the caption at the start of the text and of some of its lengths. Each is
// followed by a semicolon, unless it's the last, so that it can't run on into the next.
fn gather(body: StatementTokens, caption_size: Size, spans: [Span]) -> StatementTokens {
  var tokens = copy body.tokens.first_items(caption_size)
  for index, span in spans {
    length = body.tokens.slice(span.from, span.to) else panic("a span is of tokens that were read")
    if index > 0 and length.first() is some(token) { tokens.push(token.implied(:semicolon)) }

    tokens.extend(length)
  }

  refuse_milliliters(tokens)
  StatementTokens { tokens, end: body.end }
}

fn read_pairs(start: Reader, style: Style) -> List<SidePair> {
  var reader = copy start, pairs = List<SidePair>()
  var slash: (Size, Axis?)? = none  // A slash after the last pair, and that pair's first label.
  loop {
    decreases reader.tokens.size - reader.at

    from = reader.at
    (side, first_ends_in_label) = grammar.read_side(edit reader, style)
    first = Span { from, to: reader.at }
    if not is_at_divider(reader) {
      if pairs.is_empty() { return pairs }
      if slash is some((offset, axis)) and (side.label is none or side.label == axis) {
        fail Error { problem: :third_statement, offset }
      }

      fail Error { problem: :unpaired_side, offset: side.offset }
    }

    (second, label_after, ends_in_label) = read_second(edit reader, side.label, style)
    pairs.push(SidePair { first, second, label_after })
    if reader.peek() is none { return pairs }
    if reader.peek() == :open { fail reader.error(:third_statement) }
    slash = if reader.peek() == :slash { (reader.offset(), side.label) } else { none }
    problem: Problem = if is_at_divider(reader) { :third_statement } else { :expected_separator }
    grammar.read_separator(edit reader, first_ends_in_label or ends_in_label) catch error {
      fail Error { ..error, problem }
    }
  }
}

fn is_at_divider(reader: Reader) -> Bool {
  follows_number = reader.tokens.get(reader.at - 1) is some(previous) and is_number(previous)
  reader.peek() == :open or (reader.peek() == :slash and not follows_number)
}

// Reads a divider and the length after it. Returns that length, any label after its brackets, and
// whether either ends in a label. `axis` is that of the side's first length.
fn read_second(edit reader: Reader, axis: Axis?, style: Style) -> (Span, Label?, Bool) {
  claim identical(reader.tokens, old reader.tokens)
  claim if succeeds { old reader.at <= reader.at <= reader.tokens.size }

  _ = reader.eat(:slash)
  unclosed = reader.error(:misplaced_bracket)
  has_brackets = reader.eat(:open)
  from = reader.at
  (side, ends_in_label) = grammar.read_side(edit reader, style_after(axis, reader, style))
  span = Span { from, to: reader.at }
  if not has_brackets { return (span, none, ends_in_label) }
  if reader.peek() is none { fail unclosed }
  if is_at_divider(reader) { fail reader.error(:third_statement) }
  if not reader.eat(:close) { fail reader.error(:unpaired_side) }

  label = read_label_after(edit reader, style_after(axis else side.label, reader, style))
  (span, label, ends_in_label or label is not none)
}

// The H of `W 80 cm (31.5") H 202 cm` leads the next side whatever the habit, since this one has
// another label.
fn style_after(axis: Axis?, reader: Reader, style: Style) -> Style {
  own = axis else return style
  for ahead in reader.at..reader.tokens.size {
    if reader.tokens[ahead].kind is :label(next) {
      return Style { ..style, label_leads: style.label_leads or next != own }
    }
  }

  style
}
