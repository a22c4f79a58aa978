// Tells a list of sides, such as `50 m, 2 in wide`, from a size that has other separators.

part of statements

// Says whether commas, semicolons and new lines may be all that part the sides of a text that can
// be one statement.
pub fn may_be_list(tokens: [Token], default: DecimalMark?) -> Bool {
  claim if is_list(tokens) { result }

  // The "and" of `5 ft and 3 in` needn't part two sides. The usual style joins at an "and"
  // wherever any other would.
  words = tokens.filter(token => not is_bracket(token))
  groupings =
    marks.settle_marks(words, default).map(version => Set.of(side_offsets(version, Style {})))

  var previous: Size? = none
  for index, token in tokens {
    invariant if previous is some(last) { last < index and is_number(tokens[last]) }
    invariant every at in 0..index {
      if is_number(tokens[at]) { previous is some(last) and at <= last }
    }

    if not is_number(token) { continue }
    if previous is some(last) {
      gap = tokens[last + 1..index]
      if gap.any(between => between.kind is :times | :slash) { return false }
      has_break =
        token.is_below(tokens[last]) or gap.any(between => between.kind is :comma | :semicolon)
      has_word = gap.any(between => between.kind is :label(_) | :adjective(_) | :conjunction)
      if has_word and not has_break and groupings.all(sides => sides.has(token.start)) {
        return false
      }
    }

    previous = index
  }

  true
}
