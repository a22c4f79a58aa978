// Cuts a size at a comma, a semicolon or a new line, as in `8 x 10 in, 20 x 25 cm`.

part of statements

// The first statement's tokens end at index `before`, and the second's start at `after`.
pub data Break { before: Size, after: Size }

pub spec fn Break.is_in(self, divided: Divided) -> Bool { @before <= @after < divided.tokens.size }

// Returns the breaks that may follow the whole of the first statement, in order.
pub fn find_breaks(divided: Divided) -> List<Break> {
  claim every cut in result { cut.is_in(divided) }

  Divided { text, tokens, .. } = divided
  first = tokens.find_where(is_number) else return []
  last = tokens.find_last_where(is_number) else return []
  var found = List<Break>()
  for index in first..last {
    (token, next) = (tokens[index], tokens[index + 1])
    if token.kind is not (:number(_) | :unit(_) | :label(_) | :adjective(_) | :close) { continue }
    if next.kind is :comma | :semicolon {
      found.push(Break { before: index + 1, after: index + 2 })
    } else if next.starts_line(token, text) {
      found.push(Break { before: index + 1, after: index + 1 })
    }
  }

  found
}

// Returns what the text makes with brackets around all that follows the break. A legend at its end
// may also be outside them.
pub fn read_at_break(divided: Divided, cut: Break, default: DecimalMark?) -> List<Restatement> {
  proved require cut.is_in(divided)
  claim every restatement in result { restatement.has_sides() }

  splits = split_at_break(divided, cut) catch _ { return [] }
  splits.filter_map(split => some(read_split(split, divided, default)) catch _ { none })
}

fn split_at_break(divided: Divided, cut: Break) -> List<Split> {
  proved require cut.is_in(divided)

  Divided { text, tokens, .. } = divided
  first = Statement { tokens: tidy(tokens[..cut.before], text), end: tokens[cut.before].start }
  rest = Statement { tokens: tidy(tokens[cut.after..], text), end: text.size }
  (second, ending) = cut_ending(rest.tokens, rest.end)
  inside = Split { first, second: rest }
  if ending.is_empty() { [inside] } else { [Split { first, second }.with_ending(ending), inside] }
}
