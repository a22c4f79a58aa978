// Cuts a size at a comma, a semicolon or a new line, as in `8 x 10 in, 20 x 25 cm`.

part of statements

// The first statement's tokens end at index `before`, and the second's start at `after`.
data Break { before: Size, after: Size }

spec fn Break.is_in(self, divided: Divided) -> Bool { @before <= @after < divided.tokens.size }

// A statement's last number can only be followed by a few units, a label, a legend that names each
// axis once and their punctuation. That's fewer tokens than this, not counting brackets.
const longest_ending = 2 * Axis.all.size + 20

// Sides are counted without cutting the text, so the number on each hand of a break may be taken
// for a side when it isn't one, or the other way round.
const miscount = 2

// Returns what each break makes of the text, if that's two statements.
pub fn read_breaks(divided: Divided, default: DecimalMark?) -> List<Restatement> {
  claim every restatement in result { restatement.has_sides() }

  find_breaks(divided, default).flat_map(cut => read_at_break(divided, cut, default))
}

// Returns the breaks that may follow the whole of the first statement, in order. Trying all of a
// long list's would take too long, so these are the few with about as many sides before as after.
fn find_breaks(divided: Divided, default: DecimalMark?) -> List<Break> {
  claim every cut in result { cut.is_in(divided) }

  all = all_breaks(divided)
  if all.is_empty() { return all }

  // No statement has a new line between two plain numbers, so that has to be the break.
  if lines.find_stacked_number(divided.tokens) is some(index) {
    return all.filter(cut => cut.before == index)
  }

  tidied = tidy_gaps(divided.tokens, divided.text)
  var groupings = List<List<Size>>()
  for version in marks.try_marks(tidied, divided.tokens, default) {
    tokens = with_implied_commas(version)
    for style in grammar.styles(tokens) { groupings.push_unique(side_offsets(tokens, style)) }
  }

  all.filter(cut => may_halve(divided.tokens[cut.before].start, groupings))
}

fn all_breaks(divided: Divided) -> List<Break> {
  claim every cut in result { cut.is_in(divided) }

  tokens = divided.tokens
  first = tokens.find_where(is_number) else return []
  last = tokens.find_last_where(is_number) else return []
  var found = List<Break>(), ending = 0
  for index in first..last {
    (token, next) = (tokens[index], tokens[index + 1])
    if is_number(token) { ending = 0 } else if token.kind is not :close { ending += 1 }
    may_end = token.kind is :number(_) | :unit(_) | :label(_) | :adjective(_) | :close
    if not may_end or next.kind is :close or ending > longest_ending { continue }
    if next.kind is :comma | :semicolon {
      found.push(Break { before: index + 1, after: index + 2 })
    } else if next.is_below(token) {
      found.push(Break { before: index + 1, after: index + 1 })
    }
  }

  found
}

// Each statement keeps its own habit, so the two may be grouped into sides in different ways.
fn may_halve(offset: Size, groupings: [List<Size>]) -> Bool {
  counts = groupings.map(sides => {
    before = sides.partition_point(start => start < offset)
    (before, sides.size - before)
  })

  counts.any(((before, _)) => counts.any(((_, after)) => (before - after).abs() <= miscount))
}

// Returns what the text makes with brackets around all that follows the break. A legend at its end
// may also be outside them.
fn read_at_break(divided: Divided, cut: Break, default: DecimalMark?) -> List<Restatement> {
  proved require cut.is_in(divided)
  claim every restatement in result { restatement.has_sides() }

  splits = split_at_break(divided, cut) catch _ { return [] }
  splits
    .filter_map(split => some(read_split(split, divided, default)) catch _ { none })
    .filter(may_have_equal_sides)
}

// Pairing would find this out too, but only after it had worked out every reading.
fn may_have_equal_sides(both: Restatement) -> Bool {
  both.firsts.any(first => both.seconds.any(second => first.sides.size == second.sides.size))
}

fn split_at_break(divided: Divided, cut: Break) -> List<Split> {
  proved require cut.is_in(divided)

  Divided { text, tokens, .. } = divided
  first = StatementTokens {
    tokens: tidy(tokens[..cut.before], text),
    end: tokens[cut.before].start,
  }

  rest = StatementTokens { tokens: tidy(tokens[cut.after..], text), end: text.size }
  (second, ending) = cut_ending(rest.tokens, rest.end)
  inside = Split { first, second: rest }
  if ending.is_empty() { [inside] } else { [Split { first, second }.with_ending(ending), inside] }
}
