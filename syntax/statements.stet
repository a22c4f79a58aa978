// Cuts a size that's stated twice into its two statements, and reads each as if it stood alone.

part breaks, lists, side_by_side

import ../errors { Error, Problem }
import ../readings { Axis, DecimalMark }
import ./accounts { is_list }
import ./captions
import ./commas { with_implied_commas }
import ./dividers { Divided }
import ./grammar { read_phrases, side_offsets }
import ./lines
import ./marks
import ./phrases { Phrase, Restatement, Style }
import ./reader { Reader }
import ./tidying { refuse_milliliters, tidy, tidy_gaps }
import ./tokens { Token, is_bracket, is_number }

// A statement's tidied tokens, and where one that's missing from its end is reported.
data StatementTokens { tokens: List<Token>, end: Size }

data Split {
  first: StatementTokens,
  second: StatementTokens,
  // The labels that follow a second length's brackets, as in `80 cm (31.5") wide`.
  labels_after: List<Label> = [],
  // This is known if each side has its second length beside it.
  side_count: Size? = none,
}

data Label { axis: Axis, offset: Size }

// Returns what each way to cut the text makes of it, and the errors of those that make nothing.
pub fn read_restatements(
  divided: Divided,
  default: DecimalMark?,
) -> (List<Restatement>, List<Error>) {
  claim every restatement in result.0 { restatement.has_sides() }

  var found = List<Restatement>(), errors = List<Error>()
  splits = split_side_by_side(divided, default) catch error {
    errors.push(error)
    []
  }

  for split in splits {
    restatement = read_split(split, divided, default) catch error {
      errors.push(error)
      continue
    }

    found.push(restatement)
  }

  for divider in whole_dividers(divided) {
    restatement = read_split(split_whole(divided, divider), divided, default) catch error {
      errors.push(as_third_statement(error, divided, divider))
      continue
    }

    if (find_restated(restatement.firsts, divided) else find_restated(restatement.seconds, divided))
        is some(offset) {
      errors.push(Error { problem: :third_statement, offset })
    } else {
      found.push(restatement)
    }
  }

  (found, errors)
}

// Returns the dividers that may follow the whole of the first statement. A slash inside that needs
// a label, and an axis can only be named by one side and one legend, so there can't be many.
fn whole_dividers(divided: Divided) -> List<Size> {
  var found = List<Size>()
  for index in divided.dividers.first_items(2 * Axis.all.size + 1) {
    found.push(index)
    if divided.tokens[index].kind is :open { break }
  }

  found
}

// A statement that can't be read past another divider has one more statement in it.
fn as_third_statement(error: Error, divided: Divided, divider: Size) -> Error {
  proved require divider < divided.tokens.size

  is_other =
    error.offset != divided.tokens[divider].start and divided.divider_offsets().has(error.offset)
  if is_other { Error { ..error, problem: :third_statement } } else { error }
}

// Returns the offset of a slash that's between two of a statement's sides with the same label, as
// in `W 30 cm / W 300 mm`. Such a statement is two.
fn find_restated(phrases: [Phrase], divided: Divided) -> Size? {
  sides = (try phrases.first()).sides
  for index in 1..sides.size {
    (before, side) = (sides[index - 1], sides[index])
    if side.label is none or side.label != before.label { continue }
    return divided.divider_offsets().first_where(offset => before.offset < offset < side.offset)
  }

  none
}

fn split_whole(divided: Divided, divider: Size) -> Split {
  proved require divider < divided.tokens.size

  Divided { text, tokens, .. } = divided
  start = tokens[divider].start
  first = StatementTokens { tokens: tidy(tokens[..divider], text), end: start }
  rest = tokens[divider + 1..]
  if tokens[divider].kind is :slash {
    (second, ending) = cut_ending(tidy(rest, text), text.size)
    return Split { first, second }.with_ending(ending)
  }

  misplaced = Error { problem: :misplaced_bracket, offset: start }
  close = find_close(rest) else fail misplaced
  second = StatementTokens { tokens: tidy(rest[..close], text), end: rest[close].start }
  refuse_more_numbers(rest[close + 1..])
  (after, ending) = cut_ending(tidy_gaps(rest[close..], text), text.size)
  var reader = Reader { tokens: after.tokens, end: after.end }
  _ = reader.eat(:close)

  // No number follows for the label to lead, so the habit can't matter.
  label = read_label_after(edit reader, Style {})
  if reader.peek() is not none { fail misplaced }
  Split { first, second, labels_after: [label].filter_map(found => found) }.with_ending(ending)
}

// The tokens are those after the brackets of a second statement.
fn refuse_more_numbers(after: [Token]) {
  number = after.first_where(is_number) else return
  if after.first_where(token => token.kind is not (:label(_) | :adjective(_))) is some(next)
      and next.kind is :open | :slash {
    fail Error { problem: :third_statement, offset: next.start }
  }

  fail Error { problem: :unpaired_side, offset: number.start }
}

// Returns the tokens before the legend that ends the text, and that legend's if there is one.
fn cut_ending(tokens: [Token], end: Size) -> (StatementTokens, List<Token>) {
  size = captions.size_before_ending(tokens)
  (
    StatementTokens { tokens: tokens[..size], end: tokens.get(size)?.start else end },
    tokens[size..],
  )
}

// A legend after both statements is a caption, so its unit is the first's. A statement can only
// have one legend, so a further one is the second's.
fn Split.with_ending(take self, ending: [Token]) -> Split {
  if captions.has_legend(@first.tokens, @first.end) {
    @second.tokens.extend(ending)
  } else {
    @first.tokens.extend(ending)
  }

  self
}

fn read_label_after(edit reader: Reader, style: Style) -> Label? {
  offset = reader.offset()
  Label { axis: try grammar.read_trailing_label(edit reader, style), offset }
}

// Returns the index of the bracket that closes one just before these tokens.
fn find_close(tokens: [Token]) -> Size? {
  var depth = 0
  for index, token in tokens {
    if token.kind is :open { depth += 1 }
    if token.kind is :close {
      if depth == 0 { return index }
      depth -= 1
    }
  }

  none
}

fn read_split(split: Split, divided: Divided, default: DecimalMark?) -> Restatement {
  claim if succeeds { result.has_sides() }

  firsts = read_statement(split.first, split.side_count, divided, default)
  seconds = read_statement(split.second, split.side_count, divided, default)
  Restatement { firsts, seconds: with_labels(seconds, split.labels_after) }
}

// Gives each label to the side before it. A phrase in which that side has another isn't what was
// meant.
fn with_labels(phrases: [Phrase], labels: [Label]) -> List<Phrase> {
  proved require phrases.size > 0 and every phrase in phrases { phrase.sides.size > 0 }
  claim if succeeds {
    result.size > 0 and every phrase in result { phrase.sides.size > 0 }
  }

  var kept = List<Phrase>(), clash: Size? = none
  for phrase in phrases {
    var labeled = phrase, fits = true
    for label in labels {
      index = labeled.sides.partition_point(side => side.offset < label.offset) - 1
      edit side = labeled.sides.get(index) else panic("a side comes before each of these labels")
      if side.label is some(own) and own != label.axis {
        clash = clash else side.offset
        fits = false
      }

      side.label = label.axis
    }

    if fits { kept.push(labeled) }
  }

  if kept.is_empty() and clash is some(offset) { fail Error { problem: :different_labels, offset } }
  kept
}

fn read_statement(
  statement: StatementTokens,
  side_count: Size?,
  divided: Divided,
  default: DecimalMark?,
) -> List<Phrase> {
  claim if succeeds {
    result.size > 0 and every phrase in result { phrase.sides.size > 0 }
  }

  phrases = read_phrases(marks.try_marks(statement.tokens, divided.tokens, default), statement.end)
  count = side_count else return phrases

  // The `2 m, 30 cm` before a second length can only be one side.
  kept = phrases.filter(phrase => phrase.sides.size == count)
  if kept.is_empty() {
    fail Error { problem: :unpaired_side, offset: statement.end }
  }

  kept
}
