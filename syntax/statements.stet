// Cuts a size that's stated twice into its two statements, and reads each as if it stood alone.

import ../errors { Error }
import ../readings { Axis, DecimalMark }
import ./dividers { Divided, is_number }
import ./grammar { read_phrases }
import ./marks
import ./phrases { Phrase, Restatement }
import ./tokens { Token, tidy }

// A statement's tidied tokens, and where one that's missing from its end is reported.
data Statement { tokens: List<Token>, end: Size }

data Split { first: Statement, second: Statement }

// Returns what each way to cut the text makes of it, and the errors of those that make nothing.
pub fn read_restatements(
  divided: Divided,
  default: DecimalMark?,
) -> (List<Restatement>, List<Error>) {
  var found = List<Restatement>(), errors = List<Error>()
  for divider in whole_dividers(divided) {
    restatement = read_split(split_whole(divided, divider), divided, default) catch error {
      errors.push(as_third_statement(error, divided, divider))
      continue
    }

    found.push(restatement)
  }

  (found, errors)
}

// Returns the dividers that may follow the whole of the first statement. A slash inside that needs
// a label, and an axis can only be named by one side and one legend, so there can't be many.
fn whole_dividers(divided: Divided) -> List<Size> {
  var found = List<Size>()
  for index in divided.dividers.first_items(2 * Axis.all.size + 1) {
    found.push(index)
    if divided.tokens[index].kind is :open { break }
  }

  found
}

// A statement that can't be read past another divider has one more statement in it.
fn as_third_statement(error: Error, divided: Divided, divider: Size) -> Error {
  is_other = error.offset != divided.tokens[divider].start and divided.is_divider_at(error.offset)
  if is_other { Error { ..error, problem: :third_statement } } else { error }
}

fn split_whole(divided: Divided, divider: Size) -> Split {
  Divided { text, tokens, .. } = divided
  start = tokens[divider].start
  first = Statement { tokens: tidy(tokens[..divider], text), end: start }
  rest = tokens[divider + 1..]
  if tokens[divider].kind is :slash {
    return Split { first, second: Statement { tokens: tidy(rest, text), end: text.size } }
  }

  misplaced = Error { problem: :misplaced_bracket, offset: start }
  close = find_close(rest) else fail misplaced
  second = Statement { tokens: tidy(rest[..close], text), end: rest[close].start }
  after = rest[close + 1..]
  if after.first_where(token => is_number(token) or token.kind is :open) is some(next) {
    is_third = after.first_where(token => token.kind is not (:label(_) | :adjective(_)))
    if is_third is some(token) and token.kind is :open | :slash {
      fail Error { problem: :third_statement, offset: token.start }
    }

    fail Error { problem: :unpaired_side, offset: next.start }
  }

  if not after.is_empty() { fail misplaced }
  Split { first, second }
}

// Returns the index of the bracket that closes one just before these tokens.
fn find_close(tokens: [Token]) -> Size? {
  var depth = 0
  for index, token in tokens {
    if token.kind is :open { depth += 1 }
    if token.kind is :close {
      if depth == 0 { return index }
      depth -= 1
    }
  }

  none
}

fn read_split(split: Split, divided: Divided, default: DecimalMark?) -> Restatement {
  Restatement {
    firsts: read_statement(split.first, divided, default),
    seconds: read_statement(split.second, divided, default),
  }
}

fn read_statement(statement: Statement, divided: Divided, default: DecimalMark?) -> List<Phrase> {
  read_phrases(marks.try_marks(statement.tokens, divided.tokens, default), statement.end)
}
