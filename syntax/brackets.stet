// Brackets are idle, and mean nothing, unless they set some numbers apart, as in `1 m (100 cm)`.

import ../errors { Error }
import ./tokens { Token, is_bracket, is_number }

// Follows the numbers and the brackets of a text, a token at a time. Each is known by its offset.
type Nesting {
  first_number: Size? = none,
  latest_number: Size? = none,
  last_number: Size?,
  unclosed: List<Size> = [],
}

fn Nesting.new(tokens: [Token]) -> Nesting {
  Nesting { last_number: tokens.last_where(is_number)?.start }
}

// If the token closes a bracket, returns that one's offset, and whether the two are idle.
inline fn Nesting.pass(edit self, token: Token) -> (Size, Bool)? {
  if is_number(token) {
    @first_number = @first_number else token.start
    @latest_number = token.start
  } else if token.kind is :open {
    @unclosed.push(token.start)
  } else if token.kind is :close and @unclosed.pop() is some(offset) {
    holds_some = @latest_number is some(latest) and offset < latest
    holds_first = @first_number is some(first) and offset < first
    return (offset, not holds_some or (holds_first and @latest_number == @last_number))
  }

  none
}

// Drops the brackets that hold all of the numbers, or none. Any that aren't matched are kept.
pub fn without_idle_brackets(tokens: [Token]) -> List<Token> {
  var nesting = Nesting(tokens), idle = Set<Size>()
  for token in tokens {
    if nesting.pass(token) is some((offset, true)) { idle.extend([offset, token.start]) }
  }

  tokens.filter(token => not (is_bracket(token) and idle.has(token.start)))
}

// Drops all of one statement's brackets. What they set apart isn't more of the same statement, so
// they have to be idle.
pub fn without_brackets(tokens: [Token]) -> List<Token> {
  claim if succeeds {
    result == tokens.filter(token => token.kind is not (:open | :close))
  }

  var nesting = Nesting(tokens), kept = List<Token>()
  for token in tokens {
    closed = nesting.pass(token)
    if token.kind is :close {
      (offset, is_idle) = closed else fail misplaced(token.start)
      if not is_idle { fail misplaced(offset) }
    } else if token.kind is not :open {
      kept.push(token)
    }
  }

  if nesting.unclosed.last() is some(offset) { fail misplaced(offset) }
  kept
}

fn misplaced(offset: Size) -> Error { Error { problem: :misplaced_bracket, offset } }
