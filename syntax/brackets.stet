// Brackets are idle, and mean nothing, unless they set some numbers apart, as in `1 m (100 cm)`.

import ../errors { Error }
import ./tokens { Token, is_bracket, is_number }

// Follows the numbers and the brackets of a text, a token at a time.
type Tally {
  total: Size,
  seen: Int = 0,
  // Each open bracket's offset, and how many numbers came before it.
  unclosed: List<(Size, Int)> = [],
}

fn Tally.new(tokens: [Token]) -> Tally { Tally { total: tokens.count(is_number) } }

// If the token closes a bracket, returns that one's offset, and whether the two are idle.
inline fn Tally.pass(edit self, token: Token) -> (Size, Bool)? {
  if is_number(token) {
    @seen += 1
  } else if token.kind is :open {
    @unclosed.push((token.start, @seen))
  } else if token.kind is :close and @unclosed.pop() is some((offset, before)) {
    return (offset, @seen == before or (before == 0 and @seen == @total))
  }

  none
}

// Drops the brackets that hold all of the numbers, or none. Any that aren't matched are kept.
pub fn without_idle_brackets(tokens: [Token]) -> List<Token> {
  var tally = Tally(tokens), idle = Set<Size>()
  for token in tokens {
    if tally.pass(token) is some((offset, true)) { idle.extend([offset, token.start]) }
  }

  tokens.filter(token => not (is_bracket(token) and idle.has(token.start)))
}

// Drops all of one statement's brackets. What they set apart isn't more of the same statement, so
// they have to be idle.
pub fn without_brackets(tokens: [Token]) -> List<Token> {
  claim if succeeds {
    result == tokens.filter(token => token.kind is not (:open | :close))
  }

  var tally = Tally(tokens), kept = List<Token>()
  for token in tokens {
    closed = tally.pass(token)
    if token.kind is :close {
      (offset, is_idle) = closed else fail misplaced(token.start)
      if not is_idle { fail misplaced(offset) }
    } else if token.kind is not :open {
      kept.push(token)
    }
  }

  if tally.unclosed.last() is some((offset, _)) { fail misplaced(offset) }
  kept
}

fn misplaced(offset: Size) -> Error { Error { problem: :misplaced_bracket, offset } }
