// Brackets are idle, and mean nothing, unless they set some numbers apart, as in `1 m (100 cm)`.

import ../errors { Error }
import ./tokens { Token, is_bracket, is_number }

// Drops the brackets that hold all of the numbers, or none. Any that aren't matched are kept.
pub fn without_idle_brackets(tokens: [Token]) -> List<Token> {
  if not tokens.any(is_bracket) { return copy tokens }

  total = tokens.count(is_number)
  var idle = Set<Size>(), seen = 0
  var unclosed = List<(Size, Int)>()  // Each bracket's offset, and how many numbers came before it.
  for token in tokens {
    if is_number(token) {
      seen += 1
    } else if token.kind is :open {
      unclosed.push((token.start, seen))
    } else if token.kind is :close and unclosed.pop() is some((start, before)) {
      if seen - before == 0 or seen - before == total { idle.extend([start, token.start]) }
    }
  }

  tokens.filter(token => not (is_bracket(token) and idle.has(token.start)))
}

// Drops all of one statement's brackets. What they set apart isn't more of the same statement, so
// they have to be idle.
pub fn without_brackets(tokens: [Token]) -> List<Token> {
  claim if succeeds {
    result == tokens.filter(token => token.kind is not (:open | :close))
  }

  kept = without_idle_brackets(tokens)
  if not kept.any(is_bracket) { return kept }

  // The error is at the first brackets to close, or else at the last that was left open.
  close = kept.find_where(token => token.kind is :close) else kept.size
  misplaced = kept[..close].find_last_where(is_bracket) else close
  fail Error { problem: :misplaced_bracket, offset: kept[misplaced].start }
}
