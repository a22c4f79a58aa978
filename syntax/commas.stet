// Finds the spaces and dashes that count as commas, as in `4' x 8' 3/4" thick`. That depends on the
// numbers' values, so it's the last of the passes that tidying.stet lists.

import ./captions
import ./grammar
import ./lines
import ./measures
import ./phrases { Style }
import ./reader { Reader }
import ./tokens { Token, is_number }

// Returns one statement's tokens, with a comma in the place of each such space or dash.
pub fn with_implied_commas(tokens: [Token]) -> List<Token> {
  claim every token in result { token.kind is :comma or tokens.has(token) }
  claim every token in tokens { token.kind is :hyphen or result.has(token) }

  body = tokens[..captions.size_before_ending(tokens)]
  first_end = end_of_first_side(tokens)
  var kept = List<Token>()
  for at, token in tokens {
    reader = Reader.lookahead(body, at)
    if (at > first_end and starts_cross_section(reader)) or lines.is_dash_across_lines(reader) {
      if kept.last()?.kind != :comma { kept.push(token.implied(:comma)) }
      if token.kind is :hyphen { continue }
    }

    kept.push(token)
  }

  kept
}

// Returns the index of the first separator or label that follows a number.
fn end_of_first_side(tokens: [Token]) -> Int {
  start = tokens.find_where(is_number) else tokens.size
  rest = tokens[start..]
  start
    + (rest.find_where(token => token.kind is not (:number(_) | :unit(_) | :hyphen)) else rest.size)
}

// Says whether a space or a spaced dash comes next, then a smaller part of the length before it,
// and then a thickness or diameter label that may be that part's. The commas are the same for every
// habit, so this reads in the usual style, which gives the part any label that may be its own.
fn starts_cross_section(reader: Reader) -> Bool {
  (before, larger) = measures.part_before(reader.tokens, reader.at) else return false
  var ahead = reader
  if not ahead.follows_space() or (ahead.eat(:hyphen) and not ahead.follows_space()) {
    return false
  }

  if not ahead.is_at_number() { return false }
  part = measures.read_part(edit ahead, before.value, larger, Style {}) catch _ { none }
  part is not none
    and grammar.read_trailing_label(edit ahead, Style {}) is some(:thickness | :diameter)
}
