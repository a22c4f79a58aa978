// What a line break, shown as `\n` here, means within one statement. These rules keep a line's
// length from just being added to the one above:
// 1. Between two plain numbers it's refused, as in `48\n1/2`.
// 2. That's still so with a dash or an "and" that would join them on one line, as in `6\n-2`.
// 3. Between a unit or a second length and a number, it counts as a comma, as in `2 m\n30 cm`.
// 4. So it does between a length and a unit that's the next line's, as in `ft 12\nft 10`.
// 5. A dash beside it counts as a comma if it would join two parts, as in `5 ft\n- 3 in`.
// 6. An "and" beside it may part two sides even before a fraction, as in `5 ft\nand 1/2`.
//
// Rules 1, 3, 4 and 5 are applied by passes over the tokens, in the order that tidying.stet gives.
// Rules 2 and 6 are applied as a length is read. Elsewhere in a length, a line break is a space.
//
// A line break can also set a legend apart (legends.stet), show whose unit follows a label
// (label_units.stet), begin a second statement (breaks.stet) or part a list's sides (lists.stet).

import ../errors { Error }
import ./measures
import ./phrases { Style }
import ./reader { Reader }
import ./tokens { Token, is_number }

// Rule 1.
pub fn refuse_stacked_numbers(tokens: [Token]) {
  index = find_stacked_number(tokens) else return
  fail Error { problem: :expected_separator, offset: tokens[index].start }
}

// Returns the index of the first number that has only a line break between it and another.
pub fn find_stacked_number(tokens: [Token]) -> Size? {
  claim if result is some(index) { index < tokens.size }

  for index in 1..tokens.size {
    (above, token) = (tokens[index - 1], tokens[index])
    if token.is_below(above) and is_number(above) and is_number(token) { return index }
  }

  none
}

// Rule 2. Passes any hyphen or "and" between the two plain numbers of `6-2` or `3 and 1/2`.
pub fn skip_joint_in_line(edit reader: Reader) {
  if not is_below_number(reader) { _ = reader.eat(:hyphen) or reader.eat(:conjunction) }
  if is_below_number(reader) { fail reader.error(:expected_separator) }
}

// Rules 3 and 4. Returns the tokens with those commas put in.
pub fn with_commas(tokens: [Token]) -> List<Token> {
  claim every token in result { token.kind is :comma or tokens.has(token) }

  var kept = List<Token>(), follows_length = false
  for index, token in tokens {
    if opens_with_number(tokens, index) or (follows_length and opens_with_unit(tokens, index)) {
      kept.push(token.implied(:comma))
    }

    if token.kind is not (:unit(_) | :hyphen | :close) { follows_length = is_number(token) }
    kept.push(token)
  }

  kept
}

// Says whether a line starts here with a number, below a unit or a second length.
fn opens_with_number(tokens: [Token], index: Size) -> Bool {
  some([above, first]) = tokens.slice(index - 1, index + 1) else return false
  first.is_below(above) and is_number(first) and above.kind is :unit(_) | :close
}

// Says whether a line starts here with the unit of a number on that line, as in `cm 80`, `- cm 80`
// and `cm W: 80`. The cm of `cm W: 8 in` can only be that of the line above.
pub fn opens_with_unit(tokens: [Token], index: Size) -> Bool {
  some([above, first]) = tokens.slice(index - 1, index + 1) else return false
  if not first.is_below(above) { return false }

  var reader = Reader.lookahead(tokens, index)
  if measures.read_unit(edit reader) is none { return false }

  // The first may have been the "in" of `in cm 80`.
  if reader.peek() is some(:unit(_)) { reader.skip() }
  has_label = reader.peek() is some(:label(_))
  if has_label {
    reader.skip()
    _ = reader.eat(:colon) or reader.eat(:hyphen)
  }

  number = tokens.get(reader.at) else return false
  has_own =
    tokens.get(reader.at + 1) is some(next) and next.kind is :unit(_) and not next.is_below(first)
  is_number(number) and not number.is_below(first) and not (has_label and has_own)
}

// Rule 5. Says whether a dash comes next that would join a part on one line to the length on
// another, as it does in `5'-3"`. Any other dash there may be a range's or a minus sign.
pub fn is_dash_across_lines(reader: Reader) -> Bool {
  // A comma may be written before the dash, as in `5 ft,\n- 3 in`.
  gap = if reader.tokens.get(reader.at - 1)?.kind == :comma { 1 } else { 0 }
  (before, larger) = measures.part_before(reader.tokens, reader.at - gap) else return false
  var ahead = reader
  if not (ahead.eat(:hyphen) and is_below_number(ahead)) { return false }

  // The usual style joins any part that some other would.
  ahead = reader
  {
    measures.read_part(edit ahead, before.value, larger, Style {}) is not none
      or (before.form == :whole and measures.read_tail(edit ahead, larger, Style {}) is not none)
  } catch _ {
    false
  }
}

// Rule 6. Says whether an "and" comes next, and then a token on a later line than the last number.
pub fn is_and_across_lines(reader: Reader) -> Bool {
  var ahead = reader
  ahead.eat(:conjunction) and is_below_number(ahead)
}

// Says whether the next token is on a later line than the last number.
fn is_below_number(reader: Reader) -> Bool {
  next = reader.tokens.get(reader.at) else return false
  last = reader.tokens.first_items(reader.at).last_where(is_number)
  last is some(number) and next.is_below(number)
}
