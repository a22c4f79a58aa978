// Splits a text into numbers, words and symbols.

import scan
import unicode
import ../errors { Error }
import ../exact/length { Unit }
import ../readings { Axis }
import ./accounts { mark_of }
import ./legends { bind_legends }
import ./measures { read_unit }
import ./numbers { Number }
import ./reader { Reader }
import ./words

pub type Kind =
  | number(Number)
  | unit(Unit)
  | label(Axis)      // W or width, on either side of its number
  | adjective(Axis)  // wide, which only follows it
  | times
  | hyphen
  | conjunction
  | comma
  | semicolon
  | colon
  | slash
  | legend_joint  // the x or the slash of `(W x H)`, which is never between two sides
  | heading       // Size or Dimensions
  | open
  | close

// `line` is an offset that the tokens on one line share.
pub data Token { kind: Kind, start: Size, text: Str, line: Size, follows_space: Bool }

// Says whether there's no space between the two.
pub fn Token.touches(self, previous: Token) -> Bool {
  @start == previous.start + previous.text.size
}

// Says whether there's a line break between the two.
pub fn Token.is_below(self, earlier: Token) -> Bool { @line != earlier.line }

// Returns punctuation that isn't written, and that's read as if it came just before this token.
pub fn Token.implied(self, kind: Kind) -> Token { Token { ..self, kind, text: "" } }

// Returns the spaces, periods and brackets between the two.
fn Token.gap_after(self, previous: Token, text: Str) -> Str {
  text.slice(previous.start + previous.text.size, @start)
    else panic("tokens are whole characters of the text, in order")
}

const fraction_slash = "\u{2044}"
const digits = ascii_set("0123456789")

// People leave out the spaces around an x, as in 30cmx40cm, and no known word has one.
const letters = ascii_set_where(byte => byte.is_letter() and byte is not ('x' | 'X'))

// Returns all of the tokens, as they're written. They have to be tidied before they're read.
pub fn tokenize(text: Str) -> List<Token> {
  claim if succeeds {
    every token in result { mark_of(token) is none }
  }

  var tokens = List<Token>(), scanner = scan.new(text), line: Size = 0
  loop {
    invariant every token in tokens { mark_of(token) is none }
    decreases scanner.remaining()

    space = scanner.eat_chars_while(character => character.is_space())
    if scanner.is_at_end() or is_final_period(scanner.rest) { break }
    start = scanner.offset()
    if space.chars.any(is_line_break) { line = start }
    follows_space = not space.is_empty()
    if eat_number(edit scanner) is some(written) {
      number = numbers.read_number(written)
        else fail Error { problem: :malformed_number, offset: start }
      tokens.push(Token {
        kind: :number(number),
        start,
        text: scanner.text_since(start),
        line,
        follows_space,
      })
    } else if scanner.peek_byte() is some(byte) and letters.has(byte) {
      follows_number = tokens.last_where(token => token.kind != :hyphen)?.kind is some(:number(_))
      tokens.append(read_words(edit scanner, follows_number, line, follows_space))
    } else {
      kind = read_symbol(edit scanner)
        else fail Error { problem: :unknown_character, offset: start }
      token = Token { kind, start, text: scanner.text_since(start), line, follows_space }
      if opens_quotation(token, tokens, scanner.peek()) {
        fail Error { problem: :unknown_character, offset: start }
      }

      tokens.push(token)
    }
  }

  bind_legends(edit tokens)
  tokens
}

// Drops a statement's brackets and prepositions, and puts a comma where a line break may be one.
pub fn tidy(tokens: [Token], text: Str) -> List<Token> {
  claim if succeeds and tokens.all(token => mark_of(token) is none) {
    every token in result { mark_of(token) is none }
  }

  kept = tidy_gaps(without_brackets(tokens), text)
  refuse_milliliters(kept)
  kept
}

// Deals with the line breaks and the prepositions. Any brackets are those of second lengths.
pub fn tidy_gaps(tokens: [Token], text: Str) -> List<Token> {
  without_prepositions(with_line_breaks(tokens), text)
}

// `500 mL` is a volume, unless the writer joins other labels to units too, as in `2mL x 50cmW`.
pub fn refuse_milliliters(tokens: [Token]) {
  var joined = 0, milliliters: Size? = none
  for index, token in tokens {
    if token.kind is not (:label(_) | :adjective(_)) { continue }
    if tokens.get(index - 1) is some(unit) and unit.kind is :unit(_) and token.touches(unit) {
      joined += 1
      if unit.text == "m" and token.text == "L" { milliliters = unit.start }
    } else if tokens.get(index + 1) is some(unit)
        and unit.kind is :unit(_)
        and unit.touches(token) {
      joined += 1
    }
  }

  if joined == 1 and milliliters is some(offset) {
    fail Error { problem: :may_be_milliliters, offset }
  }
}

fn is_final_period(rest: Str) -> Bool { rest.strip_prefix(".") is some(after) and after.is_blank() }

// Brackets mean nothing unless they set some numbers apart, as in `1 m (100 cm)`. That isn't more
// of the same statement, so it's refused.
fn without_brackets(tokens: [Token]) -> List<Token> {
  claim if succeeds {
    result == tokens.filter(token => token.kind is not (:open | :close))
  }

  total = tokens.count(token => token.kind is :number(_))
  var kept = List<Token>(), seen = 0
  var unclosed = List<(Size, Int)>()  // Each bracket's offset, and how many numbers came before it.
  for token in tokens {
    if token.kind is :open {
      unclosed.push((token.start, seen))
    } else if token.kind is :close {
      (offset, before) = unclosed.pop()
        else fail Error { problem: :misplaced_bracket, offset: token.start }
      if 0 < seen - before < total { fail Error { problem: :misplaced_bracket, offset } }
    } else {
      if token.kind is :number(_) { seen += 1 }
      kept.push(token)
    }
  }

  if unclosed.last() is some((offset, _)) { fail Error { problem: :misplaced_bracket, offset } }
  kept
}

// After a unit or a second length, a new line counts as a comma. After a plain number, it neither
// starts another side nor joins a fraction to it, unless the new line starts with its own unit.
fn with_line_breaks(tokens: [Token]) -> List<Token> {
  claim if succeeds {
    every token in result { token.kind is :comma or tokens.has(token) }
  }

  var kept = List<Token>(), follows_length = false
  for index, token in tokens {
    if follows_length and opens_line_with_unit(tokens, index) { kept.push(token.implied(:comma)) }
    if token.kind is not (:unit(_) | :hyphen | :close) { follows_length = token.kind is :number(_) }

    if token.kind is :number(_)
        and tokens.get(index - 1) is some(previous)
        and token.is_below(previous) {
      if previous.kind is :number(_) {
        fail Error { problem: :expected_separator, offset: token.start }
      }

      if previous.kind is :unit(_) | :close { kept.push(token.implied(:comma)) }
    }

    kept.push(token)
  }

  kept
}

// Says whether a line starts here with the unit of a number on that line, as in `cm 80`, `- cm 80`
// and `cm W: 80`. The cm of `cm W: 8 in` can only be that of the line above.
pub fn opens_line_with_unit(tokens: [Token], index: Size) -> Bool {
  some([above, first]) = tokens.slice(index - 1, index + 1) else return false
  if not first.is_below(above) { return false }

  var reader = Reader { tokens, at: index, end: 0 }
  if read_unit(edit reader) is none { return false }

  // The first may have been the "in" of `in cm 80`.
  if reader.peek() is some(:unit(_)) { reader.skip() }
  has_label = reader.peek() is some(:label(_))
  if has_label {
    reader.skip()
    _ = reader.eat(:colon) or reader.eat(:hyphen)
  }

  number = tokens.get(reader.at) else return false
  has_own =
    tokens.get(reader.at + 1) is some(next) and next.kind is :unit(_) and not next.is_below(first)
  number.kind is :number(_) and not number.is_below(first) and not (has_label and has_own)
}

fn is_line_break(character: Char) -> Bool {
  character is '\n'..='\r' | '\u{85}' | '\u{2028}' | '\u{2029}'
}

// Drops the "in" of `30 cm in width`, `12" (30 cm) in width` and `30 x 40 in cm`, where it can't be
// the inch.
fn without_prepositions(tokens: [Token], text: Str) -> List<Token> {
  claim every token in result { tokens.has(token) }

  // Only the word "in" is dropped, and only if a unit or a closing bracket next to it is kept.
  claim every at, token in tokens { result.has(token) or is_beside_unit(tokens, at, result) }

  var kept = List<Token>(), is_dropped = false
  for index, token in tokens {
    invariant every at, done in tokens[..index] {
      kept.has(done)
        or is_beside_unit(tokens, at, kept)
        or (is_dropped
          and at == index - 1
          and done.text.equals_no_case_ascii("in")
          and tokens.get(index)?.kind is some(:unit(_)))
    }

    invariant is_dropped or index == 0 or kept.has(tokens[index - 1])

    // A word is only dropped for its neighbor's sake, so `12 in in width` keeps one of the two.
    is_dropped = not is_dropped and is_preposition(tokens, index, text)
    if not is_dropped { kept.push(token) }
  }

  kept
}

spec fn is_beside_unit(tokens: [Token], at: Int, kept: [Token]) -> Bool {
  tokens.get(at) is some(word)
    and word.text.equals_no_case_ascii("in")
    and any near in [at - 1, at + 1] {
      tokens.get(near) is some(other) and other.kind is :unit(_) | :close and kept.has(other)
    }
}

fn is_preposition(tokens: [Token], index: Size, text: Str) -> Bool {
  require index < tokens.size

  token = tokens[index]
  if not token.text.equals_no_case_ascii("in") { return false }
  next = tokens.get(index + 1) else return false
  previous = tokens.get(index - 1)
  beside = if next.kind is :label(_) { previous?.kind } else { some(next.kind) }
  follows_second_length = next.kind is :label(_) and beside == :close
  if not (beside is some(:unit(_)) or follows_second_length) { return false }

  // In `8 L (in) in 6 W`, or with a new line for the brackets, each of two sides has a unit.
  is_between_sides = tokens.slice(index - 2, index + 3) is some([above, label, _, _, below])
    and above.kind is :number(_)
    and label.kind is :label(_) | :adjective(_)
    and below.kind is :number(_)
  if is_between_sides and next.is_below(token) { return false }
  if beside == :unit(:inch) and not is_between_sides { return true }

  // It has to be a word by itself. `40in cm`, `(in) cm`, `in. cm` and `40 in (cm)` have two units.
  if previous is some(word) and word.kind is :number(_) | :label(_) and token.touches(word) {
    return false
  }

  follows_number = previous?.kind is some(:number(_))
  gap = next.gap_after(token, text)
  not gap.is_empty() and gap.chars.all(character => {
    character.is_space() or (words.symbol(character) == :open and not follows_number)
  })
}

// Returns the number that starts here, if one does, spelled in ASCII.
fn eat_number(edit scanner: scan.Scanner) -> Text? {
  claim scanner.remaining() <= old scanner.remaining()
  claim (result is none) == (scanner.remaining() == old scanner.remaining())

  start = scanner.offset()
  first = try scanner.peek()
  if first is '¼'..='¾' | '⅐'..='⅞' {
    _ = scanner.next()
  } else if is_superscript(first) {
    // With no slash after them, raised digits are an exponent, as in cm².
    var ahead = scanner
    _ = ahead.eat_chars_while(is_superscript)
    if not eat_slash(edit ahead) { return none }
    _ = ahead.eat_chars_while(character => character is '₀'..='₉' | '0'..='9')
    scanner = ahead
  } else {
    scanner.skip_while(digits)
    while eat_mark_before_digit(edit scanner, start) { scanner.skip_while(digits) }
    if scanner.offset() == start { return none }
  }

  unicode.nfkc(scanner.text_since(start)).replace(fraction_slash, "/")
}

fn is_superscript(character: Char) -> Bool { character is '⁰' | '¹' | '²' | '³' | '⁴'..='⁹' }

fn eat_slash(edit scanner: scan.Scanner) -> Bool { scanner.eat("/") or scanner.eat(fraction_slash) }

// Only a point can begin a number, as in .5.
fn eat_mark_before_digit(edit scanner: scan.Scanner, start: Size) -> Bool {
  var ahead = scanner
  is_inside = scanner.offset() > start
  has_mark = ahead.eat(".") or (is_inside and (ahead.eat(",") or eat_slash(edit ahead)))
  if not (has_mark and ahead.peek() is some('0'..='9')) { return false }
  scanner = ahead
  true
}

fn read_words(
  edit scanner: scan.Scanner,
  follows_number: Bool,
  line: Size,
  is_spaced: Bool,
) -> List<Token> {
  claim if succeeds {
    every token in result { token.kind is not :number(_) }
  }

  var tokens = List<Token>(), within = copy scanner
  found = words.split_word(scanner.eat_while(letters))
    else fail Error { problem: :unknown_word, offset: within.offset() }
  for (kind, text) in take found {
    follows_space = is_spaced and tokens.is_empty()
    tokens.push(Token { kind, start: within.offset(), text, line, follows_space })
    _ = within.eat(text)
  }

  end = scanner.offset()

  // The period of an abbreviation isn't a decimal point, even in 5ft.3in. But nothing says whether
  // D.75 or cm.75 is 75 or 0.75, so that's refused.
  last = tokens.last()?.kind
  if last is some(:unit(_) | :label(_) | :adjective(_) | :heading) and scanner.eat(".") {
    ends_amount = follows_number and tokens.size == 1 and last is some(:unit(_))
    if not ends_amount and scanner.peek() is some('0'..='9') {
      fail Error { problem: :malformed_number, offset: end }
    }
  }

  tokens
}

// The first mark of `"30 x 40"` isn't an inch, and then nothing says whether the last one is.
fn opens_quotation(symbol: Token, before: [Token], next: Char?) -> Bool {
  if symbol.kind is not :unit(_) { return false }
  previous = before.last() else return true
  can_take_unit = previous.kind is :unit(_) | :label(_) | :adjective(_) | :close
  if previous.kind is :number(_) or (can_take_unit and symbol.touches(previous)) { return false }

  next is some(character)
    and not character.is_space()
    and words.symbol(character) is none | some(:open | :label(_))
}

fn read_symbol(edit scanner: scan.Scanner) -> Kind? {
  kind = try words.symbol(try scanner.next())

  // Two feet marks make an inch mark.
  if kind == :unit(:foot) and scanner.peek() is some(second) and words.symbol(second) == kind {
    _ = scanner.next()
    return :unit(:inch)
  }

  kind
}
