// Splits a text into numbers, words and symbols.

import scan
import unicode
import ../errors { Error }
import ../exact/length { Unit }
import ../readings { Axis }
import ./numbers { Number }
import ./words

pub type Kind =
  | number(Number)
  | unit(Unit)
  | label(Axis)      // W or width, on either side of its number
  | adjective(Axis)  // wide, which only follows it
  | times
  | hyphen
  | conjunction
  | comma
  | semicolon
  | colon
  | slash
  | heading  // Size or Dimensions
  | open
  | close

pub data Token { kind: Kind, start: Size, end: Size }

const fraction_slash = "\u{2044}"
const digits = ascii_set("0123456789")
const letters = ascii_set_where(byte => byte.is_letter())

pub fn tokenize(text: Str, max_digits: Size) -> List<Token> {
  var tokens = List<Token>(), scanner = scan.new(text)
  while scanner.peek() is some(character) {
    start = scanner.offset()
    if eat_number(edit scanner) is some(written) {
      // Between two amounts, a new line is as doubtful as a comma.
      if tokens.last() is some(last) and last.kind is :unit(_) and text[last.end..start].has('\n') {
        tokens.push(Token { kind: :comma, start: last.end, end: start })
      }

      number = numbers.read_number(written, start, max_digits)
      tokens.push(Token { kind: :number(number), start, end: scanner.offset() })
    } else if character is 'a'..='z' | 'A'..='Z' {
      tokens.append(read_words(edit scanner))
    } else {
      _ = scanner.next()
      is_final_period = character == '.' and text[scanner.offset()..].is_blank()
      if character.is_space() or is_final_period { continue }
      kind = read_symbol(edit scanner, character)
        else fail Error { problem: :unknown_character, offset: start }
      tokens.push(Token { kind, start, end: scanner.offset() })
    }
  }

  without_prepositions(without_brackets(tokens), text)
}

// Brackets mean nothing unless they set some numbers apart, as in `1 m (100 cm)`. That's a remark
// and not more of the size, so it's refused.
fn without_brackets(tokens: [Token]) -> List<Token> {
  total = tokens.count(token => token.kind is :number(_))
  var kept = List<Token>(), seen = 0
  var unclosed = List<(Size, Int)>()  // Each bracket's offset, and how many numbers came before it.
  for token in tokens {
    if token.kind is :open {
      unclosed.push((token.start, seen))
    } else if token.kind is :close {
      (offset, before) = unclosed.pop()
        else fail Error { problem: :misplaced_bracket, offset: token.start }
      if 0 < seen - before < total { fail Error { problem: :misplaced_bracket, offset } }
    } else {
      if token.kind is :number(_) { seen += 1 }
      kept.push(token)
    }
  }

  if unclosed.last() is some((offset, _)) { fail Error { problem: :misplaced_bracket, offset } }
  kept
}

// Drops the "in" of `30 cm in width` and of `30 x 40 in cm`, where it can't be the inch.
fn without_prepositions(tokens: [Token], text: Str) -> List<Token> {
  var kept = List<Token>()
  for index, token in tokens {
    previous = tokens.get(index - 1)?.kind
    next = tokens.get(index + 1)?.kind
    is_spare = next is some(:unit(_)) or (previous is some(:unit(_)) and next is some(:label(_)))
    if not (is_spare and text[token.start..token.end].equals_no_case_ascii("in")) {
      kept.push(token)
    }
  }

  kept
}

// Returns the number that starts here, if one does, spelled in ASCII.
fn eat_number(edit scanner: scan.Scanner) -> Text? {
  start = scanner.offset()
  first = try scanner.peek()
  if first is '¼'..='¾' | '⅐'..='⅞' {
    _ = scanner.next()
  } else if is_superscript(first) {
    // With no slash after them, raised digits are an exponent, as in cm².
    var ahead = scanner
    _ = ahead.eat_chars_while(is_superscript)
    if not eat_slash(edit ahead) { return none }
    _ = ahead.eat_chars_while(character => character is '₀'..='₉' | '0'..='9')
    scanner = ahead
  } else {
    scanner.skip_while(digits)
    while eat_mark_before_digit(edit scanner, start) { scanner.skip_while(digits) }
    if scanner.offset() == start { return none }
  }

  unicode.nfkc(scanner.text_since(start)).replace(fraction_slash, "/")
}

fn is_superscript(character: Char) -> Bool { character is '⁰' | '¹' | '²' | '³' | '⁴'..='⁹' }

fn eat_slash(edit scanner: scan.Scanner) -> Bool { scanner.eat("/") or scanner.eat(fraction_slash) }

// Only a point can begin a number, as in .5.
fn eat_mark_before_digit(edit scanner: scan.Scanner, start: Size) -> Bool {
  var ahead = scanner
  is_inside = scanner.offset() > start
  has_mark = ahead.eat(".") or (is_inside and (ahead.eat(",") or eat_slash(edit ahead)))
  if not (has_mark and ahead.peek() is some('0'..='9')) { return false }
  scanner = ahead
  true
}

fn read_words(edit scanner: scan.Scanner) -> List<Token> {
  var tokens = List<Token>(), start = scanner.offset()
  found = words.split_letters(scanner.eat_while(letters))
    else fail Error { problem: :unknown_word, offset: start }
  for (kind, size) in take found {
    tokens.push(Token { kind, start, end: start + size })
    start += size
  }

  // The period of an abbreviation isn't a decimal point, even in 5ft.3in. But nothing says whether
  // D.75 is 75 or 0.75, so that's refused.
  last = tokens.last()?.kind
  if last is some(:unit(_) | :label(_) | :adjective(_)) and scanner.eat(".") {
    if last is not some(:unit(_)) and scanner.peek() is some('0'..='9') {
      fail Error { problem: :malformed_number, offset: start }
    }
  }

  tokens
}

fn read_symbol(edit scanner: scan.Scanner, first: Char) -> Kind? {
  kind = try words.symbol(first)

  // Two feet marks make an inch mark.
  if kind == :unit(:foot) and scanner.peek() is some(second) and words.symbol(second) == kind {
    _ = scanner.next()
    return :unit(:inch)
  }

  kind
}
