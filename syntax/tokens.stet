// Splits a text into numbers, words and symbols.

import scan
import unicode
import ../errors { Error }
import ../exact/length { Unit }
import ../readings { Axis }
import ./accounts { mark_of }
import ./legends { bind_legends }
import ./numbers { Number }
import ./words

pub type Kind =
  | number(Number)
  | unit(Unit)
  | label(Axis)      // W or width, on either side of its number
  | adjective(Axis)  // wide, which only follows it
  | times
  | hyphen
  | conjunction
  | comma
  | semicolon
  | colon
  | slash
  | legend_joint  // the x or the slash of `(W x H)`, which is never between two sides
  | heading       // Size or Dimensions
  | open
  | close

// `line_start` is the offset of its line's first token, or 0 if no line break comes before it.
pub data Token { kind: Kind, start: Size, text: Str, line_start: Size, follows_space: Bool }

pub fn is_number(token: Token) -> Bool { token.kind is :number(_) }

pub fn is_bracket(token: Token) -> Bool { token.kind is :open | :close }

// Says whether there's no space between the two.
pub fn Token.touches(self, previous: Token) -> Bool {
  @start == previous.start + previous.text.size
}

// Says whether there's a line break between the two.
pub fn Token.is_below(self, earlier: Token) -> Bool { @line_start != earlier.line_start }

// Returns punctuation that isn't written, and that's read as if it came just before this token.
pub fn Token.implied(self, kind: Kind) -> Token { Token { ..self, kind, text: "" } }

// Returns the spaces, periods and brackets between the two.
pub fn Token.gap_after(self, previous: Token, text: Str) -> Str {
  text.slice(previous.start + previous.text.size, @start)
    else panic("tokens are whole characters of the text, in order")
}

const fraction_slash = "\u{2044}"
const digits = ascii_set("0123456789")

// People leave out the spaces around an x, as in 30cmx40cm, and no known word has one.
const letters = ascii_set_where(byte => byte.is_letter() and byte is not ('x' | 'X'))

// Returns all of the tokens, as they're written. tidying.stet gets them ready to be read.
pub fn tokenize(text: Str) -> List<Token> {
  claim if succeeds {
    every token in result { mark_of(token) is none }
  }

  var tokens = List<Token>(), scanner = scan.new(text), line_start: Size = 0
  loop {
    invariant every token in tokens { mark_of(token) is none }
    decreases scanner.remaining()

    space = scanner.eat_chars_while(character => character.is_space())
    if scanner.is_at_end() or is_final_period(scanner.rest) { break }
    start = scanner.offset()
    if space.chars.any(is_line_break) { line_start = start }
    follows_space = not space.is_empty()
    if eat_number(edit scanner) is some(written) {
      number = numbers.read_number(written)
        else fail Error { problem: :malformed_number, offset: start }
      tokens.push(Token {
        kind: :number(number),
        start,
        text: scanner.text_since(start),
        line_start,
        follows_space,
      })
    } else if scanner.peek_byte() is some(byte) and letters.has(byte) {
      follows_number = tokens.last_where(token => token.kind != :hyphen)?.kind is some(:number(_))
      tokens.append(read_words(edit scanner, follows_number, line_start, follows_space))
    } else {
      kind = read_symbol(edit scanner)
        else fail Error { problem: :unknown_character, offset: start }
      token = Token { kind, start, text: scanner.text_since(start), line_start, follows_space }

      if opens_quotation(token, tokens, scanner.peek()) {
        fail Error { problem: :unknown_character, offset: start }
      }

      tokens.push(token)
    }
  }

  bind_legends(edit tokens)
  tokens
}

fn is_final_period(rest: Str) -> Bool { rest.strip_prefix(".") is some(after) and after.is_blank() }

fn is_line_break(character: Char) -> Bool {
  character is '\n'..='\r' | '\u{85}' | '\u{2028}' | '\u{2029}'
}

// Returns the number that starts here, if one does, spelled in ASCII.
fn eat_number(edit scanner: scan.Scanner) -> Text? {
  claim scanner.remaining() <= old scanner.remaining()
  claim (result is none) == (scanner.remaining() == old scanner.remaining())

  start = scanner.offset()
  first = try scanner.peek()
  if first is '¼'..='¾' | '⅐'..='⅞' {
    _ = scanner.next()
  } else if is_superscript(first) {
    // With no slash after them, raised digits are an exponent, as in cm².
    var ahead = scanner
    _ = ahead.eat_chars_while(is_superscript)
    if not eat_slash(edit ahead) { return none }
    _ = ahead.eat_chars_while(character => character is '₀'..='₉' | '0'..='9')
    scanner = ahead
  } else {
    scanner.skip_while(digits)
    while eat_mark_before_digit(edit scanner, start) { scanner.skip_while(digits) }
    if scanner.offset() == start { return none }
  }

  unicode.nfkc(scanner.text_since(start)).replace(fraction_slash, "/")
}

fn is_superscript(character: Char) -> Bool { character is '⁰' | '¹' | '²' | '³' | '⁴'..='⁹' }

fn eat_slash(edit scanner: scan.Scanner) -> Bool { scanner.eat("/") or scanner.eat(fraction_slash) }

// Only a point can begin a number, as in .5.
fn eat_mark_before_digit(edit scanner: scan.Scanner, start: Size) -> Bool {
  var ahead = scanner
  is_inside = scanner.offset() > start
  has_mark = ahead.eat(".") or (is_inside and (ahead.eat(",") or eat_slash(edit ahead)))
  if not (has_mark and ahead.peek() is some('0'..='9')) { return false }
  scanner = ahead
  true
}

fn read_words(
  edit scanner: scan.Scanner,
  follows_number: Bool,
  line_start: Size,
  is_spaced: Bool,
) -> List<Token> {
  claim if succeeds {
    every token in result { token.kind is not :number(_) }
  }

  var tokens = List<Token>(), within = copy scanner
  found = words.split_word(scanner.eat_while(letters))
    else fail Error { problem: :unknown_word, offset: within.offset() }
  for (kind, text) in take found {
    follows_space = is_spaced and tokens.is_empty()
    tokens.push(Token { kind, start: within.offset(), text, line_start, follows_space })
    _ = within.eat(text)
  }

  end = scanner.offset()

  // The period of an abbreviation isn't a decimal point, even in 5ft.3in. But nothing says whether
  // D.75 or cm.75 is 75 or 0.75, so that's refused.
  last = tokens.last()?.kind
  if last is some(:unit(_) | :label(_) | :adjective(_) | :heading) and scanner.eat(".") {
    ends_amount = follows_number and tokens.size == 1 and last is some(:unit(_))
    if not ends_amount and scanner.peek() is some('0'..='9') {
      fail Error { problem: :malformed_number, offset: end }
    }
  }

  tokens
}

// The first mark of `"30 x 40"` isn't an inch, and then nothing says whether the last one is.
fn opens_quotation(symbol: Token, before: [Token], next: Char?) -> Bool {
  if symbol.kind is not :unit(_) { return false }
  previous = before.last() else return true
  can_take_unit = previous.kind is :unit(_) | :label(_) | :adjective(_) | :close
  if is_number(previous) or (can_take_unit and symbol.touches(previous)) { return false }

  next is some(character)
    and not character.is_space()
    and words.symbol(character) is none | some(:open | :label(_))
}

fn read_symbol(edit scanner: scan.Scanner) -> Kind? {
  kind = try words.symbol(try scanner.next())

  // Two feet marks make an inch mark.
  if kind == :unit(:foot) and scanner.peek() is some(second) and words.symbol(second) == kind {
    _ = scanner.next()
    return :unit(:inch)
  }

  kind
}
