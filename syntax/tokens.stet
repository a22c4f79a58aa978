// Splits a text into numbers, words and symbols.

import scan
import ../errors { Error }
import ../exact/fraction { Fraction }
import ../exact/length { Unit }
import ./numbers
import ./words

pub type Kind = number(Fraction) | unit(Unit) | times

pub data Token { kind: Kind, start: Size, end: Size }

const digits = ascii_set("0123456789")
const letters = ascii_set_where(byte => byte.is_letter())

pub fn tokenize(text: Str, max_digits: Size) -> List<Token> {
  var tokens = List<Token>(), scanner = scan.new(text)
  while scanner.peek() is some(character) {
    start = scanner.offset()
    if character.is_digit() or is_mark_in_number(text, start) {
      kind = read_number(edit scanner, text, max_digits)
      tokens.push(Token { kind, start, end: scanner.offset() })
    } else if character is 'a'..='z' | 'A'..='Z' {
      tokens.append(read_words(edit scanner))
    } else {
      _ = scanner.next()
      is_final_period = character == '.' and text[scanner.offset()..].is_blank()
      if character.is_space() or is_final_period { continue }
      kind = read_symbol(edit scanner, character)
        else fail Error { problem: :unknown_character, offset: start }
      tokens.push(Token { kind, start, end: scanner.offset() })
    }
  }

  tokens
}

fn is_mark_in_number(text: Str, at: Size) -> Bool {
  text.get(at) == '.' and text.get(at + 1) is some(next) and next.is_digit()
}

fn read_number(edit scanner: scan.Scanner, text: Str, max_digits: Size) -> Kind {
  start = scanner.offset()
  scanner.skip_while(digits)
  while is_mark_in_number(text, scanner.offset()) {
    _ = scanner.next()
    scanner.skip_while(digits)
  }

  :number(numbers.read_decimal(scanner.text_since(start), start, max_digits))
}

fn read_words(edit scanner: scan.Scanner) -> List<Token> {
  var tokens = List<Token>(), start = scanner.offset()
  found = words.split_letters(scanner.eat_while(letters))
    else fail Error { problem: :unknown_word, offset: start }
  for (kind, size) in take found {
    tokens.push(Token { kind, start, end: start + size })
    start += size
  }

  // The period of an abbreviation isn't a decimal point, even in 5ft.3in.
  if tokens.last()?.kind is some(:unit(_)) { _ = scanner.eat(".") }
  tokens
}

fn read_symbol(edit scanner: scan.Scanner, first: Char) -> Kind? {
  kind = try words.symbol(first)

  // Two feet marks make an inch mark.
  if kind == :unit(:foot) and scanner.peek() is some(second) and words.symbol(second) == kind {
    _ = scanner.next()
    return :unit(:inch)
  }

  kind
}
