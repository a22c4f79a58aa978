// Decides whether numbers such as 1,200 and 1.125 have a decimal mark or a thousands separator.

import ../readings { DecimalMark }
import ./tokens { Token }

// Returns the tokens as they'd be under each decimal mark that the text may be using. The text's
// other numbers are believed before the caller's default.
pub fn settle_marks(take tokens: List<Token>, default: DecimalMark?) -> List<List<Token>> {
  if not tokens.any(token => token.kind is :number(number) and number.marking is :unclear(_)) {
    return [tokens]
  }

  shown = DecimalMark.all.filter(mark => shows(tokens, mark))
  if shown is [mark] { return [with_mark(tokens, mark, is_assumed: false)] }
  if default is some(mark) { return [with_mark(tokens, mark, is_assumed: true)] }
  DecimalMark.all.map(mark => with_mark(tokens, mark, is_assumed: false))
}

fn shows(tokens: [Token], mark: DecimalMark) -> Bool {
  tokens.any(token => token.kind is :number(number) and number.marking == :clear(mark))
}

fn with_mark(tokens: [Token], mark: DecimalMark, is_assumed: Bool) -> List<Token> {
  tokens.map(token => {
    :number(number) = token.kind else return token
    Token { ..token, kind: :number(number.with_mark(mark, is_assumed)) }
  })
}

// Returns the default mark, if any of these tokens relies on it.
pub fn assumed_mark(tokens: [Token]) -> DecimalMark? {
  for token in tokens {
    if token.kind is :number(number) and number.marking is :assumed(mark) { return mark }
  }

  none
}
