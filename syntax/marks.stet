// Decides whether numbers such as 1,200 and 1.125 have a decimal mark or a thousands separator.

import ../readings { DecimalMark }
import ./accounts { axis_of, mark_of, unit_of }
import ./tokens { Token }

// Returns the tokens as they'd be under each decimal mark that the text may be using. The text's
// other numbers are believed before the caller's default.
pub fn settle_marks(take tokens: List<Token>, default: DecimalMark?) -> List<List<Token>> {
  claim result.size > 0 and every version in result { changes_only_marks(version, tokens, default) }

  // Each mark that the text may be using has its version, and no other mark does.
  claim every mark: DecimalMark {
    if may_use(tokens, default, mark) {
      any version in result { is_version(version, tokens, default, mark) }
    }
  }

  claim every version in result {
    any mark in DecimalMark.all {
      may_use(tokens, default, mark) and is_version(version, tokens, default, mark)
    }
  }

  if not tokens.any(needs_mark) { return [tokens] }

  shown = DecimalMark.all.filter(mark => shows(tokens, mark))
  if shown is [mark] { return [with_mark(tokens, mark, is_assumed: false)] }
  if default is some(mark) { return [with_mark(tokens, mark, is_assumed: true)] }
  DecimalMark.all.map(mark => with_mark(tokens, mark, is_assumed: false))
}

// Returns one statement's tokens under each decimal mark that its whole text may be using. If the
// text doesn't settle that, both are tried, starting with the default, and each counts as assumed.
pub fn try_marks(statement: [Token], whole: [Token], default: DecimalMark?) -> List<List<Token>> {
  claim result.size > 0

  if not statement.any(needs_mark) { return [copy statement] }
  shown = DecimalMark.all.filter(mark => shows(whole, mark))
  if shown is [mark] { return [with_mark(statement, mark, is_assumed: false)] }
  tried: List<DecimalMark> = if default == :comma { [:comma, :point] } else { [:point, :comma] }
  tried.map(mark => with_mark(statement, mark, is_assumed: true))
}

fn needs_mark(token: Token) -> Bool {
  token.kind is :number(number) and number.marking is :unclear(_)
}

spec fn is_shown(tokens: [Token], mark: DecimalMark) -> Bool {
  any token in tokens {
    token.kind is :number(number) and number.marking == :clear(mark)
  }
}

// A text that shows both marks, or neither, leaves the choice to the default.
spec fn is_open(tokens: [Token]) -> Bool { is_shown(tokens, :point) == is_shown(tokens, :comma) }

// Says that some number is unclear, and that the others don't settle it.
pub spec fn is_in_doubt(tokens: [Token]) -> Bool {
  is_open(tokens) and any token in tokens {
    token.kind is :number(number) and number.marking is :unclear(_)
  }
}

pub spec fn changes_only_marks(version: [Token], tokens: [Token], default: DecimalMark?) -> Bool {
  version.size == tokens.size and every index, token in tokens {
    is_unclear = token.kind is :number(number) and number.marking is :unclear(_)
    axis_of(version[index]) == axis_of(token)
      and unit_of(version[index]) == unit_of(token)
      and mark_of(version[index])
        == if is_unclear and is_open(tokens) { default } else { mark_of(token) }
  }
}

spec fn may_use(tokens: [Token], default: DecimalMark?, mark: DecimalMark) -> Bool {
  if is_open(tokens) { default is none or default == mark } else { is_shown(tokens, mark) }
}

// Says that only the unclear numbers differ, and that they're assumed if the default settled them.
spec fn is_version(
  version: [Token],
  tokens: [Token],
  default: DecimalMark?,
  mark: DecimalMark,
) -> Bool {
  is_assumed = is_open(tokens) and default is not none
  version.size == tokens.size and every index, token in tokens {
    if token.kind is :number(number) and number.marking is :unclear(written) {
      scale = if written == mark { 1 } else { 1000 }
      version[index].kind is :number(settled)
        and settled.value.is_ratio(number.value.top() * scale, number.value.bottom())
        and settled.marking == if is_assumed { :assumed(mark) } else { :clear(mark) }
    } else {
      version[index].kind == token.kind
    }
  }
}

fn shows(tokens: [Token], mark: DecimalMark) -> Bool {
  tokens.any(token => token.kind is :number(number) and number.marking == :clear(mark))
}

fn with_mark(tokens: [Token], mark: DecimalMark, is_assumed: Bool) -> List<Token> {
  tokens.map(token => {
    :number(number) = token.kind else return token
    Token { ..token, kind: :number(number.with_mark(mark, is_assumed)) }
  })
}

// Returns the default mark, if any of these tokens relies on it.
pub fn assumed_mark(tokens: [Token]) -> DecimalMark? {
  claim if result is none {
    every token in tokens { mark_of(token) is none }
  } else {
    any token in tokens { mark_of(token) == result }
  }

  for token in tokens {
    if token.kind is :number(number) and number.marking is :assumed(mark) { return mark }
  }

  none
}
