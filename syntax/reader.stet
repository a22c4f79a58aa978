// A position in a list of tokens. It's cheap to copy, which is how the grammar looks ahead.

import ../errors { Error, Problem }
import ./tokens { Kind, Token }

// `end` is where a token that's missing from the end is reported.
pub data Reader { tokens: [Token], at: Size = 0, end: Size }

// Returns a reader that's only for finding out what's there. None of its errors reaches the caller,
// so it has no end to report them at.
pub fn Reader.lookahead(tokens: [Token], at: Size = 0) -> Reader { Reader { tokens, at, end: 0 } }

pub fn Reader.peek(self, ahead: Size = 0) -> Kind? { @tokens.get(@at + ahead)?.kind }

pub fn Reader.is_at_number(self) -> Bool { @peek() is some(:number(_)) }

// Says whether a token has no space before it.
pub fn Reader.touches_previous(self, ahead: Size) -> Bool {
  previous = @tokens.get(@at + ahead - 1) else return false
  @tokens.get(@at + ahead) is some(token) and token.touches(previous)
}

// A period or a bracket keeps two tokens from touching, but isn't a space.
pub fn Reader.follows_space(self) -> Bool { @tokens.get(@at)?.follows_space == true }

pub fn Reader.skip(edit self, count: Size = 1) {
  if count > @tokens.size - @at { panic("a token is only skipped after it's been seen") }
  @at += count
}

pub fn Reader.eat(edit self, kind: Kind) -> Bool {
  if @peek() != kind { return false }
  @skip()
  true
}

pub fn Reader.offset(self) -> Size { @tokens.get(@at)?.start else @end }

pub fn Reader.error(self, problem: Problem) -> Error { Error { problem, offset: @offset() } }
