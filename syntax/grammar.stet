// Groups tokens into sides. This records only what's written, and knows nothing of the defaults.

import ../errors { Error, Problem }
import ../exact/fraction { Fraction }
import ../exact/length { Length, Unit }
import ./phrases { Phrase, Stated, WrittenSide }
import ./tokens { Kind, Token }

// `end` is the size of the text, which is where a missing token is reported.
type Reader { tokens: [Token], at: Size = 0, end: Size }

pub fn read_phrase(tokens: [Token], end: Size) -> Phrase {
  var reader = Reader { tokens, end }
  var sides: List<WrittenSide> = [reader.side()]
  while reader.peek() is not none {
    if not reader.eat(:times) { fail reader.error(:expected_separator) }
    sides.push(reader.side())
  }

  Phrase { sides }
}

fn Reader.side(edit self) -> WrittenSide {
  offset = @offset()
  amount = @amount() else fail @error(:expected_number)
  unit = @unit() else return WrittenSide { measure: :bare(amount), offset }
  WrittenSide { measure: :stated(Stated { length: Length(amount, unit), unit }), offset }
}

fn Reader.amount(edit self) -> Fraction? {
  :number(amount) = try @peek() else return none
  @at += 1
  amount
}

fn Reader.unit(edit self) -> Unit? {
  :unit(unit) = try @peek() else return none
  @at += 1
  unit
}

fn Reader.peek(self) -> Kind? { @tokens.get(@at)?.kind }

fn Reader.eat(edit self, kind: Kind) -> Bool {
  if @peek() != kind { return false }
  @at += 1
  true
}

fn Reader.offset(self) -> Size { @tokens.get(@at)?.start else @end }

fn Reader.error(self, problem: Problem) -> Error { Error { problem, offset: @offset() } }
