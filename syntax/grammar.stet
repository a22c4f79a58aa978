// Groups tokens into sides. This records only what's written, and knows nothing of the defaults.

import ../errors { Error, Problem }
import ../exact/fraction { Fraction }
import ../exact/length { Length, Unit }
import ./numbers { Form, Number }
import ./phrases { Phrase, Stated, WrittenSide }
import ./tokens { Kind, Token }

// `end` is the size of the text, which is where a missing token is reported.
type Reader { tokens: [Token], at: Size = 0, end: Size }

pub fn read_phrase(tokens: [Token], end: Size) -> Phrase {
  var reader = Reader { tokens, end }
  var sides: List<WrittenSide> = [reader.side()]
  while reader.peek() is not none {
    if not reader.eat(:times) { fail reader.error(:expected_separator) }
    sides.push(reader.side())
  }

  Phrase { sides }
}

fn Reader.side(edit self) -> WrittenSide {
  offset = @offset()
  amount = @amount().value
  unit = @unit() else return WrittenSide { measure: :bare(amount), offset }
  WrittenSide { measure: :stated(Stated { length: Length(amount, unit), unit }), offset }
}

// Reads a number, or a mixed number such as 3 1/2, 3-1/2 or 3 and 1/2.
fn Reader.amount(edit self) -> Number {
  :number(first) = @peek() else fail @error(:expected_number)
  @at += 1
  gap = if @peek() is some(:hyphen | :conjunction) { 1 } else { 0 }
  if first.form != :whole { return first }
  fraction = @number_ahead(gap, :fraction) else return first
  @at += gap

  // 5 11/2 is more likely 5 1 1/2 with a space missing than a way to write 10 1/2.
  if fraction.compare(Fraction(1)) > 0 { fail @error(:improper_fraction) }
  @at += 1
  Number { value: first.value.add(fraction), form: :mixed }
}

fn Reader.number_ahead(self, ahead: Size, form: Form) -> Fraction? {
  if @peek(ahead) is some(:number(number)) and number.form == form { number.value } else { none }
}

fn Reader.unit(edit self) -> Unit? {
  :unit(unit) = try @peek() else return none
  @at += 1
  unit
}

fn Reader.peek(self, ahead: Size = 0) -> Kind? { @tokens.get(@at + ahead)?.kind }

fn Reader.eat(edit self, kind: Kind) -> Bool {
  if @peek() != kind { return false }
  @at += 1
  true
}

fn Reader.offset(self) -> Size { @tokens.get(@at)?.start else @end }

fn Reader.error(self, problem: Problem) -> Error { Error { problem, offset: @offset() } }
