// Groups tokens into sides. This records only what's written, and knows nothing of the defaults.

import ../errors { Error }
import ./measures
import ./phrases { Phrase, Style, WrittenSide }
import ./reader { Reader }
import ./tokens { Token }

// Returns each different phrase that the tokens make in some style. If they make none, it fails
// with what was wrong in the usual style. `end` is the size of the text.
pub fn read_phrases(tokens: [Token], end: Size) -> List<Phrase> {
  var found = List<Phrase>(), errors = List<Error>()
  for style in styles(tokens) {
    phrase = read_phrase(Reader { tokens, end }, style) catch error {
      errors.push(error)
      continue
    }

    found.push_unique(phrase)
  }

  if found.is_empty() { fail errors[0] }
  found
}

// Returns the styles that the tokens may be written in, with the usual one first.
fn styles(tokens: [Token]) -> List<Style> {
  var all: List<Style> = [Style {}]
  all.append(all.map(style => Style { ..style, tail_keeps_unit: true }))
  if may_be_comma_list(tokens) {
    all.append(all.map(style => Style { ..style, commas_split: true }))
  }

  all
}

// A text that has another way to set its sides apart isn't using commas for that. Nor is
// `5 feet, 3 inches`, which is a common way to write one length.
fn may_be_comma_list(tokens: [Token]) -> Bool {
  if tokens.any(token => token.kind is :times) { return false }
  commas = tokens.count(token => token.kind is :comma)
  commas > 1 or (commas == 1 and tokens.any(token => token.kind is :unit(unit) and unit.is_metric))
}

fn read_phrase(start: Reader, style: Style) -> Phrase {
  var reader = copy start
  var sides: List<WrittenSide> = [read_side(edit reader, style)]
  while reader.peek() is not none {
    read_separator(edit reader)
    sides.push(read_side(edit reader, style))
  }

  Phrase { sides }
}

fn read_separator(edit reader: Reader) {
  if reader.eat(:times) { return }
  if not (reader.eat(:comma) or reader.eat(:semicolon)) { fail reader.error(:expected_separator) }
  _ = reader.eat(:conjunction)
}

fn read_side(edit reader: Reader, style: Style) -> WrittenSide {
  offset = reader.offset()
  WrittenSide { measure: measures.read_measure(edit reader, style), offset }
}
