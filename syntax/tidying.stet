// Gets one statement's tokens ready for the grammar. Each pass works on what the last one left:
// 1. Its brackets are dropped (brackets.stet).
// 2. Two plain numbers with only a line break between them are refused (lines.stet).
// 3. A comma is put in for each line break that counts as one (lines.stet).
// 4. Each "in" that's a preposition is dropped.
// 5. `mL` is refused if it may be milliliters.
//
// `tidy` stops there. The last two depend on the caller's decimal mark, so they're made later:
// 6. Each unclear number is given a decimal mark (marks.stet).
// 7. A comma is put in for each space or dash that counts as one, which depends on the numbers'
//    values (commas.stet).

import ../errors { Error }
import ./accounts { mark_of }
import ./brackets { without_brackets }
import ./label_units
import ./lines
import ./tokens { Token }
import ./words

pub fn tidy(tokens: [Token], text: Str) -> List<Token> {
  claim if succeeds and tokens.all(token => mark_of(token) is none) {
    every token in result { mark_of(token) is none }
  }

  bare = without_brackets(tokens)
  lines.refuse_stacked_numbers(bare)
  kept = tidy_gaps(bare, text)
  refuse_milliliters(kept)
  kept
}

// Makes just passes 3 and 4, which refuse nothing. That suits a text that hasn't been cut into its
// statements yet, and still has the brackets of its second lengths.
pub fn tidy_gaps(tokens: [Token], text: Str) -> List<Token> {
  without_prepositions(lines.with_commas(tokens), text)
}

// Drops the "in" of `30 cm in width`, `12" (30 cm) in width` and `30 x 40 in cm`, where it can't be
// the inch.
fn without_prepositions(tokens: [Token], text: Str) -> List<Token> {
  claim every token in result { tokens.has(token) }

  // Only the word "in" is dropped, and only if a unit or a closing bracket next to it is kept.
  claim every at, token in tokens { result.has(token) or is_beside_unit(tokens, at, result) }

  var kept = List<Token>(), is_dropped = false
  for index, token in tokens {
    invariant every at, done in tokens[..index] {
      kept.has(done)
        or is_beside_unit(tokens, at, kept)
        or (is_dropped
          and at == index - 1
          and done.text.equals_no_case_ascii("in")
          and tokens.get(index)?.kind is some(:unit(_)))
    }

    invariant is_dropped or index == 0 or kept.has(tokens[index - 1])

    // A word is only dropped for its neighbor's sake, so `12 in in width` keeps one of the two.
    is_dropped = not is_dropped and is_preposition(tokens, index, text)
    if not is_dropped { kept.push(token) }
  }

  kept
}

spec fn is_beside_unit(tokens: [Token], at: Int, kept: [Token]) -> Bool {
  tokens.get(at) is some(word)
    and word.text.equals_no_case_ascii("in")
    and any near in [at - 1, at + 1] {
      tokens.get(near) is some(other) and other.kind is :unit(_) | :close and kept.has(other)
    }
}

fn is_preposition(tokens: [Token], index: Size, text: Str) -> Bool {
  require index < tokens.size

  token = tokens[index]
  if not token.text.equals_no_case_ascii("in") { return false }
  next = tokens.get(index + 1) else return false
  previous = tokens.get(index - 1)
  beside = if next.kind is :label(_) { previous?.kind } else { some(next.kind) }
  follows_second_length = next.kind is :label(_) and beside == :close
  if not (beside is some(:unit(_)) or follows_second_length) { return false }

  if label_units.are_two_between_sides(tokens, index) {
    // Each side may have one of the two units, and a new line between them shows that it does.
    if next.is_below(token) { return false }
  } else if beside == :unit(:inch) {
    // Anywhere else, dropping one of two inches loses nothing.
    return true
  }

  // It has to be a word by itself. `40in cm`, `(in) cm`, `in. cm` and `40 in (cm)` have two units.
  if previous is some(word) and word.kind is :number(_) | :label(_) and token.touches(word) {
    return false
  }

  follows_number = previous?.kind is some(:number(_))
  gap = next.gap_after(token, text)
  not gap.is_empty() and gap.chars.all(character => {
    character.is_space() or (words.symbol(character) == :open and not follows_number)
  })
}

// `500 mL` is a volume, unless the writer joins other labels to units too, as in `2mL x 50cmW`.
pub fn refuse_milliliters(tokens: [Token]) {
  var joined = 0, milliliters: Size? = none
  for index, token in tokens {
    if token.kind is not (:label(_) | :adjective(_)) { continue }
    if tokens.get(index - 1) is some(unit) and unit.kind is :unit(_) and token.touches(unit) {
      joined += 1
      if unit.text == "m" and token.text == "L" { milliliters = unit.start }
    } else if tokens.get(index + 1) is some(unit)
        and unit.kind is :unit(_)
        and unit.touches(token) {
      joined += 1
    }
  }

  if joined == 1 and milliliters is some(offset) {
    fail Error { problem: :may_be_milliliters, offset }
  }
}
