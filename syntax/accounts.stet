// What a phrase owes to the tokens that it was made from. These are only used in claims.

import ../exact/length { Unit }
import ../readings { Axis, DecimalMark }
import ./captions { Caption }
import ./phrases { Measure, Phrase, WrittenSide }
import ./tokens { Token }

pub spec fn axis_of(token: Token) -> Axis? {
  if token.kind is :label(axis) | :adjective(axis) { axis } else { none }
}

pub spec fn unit_of(token: Token) -> Unit? {
  if token.kind is :unit(unit) { unit } else { none }
}

// Returns the default decimal mark, if the token's value relies on it.
pub spec fn mark_of(token: Token) -> DecimalMark? {
  if token.kind is :number(number) and number.marking is :assumed(mark) { mark } else { none }
}

// Says that the token is no number, unit or label.
pub spec fn is_punctuation(token: Token) -> Bool {
  token.kind is not (:number(_) | :unit(_) | :label(_) | :adjective(_))
}

pub spec fn is_in_one_system(tokens: [Token]) -> Bool {
  (every token in tokens { unit_of(token)?.is_metric != true })
    or every token in tokens { unit_of(token)?.is_metric != false and token.kind != :hyphen }
}

// Says that there's no x or slash between two numbers, and that a label or an "and" there has a
// comma, a semicolon or a new line beside it.
pub spec fn is_list(tokens: [Token]) -> Bool {
  every to in 0..tokens.size {
    every from in 0..to {
      if are_neighbors(tokens, from, to) {
        gap = tokens[from + 1..to]
        has_break = tokens[from].line_start != tokens[to].line_start
          or any token in gap { token.kind is :comma | :semicolon }
        every token in gap {
          token.kind is not (:times | :slash)
            and (has_break or (axis_of(token) is none and token.kind is not :conjunction))
        }
      }
    }
  }
}

// Says that these are the indexes of two numbers with no other between them.
spec fn are_neighbors(tokens: [Token], from: Int, to: Int) -> Bool {
  0 <= from < to < tokens.size
    and tokens[from].kind is :number(_)
    and tokens[to].kind is :number(_)
    and every at in from + 1..to { tokens[at].kind is not :number(_) }
}

// Says that the measure is stated in this unit, or in two that it lies between.
pub spec fn spans(measure: Measure, unit: Unit) -> Bool {
  measure is :stated(stated)
    and stated.largest.is_metric == unit.is_metric
    and stated.smallest.is_metric == unit.is_metric
    and stated.smallest.micrometers <= unit.micrometers <= stated.largest.micrometers
}

// Says that the token stands between a label and a colon or a dash, as in `Width (cm): 2 m`.
spec fn is_prompt(tokens: [Token], at: Int) -> Bool {
  label_at = if tokens.get(at - 1)?.kind is some(:hyphen) { at - 2 } else { at - 1 }
  tokens.get(label_at)?.kind is some(:label(_))
    and tokens.get(at + 1)?.kind is some(:colon | :hyphen)
}

// Says that the side has the label, the unit or the assumed mark of the token at this index.
pub spec fn keeps(side: WrittenSide, tokens: [Token], at: Int) -> Bool {
  token = tokens.get(at) else return false
  (if axis_of(token) is some(axis) { side.label == axis } else { true })
    and (if mark_of(token) is not none { side.assumed_mark is not none } else { true })
    and if unit_of(token) is some(unit) {
      spans(side.measure, unit) or (side.measure is :stated(_) and is_prompt(tokens, at))
    } else {
      true
    }
}

// Says that the side has no label, unit or assumed mark that these tokens don't have.
pub spec fn adds_nothing(side: WrittenSide, tokens: [Token], from: Int, to: Int) -> Bool {
  0 <= from
    and to <= tokens.size
    and (side.label is none or any at in from..to { axis_of(tokens[at]) == side.label })
    and (side.measure is not :stated(_) or any at in from..to { unit_of(tokens[at]) is not none })
    and (side.assumed_mark is none
      or any at in from..to { mark_of(tokens[at]) == side.assumed_mark })
}

// Says that the phrase has the tokens' labels, and has a unit or an assumed mark if they do.
pub spec fn accounts_for(phrase: Phrase, tokens: [Token]) -> Bool {
  phrase.sides.size > 0
    and phrase.has_no_unit() == (every token in tokens { unit_of(token) is none })
    and (every token in tokens {
      (axis_of(token) is none or any side in phrase.sides { side.label == axis_of(token) })
        and (mark_of(token) is none or any side in phrase.sides { side.assumed_mark is not none })
    })
    and every side in phrase.sides {
      (side.label is none or any token in tokens { axis_of(token) == side.label })
        and (side.assumed_mark is none
          or any token in tokens { mark_of(token) == side.assumed_mark })
    }
}

// Says the same of a caption and the tokens that it leaves for the sides.
pub spec fn is_made_of(phrase: Phrase, caption: Caption, body: [Token]) -> Bool {
  phrase.sides.size > 0
    and (every at in 0..body.size {
      any side in phrase.sides { keeps(side, body, at) }
    })
    and phrase.has_no_unit()
      == (not caption.has_unit() and every token in body { unit_of(token) is none })
    and (every axis: Axis {
      if caption.names(axis) {
        any side in phrase.sides { side.label == axis }
      }
    })
    and (every token in body {
      (axis_of(token) is none or any side in phrase.sides { side.label == axis_of(token) })
        and (mark_of(token) is none or any side in phrase.sides { side.assumed_mark is not none })
    })
    and every side in phrase.sides {
      (if side.label is some(axis) {
        caption.names(axis) or any token in body { axis_of(token) == axis }
      } else {
        true
      })
        and (side.assumed_mark is none or any token in body { mark_of(token) == side.assumed_mark })
    }
}

pub proof fn caption_and_body_are_all(
  phrase: Phrase,
  caption: Caption,
  body: [Token],
  tokens: [Token],
) {
  require is_made_of(phrase, caption, body), caption.comes_from(tokens)
  require every token in tokens { caption.holds(token) or body.has(token) }
  require every token in body { tokens.has(token) }
  claim accounts_for(phrase, tokens)
}
