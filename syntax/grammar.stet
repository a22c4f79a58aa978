// Groups tokens into sides. This records only what's written, and knows nothing of the defaults.

import ../errors { Error }
import ../exact/length { Unit }
import ../readings { Axis }
import ./accounts { accounts_for, adds_nothing, is_made_of, is_punctuation, keeps }
import ./captions { Caption }
import ./commas { with_implied_commas }
import ./label_units { UnitPlace }
import ./marks
import ./measures
import ./phrases { Measure, Phrase, Style, WrittenSide }
import ./reader { Reader }
import ./tokens { Token, is_number }

// Returns each different phrase that a version of the tokens makes in some style. If there's none,
// it fails. `end` is the size of the text.
pub fn read_phrases(versions: [List<Token>], end: Size) -> List<Phrase> {
  proved require versions.size > 0

  // A version is only dropped if it makes no phrase at all.
  claim every version in versions {
    tokens = with_implied_commas(version)
    (caption, body) = captions.split_caption(tokens, end)
    if read_in_each_style(caption, body) returns phrases {
      succeeds and every phrase in phrases { result.has(phrase) }
    }
  }

  claim if succeeds {
    result.size > 0 and every phrase in result {
      any tokens in versions { accounts_for(phrase, tokens) }
    }
  }

  var found = List<Phrase>(), errors = List<Error>()
  for index, version in versions {
    invariant index == 0 or found.size > 0 or errors.size > 0
    invariant every phrase in found {
      any source in versions { accounts_for(phrase, source) }
    }

    invariant every done in versions[..index] {
      done_tokens = with_implied_commas(done)
      (done_caption, done_body) = captions.split_caption(done_tokens, end)
      if read_in_each_style(done_caption, done_body) returns made {
        every phrase in made { found.has(phrase) }
      }
    }

    tokens = with_implied_commas(version)
    (caption, body) = captions.split_caption(tokens, end)
    phrases = read_in_each_style(caption, body) catch error {
      errors.push(error)
      continue
    }

    prove every phrase in phrases { accounts_for(phrase, tokens) } by {
      // Each token went to the caption or to the body, and the phrase accounts for both.
      accounts.caption_and_body_are_all(phrase, caption, body.tokens, tokens)
    }

    add_new(edit found, phrases)
  }

  if found.is_empty() { fail main_error(errors) }
  cross_sections_first(found)
}

fn add_new(edit found: List<Phrase>, take phrases: List<Phrase>) {
  claim every phrase in old found { found.has(phrase) }
  claim every phrase in old phrases { found.has(phrase) }
  claim every phrase in found { (old found).has(phrase) or (old phrases).has(phrase) }

  for phrase in take phrases { found.push_unique(phrase) }
}

// Picks one of the errors of each way to read a text. It's that of the usual way, unless another
// got as far as something that's wrong in all of them.
fn main_error(errors: [Error]) -> Error {
  proved require errors.size > 0

  errors.first_where(error => error.problem is :doubtful_fraction | :may_be_area) else errors[0]
}

// The 4 in of `8 ft, 4 in dia` is more likely a side than the end of one, so the phrases that start
// a side there come first. Otherwise their order is kept.
fn cross_sections_first(take phrases: List<Phrase>) -> List<Phrase> {
  claim result.size == (old phrases).size
  claim every phrase in old phrases { result.has(phrase) }
  claim every phrase in result { (old phrases).has(phrase) }

  var starts = Set<Size>()
  for phrase in phrases {
    for side in phrase.sides {
      if is_cross_section(side) { starts.add(side.offset) }
    }
  }

  // Every phrase has each label. So with just one start, they all start a side there, and sorting
  // would only waste time.
  if starts.size > 1 {
    phrases.sort_by_int(phrase => -phrase.sides.count(side => starts.has(side.offset)))
  }

  phrases
}

fn is_cross_section(side: WrittenSide) -> Bool { side.label is some(:thickness | :diameter) }

// A style that doesn't fit the whole text isn't the writer's, and makes no phrase.
fn read_in_each_style(caption: Caption, body: Reader) -> List<Phrase> {
  proved require body.at == 0
  claim if succeeds {
    result.size > 0 and every phrase in result { is_made_of(phrase, caption, body.tokens) }
  }

  claim every style: Style {
    if could_matter(style, body.tokens) and read_in_style(caption, body, style) returns phrase {
      succeeds and is_offered(phrase, style, result)
    }
  }

  var found = List<Phrase>(), errors = List<Error>()
  possible = styles(body.tokens)
  for index, style in possible {
    invariant index == 0 or found.size > 0 or errors.size > 0
    invariant every done in possible[..index] {
      if read_in_style(caption, body, done) returns phrase { is_offered(phrase, done, found) }
    }

    phrase = read_in_style(caption, body, style) catch error {
      errors.push(error)
      continue
    }

    if style.commas_split and found.any(whole => parts_feet_from_inches(phrase, whole)) { continue }
    found.push_unique(phrase)
  }

  if found.is_empty() { fail main_error(errors) }

  found
}

fn read_in_style(caption: Caption, body: Reader, style: Style) -> Phrase {
  claim if succeeds and body.at == 0 { is_made_of(result, caption, body.tokens) }

  caption.apply(read_sides(caption, body, style))
}

// The only phrase that may be left out is one that cuts each `5 ft, 3 in` of another in two, and
// that has no inches of thickness or diameter.
spec fn is_offered(phrase: Phrase, style: Style, offered: [Phrase]) -> Bool {
  offered.has(phrase)
    or (style.commas_split
      and phrase.sides.all(side => {
        side.measure is :stated(stated)
          and stated.largest == stated.smallest
          and stated.largest is :foot | :inch
          and not (stated.largest == :inch and side.label is some(:thickness | :diameter))
      })
      and any whole in offered {
        phrase.sides.size == 2 * whole.sides.size and every side in whole.sides {
          side.measure is :stated(stated) and stated.largest == :foot and stated.smallest == :inch
        }
      })
}

// A habit about labels, commas or units isn't tried on a text that has none, which saves time.
spec fn could_matter(style: Style, tokens: [Token]) -> Bool {
  (not style.label_leads or any token in tokens { token.kind is :label(_) })
    and (not style.commas_split or any token in tokens { token.kind is :comma | :conjunction })
    and (not style.comma_joins_tail or any token in tokens { token.kind is :comma })
    and (not style.later_units_trail or label_units.may_be_in_doubt(tokens))
}

// Returns the styles that the tokens may be written in, with the usual one first.
pub fn styles(tokens: [Token]) -> List<Style> {
  claim result.size > 0
  claim every style: Style { result.has(style) == could_matter(style, tokens) }

  var all: List<Style> = [Style {}]
  all.append(all.map(style => Style { ..style, tail_keeps_unit: true }))
  if tokens.any(token => token.kind is :label(_)) {
    all.append(all.map(style => Style { ..style, label_leads: true }))
  }

  if tokens.any(token => token.kind is :comma) {
    all.append(all.map(style => Style { ..style, comma_joins_tail: true }))
  }

  if tokens.any(token => token.kind is :comma | :conjunction) {
    all.append(all.map(style => Style { ..style, commas_split: true }))
  }

  if label_units.may_be_in_doubt(tokens) {
    all.append(all.map(style => Style { ..style, later_units_trail: true }))
  }

  all
}

// `5 feet, 3 inches` is a common way to write one length. If every side is written so, there's no
// doubt about it, as there is in `10 x 12 ft, 4 in`, `10 ft and 8` and `8 ft, 4 in dia`.
fn parts_feet_from_inches(split: Phrase, whole: Phrase) -> Bool {
  split.sides.size == 2 * whole.sides.size
    and split.sides.all(side => {
      side.measure is :stated(stated)
        and (stated.largest, stated.smallest) is (:foot, :foot) | (:inch, :inch)
        and not (stated.largest == :inch and is_cross_section(side))
    })
    and whole.sides.all(side => {
      side.measure is :stated(stated) and stated.largest == :foot and stated.smallest == :inch
    })
}

fn read_sides(caption: Caption, start: Reader, style: Style) -> List<WrittenSide> {
  spec tokens = start.tokens

  // No label or unit is left over, between the sides or after them.
  claim if succeeds {
    every at in start.at..tokens.size {
      any side in result { keeps(side, tokens, at) }
    }
  }

  claim if succeeds {
    result.size > 0 and every side in result { adds_nothing(side, tokens, 0, tokens.size) }
  }

  var reader = copy start, sides = List<WrittenSide>()
  loop {
    invariant identical(reader.tokens, tokens)
    invariant every at in start.at..reader.at {
      any side in sides { keeps(side, tokens, at) }
    }

    decreases reader.tokens.size - reader.at

    usual_place = label_units.usual_place(caption, style, is_first_side: sides.is_empty())
    (side, ends_in_label) = read_side(edit reader, style, usual_place)
    sides.push(side)
    if reader.peek() is none { return sides }
    read_separator(edit reader, ends_in_label)
  }
}

// Returns the offset of each side's first number. What's wrong with the text is left for later.
pub fn side_offsets(tokens: [Token], style: Style) -> List<Size> {
  var reader = Reader.lookahead(tokens), offsets = List<Size>()
  for at, token in tokens {
    if at < reader.at or not is_number(token) { continue }
    offsets.push(token.start)
    reader.at = at
    _ = measures.read_measure(edit reader, style) catch _ {}
  }

  offsets
}

pub fn read_separator(edit reader: Reader, is_after_label: Bool) {
  claim every at in old reader.at..reader.at { is_punctuation(reader.tokens[at]) }

  // A legend is the caption of a whole statement, and can't stand among its sides.
  if reader.peek() == :legend_joint and reader.tokens.get(reader.at - 1) is some(label) {
    fail Error { problem: :legend_mismatch, offset: label.start }
  }

  if reader.eat(:times) or reader.eat(:conjunction) { return }
  if reader.eat(:comma) or reader.eat(:semicolon) {
    _ = reader.eat(:conjunction)
    return
  }

  // A label sets two sides apart by itself. Without one, `1 200` or `30 - 40` may be a single side.
  gap = if reader.peek() == :slash or is_dash(reader) { 1 } else { 0 }
  if not (is_after_label or reader.peek(gap) is some(:label(_))) {
    fail reader.error(:expected_separator)
  }

  reader.skip(gap)
}

// The hyphen in `W - 30` or `W-30` is a dash, but the one in `W -30` is a minus sign.
fn is_dash(reader: Reader) -> Bool {
  reader.peek() == :hyphen and (reader.touches_previous(0) or not reader.touches_previous(1))
}

// Returns the side, and whether its label came after its number. `usual_place` is where its unit is
// taken to be, unless it has one before its number.
pub fn read_side(
  edit reader: Reader,
  style: Style,
  usual_place: UnitPlace = :after_number,
) -> (WrittenSide, Bool) {
  claim identical(reader.tokens, old reader.tokens)
  claim if succeeds { old reader.at < reader.at <= reader.tokens.size }

  // The side has what's written on it, and nothing else.
  claim if succeeds {
    every at in old reader.at..reader.at { keeps(result.0, reader.tokens, at) }
  }

  claim if succeeds {
    adds_nothing(result.0, reader.tokens, old reader.at, reader.at)
  }

  lead = read_lead(edit reader)
  var side = read_length(edit reader, style)
  trailing = if lead.label is none { read_trailing_label(edit reader, style) } else { none }
  side.label = lead.label else trailing

  place = if lead.unit is none { usual_place } else { :before_number }
  if trailing is not none
      and label_units.read_own_unit(edit reader, side.measure, place) is some(unit) {
    side.measure = measures.with_unit(side.measure, unit, side.offset)
  }

  side.measure = lead.give_unit(side.measure, side.offset)
  (side, trailing is not none)
}

// What comes before a side's number. It's a prompt if it has a label, and ends in a colon or a
// dash.
data Lead { label: Axis?, unit: Unit?, unit_offset: Size, is_prompt: Bool }

fn read_lead(edit reader: Reader) -> Lead {
  label = read_label(edit reader)
  if label is none and reader.peek() == :hyphen { fail reader.error(:expected_number) }
  unit_offset = reader.offset()
  unit = measures.read_unit(edit reader)
  is_prompt = label is not none and (reader.peek() == :colon or is_dash(reader))
  if is_prompt { reader.skip() }
  Lead { label, unit, unit_offset, is_prompt }
}

// `Width (cm): 2 m` answers a form in another unit, but `cm 2 m` contradicts itself.
fn Lead.give_unit(self, take measure: Measure, offset: Size) -> Measure {
  unit = @unit else return measure
  given = measures.with_unit(measure, unit, offset)
  if not (@is_prompt or given.is_in(unit)) {
    fail Error { problem: :unused_unit, offset: @unit_offset }
  }

  given
}

// Reads a side from its first number to the end of its length. It has no label yet.
fn read_length(edit reader: Reader, style: Style) -> WrittenSide {
  (first, offset) = (reader.at, reader.offset())
  (measure, precision) = measures.read_measure(edit reader, style)
  written = reader.tokens[first..reader.at]
  WrittenSide {
    measure,
    precision,
    label: none,
    assumed_mark: marks.assumed_mark(written),
    offset,
    long_fractions: measures.long_fractions(written),
  }
}

fn read_label(edit reader: Reader) -> Axis? {
  :label(axis) = try reader.peek() else return none
  reader.skip()
  axis
}

pub fn read_trailing_label(edit reader: Reader, style: Style) -> Axis? {
  gap = if reader.peek() == :hyphen { 1 } else { 0 }
  if reader.peek(gap) is some(:adjective(axis)) {
    reader.skip(gap + 1)
    return axis
  }

  if label_leads_next_side(reader, style) { none } else { read_label(edit reader) }
}

// A label between two numbers goes with the one that it touches, or else as the style says.
fn label_leads_next_side(reader: Reader, style: Style) -> Bool {
  var ahead = copy reader
  if read_label(edit ahead) is none { return false }
  _ = measures.read_unit(edit ahead)
  if ahead.peek() == :colon { return true }
  has_dash = ahead.eat(:hyphen)
  if not ahead.is_at_number() { return false }

  // A dash may be between two sides, as in `30 W-40 H`, so it doesn't tie the label to the next.
  touches_next = not has_dash and ahead.touches_previous(0)
  if touches_next != reader.touches_previous(0) { touches_next } else { style.label_leads }
}
