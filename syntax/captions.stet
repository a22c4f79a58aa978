// Reads what stands before or after all of the sides, such as `Size (cm):` or `(W x H x D)`.

import ../errors { Error }
import ../exact/length { Unit }
import ../readings { Axis }
import ./accounts { axis_of, is_punctuation, unit_of }
import ./phrases { Phrase, WrittenSide }
import ./reader { Reader }
import ./tokens { Token, is_number }

// A legend names the axes of all the sides, in order.
data Legend { axes: List<Axis>, offset: Size }

// It has a title if it has a word such as Size, or a colon.
pub type Caption {
  legend: Legend? = none,
  unit: Unit? = none,
  has_title: Bool = false,
  // Its unit comes just before the first side, as in `m 2`. label_units.stet says why that
  // matters.
  pub readonly ends_in_unit: Bool = false,
  start: Size = 0,
}

pub spec fn Caption.names(self, axis: Axis) -> Bool {
  @legend is some(legend) and legend.axes.has(axis)
}

pub spec fn Caption.has_unit(self) -> Bool { @unit is not none }

// Says that the caption has all that the token says.
pub spec fn Caption.holds(self, token: Token) -> Bool {
  match token.kind {
    :label(axis) => @names(axis)
    :unit(unit) => @unit == unit
    else => is_punctuation(token)
  }
}

// Says that the caption has no label or unit that the tokens don't.
pub spec fn Caption.comes_from(self, tokens: [Token]) -> Bool {
  (@unit is none or any token in tokens { unit_of(token) == @unit }) and every axis: Axis {
    if @names(axis) {
      any token in tokens { axis_of(token) == axis }
    }
  }
}

// Returns the caption, and a reader of the tokens that are left for the sides.
pub fn split_caption(tokens: [Token], end: Size) -> (Caption, Reader) {
  // Each token goes to the caption or to the sides.
  claim result.1.at == 0 and result.0.comes_from(tokens)
  claim every token in tokens { result.0.holds(token) or result.1.tokens.has(token) }
  claim every token in result.1.tokens { tokens.has(token) }

  var (caption, size) = read_opening(tokens, end)
  body = tokens[size..]

  last_number = body.find_last_where(is_number)
  if caption.legend is none and last_number is some(index) {
    if caption.read_ending(body[index + 1..]) is some(count) {
      kept = body.size - count
      return (caption, Reader { tokens: body[..kept], end: body[kept].start })
    }
  }

  (caption, Reader { tokens: body, end })
}

pub fn has_legend(tokens: [Token], end: Size) -> Bool {
  split_caption(tokens, end).0.legend is not none
}

// Returns the caption that the tokens start with, and how many of them it takes.
pub fn read_opening(tokens: [Token], end: Size) -> (Caption, Size) {
  var front = Reader { tokens, end }, caption = Caption { start: front.offset() }
  _ = front.eat(:heading)
  caption.read_parts(edit front)
  caption.has_title = tokens[..front.at].any(token => token.kind is :heading | :colon)
  caption.ends_in_unit = tokens.get(front.at - 1)?.kind is some(:unit(_))
  (caption, front.at)
}

// Returns how many tokens come before the legend that ends them, or all if there's none.
pub fn size_before_ending(tokens: [Token]) -> Size {
  claim result <= tokens.size

  var caption = Caption {}
  tokens.size - (caption.read_ending(tokens) else 0)
}

// Reads a legend and a unit, in either order.
fn Caption.read_parts(edit self, edit reader: Reader) {
  proved require @comes_from(reader.tokens) and reader.at <= reader.tokens.size
  claim identical(reader.tokens, old reader.tokens) and reader.at <= reader.tokens.size
  claim @comes_from(reader.tokens)
  claim every at in old reader.at..reader.at { @holds(reader.tokens[at]) }

  loop {
    decreases max(reader.tokens.size - reader.at, 0)

    if @unit is none and reader.peek() is some(:unit(unit)) {
      @unit = unit
      reader.skip()
    } else if @legend is none and read_legend(edit reader) is some(legend) {
      @legend = legend
    } else if reader.at == 0 or not (reader.eat(:colon) or reader.eat(:comma)) {
      return
    }
  }
}

// Looks for a legend at the end of the tokens that follow the last number, and returns how many of
// them it takes. It reads backward, so that a unit or a label before it stays with the last side.
fn Caption.read_ending(edit self, tail: [Token]) -> Size? {
  proved require @legend is none
  claim if result is some(count) {
    0 < count <= tail.size and every token in tail[tail.size - count..] { @holds(token) }
  } else {
    identical(self, old self)
  }

  claim @unit == old @unit or (old @unit is none and any token in tail { unit_of(token) == @unit })
  claim every axis: Axis {
    if @names(axis) {
      any token in tail { axis_of(token) == axis }
    }
  }

  backward = tail.reversed()
  var reader = Reader.lookahead(backward), unit = @unit
  if unit is none and reader.peek() is some(:unit(written)) {
    unit = written
    reader.skip()
    _ = reader.eat(:comma)
  }

  axes = (try read_legend(edit reader)).axes.reversed()
  @legend = Legend { axes, offset: backward[reader.at - 1].start }
  @unit = unit
  _ = reader.eat(:comma)
  reader.at
}

// One label alone isn't a legend, since it belongs to the number next to it.
fn read_legend(edit reader: Reader) -> Legend? {
  claim identical(reader.tokens, old reader.tokens)
  claim if result is some(legend) {
    old reader.at < reader.at <= reader.tokens.size and spells(reader, old reader.at, legend.axes)
  } else {
    reader.at == old reader.at
  }

  :label(first) = try reader.peek() else return none
  var ahead = copy reader, axes: List<Axis> = [first]
  ahead.skip()
  while ahead.peek() is some(:times | :slash | :legend_joint)
      and ahead.peek(1) is some(:label(axis)) {
    axes.push(axis)
    ahead.skip(2)
  }

  if axes.size < 2 { return none }
  legend = Legend { axes, offset: reader.offset() }
  reader = ahead
  legend
}

// Says that since `from`, the reader has passed just these labels and punctuation.
spec fn spells(reader: Reader, from: Size, axes: [Axis]) -> Bool {
  from <= reader.at <= reader.tokens.size
    and (every at in from..reader.at {
      token = reader.tokens[at]
      if token.kind is :label(axis) { axes.has(axis) } else { is_punctuation(token) }
    })
    and every axis in axes {
      any at in from..reader.at { axis_of(reader.tokens[at]) == axis }
    }
}

// Labels the sides by the legend, which has to agree with any labels that they have.
pub fn Caption.apply(self, take sides: List<WrittenSide>) -> Phrase {
  claim if succeeds {
    result.caption_unit == @unit and result.sides.size == (old sides).size
  }

  claim if succeeds {
    every index, own in old sides {
      side = result.sides[index]
      side == WrittenSide { ..own, label: side.label }
        and (own.label is none or side.label == own.label)
        and side.label == if @legend is some(legend) { legend.axes.get(index) } else { own.label }
    }
  }

  claim if succeeds {
    every axis: Axis {
      if @names(axis) {
        any side in result.sides { side.label == axis }
      }
    }
  }

  if @legend is some(legend) {
    mismatch = Error { problem: :legend_mismatch, offset: legend.offset }
    if legend.axes.size != sides.size { fail mismatch }
    for index, axis in legend.axes {
      if sides[index].label is some(own) and own != axis { fail mismatch }
      sides[index].label = axis
    }
  } else if @unit is some(unit) and not @has_title {
    // A unit alone is no form's prompt, so it can't give way to every side's own, as in `cm 40 in`.
    if sides.all(side => side.measure is :stated(_) and not side.measure.is_in(unit)) {
      fail Error { problem: :unused_unit, offset: @start }
    }
  }

  is_prompted = @unit is not none and (@has_title or @legend is not none)
  Phrase { sides, caption_unit: @unit, is_prompted }
}
