// Reads what stands before or after all of the sides, such as `Size (cm):` or `(W x H x D)`.

import ../errors { Error }
import ../exact/length { Unit }
import ../readings { Axis }
import ./phrases { Phrase, WrittenSide }
import ./reader { Reader }
import ./tokens { Token }

// A legend names the axes of all the sides, in order.
data Legend { axes: List<Axis>, offset: Size }

// It has a title if it has a word such as Size, or a colon.
pub type Caption {
  legend: Legend? = none,
  unit: Unit? = none,
  has_title: Bool = false,
  start: Size,
}

// Returns the caption, and a reader of the tokens that are left for the sides.
pub fn split_caption(tokens: [Token], end: Size) -> (Caption, Reader) {
  var front = Reader { tokens, end }, caption = Caption { start: front.offset() }
  _ = front.eat(:heading)
  caption.read_parts(edit front)
  caption.has_title = tokens[..front.at].any(token => token.kind is :heading | :colon)
  body = tokens[front.at..]

  last_number = body.find_last_where(token => token.kind is :number(_))
  if caption.legend is none and last_number is some(index) {
    if caption.read_ending(body[index + 1..], end) is some(count) {
      kept = body.size - count
      return (caption, Reader { tokens: body[..kept], end: body[kept].start })
    }
  }

  (caption, Reader { tokens: body, end })
}

// Reads a legend and a unit, in either order.
fn Caption.read_parts(edit self, edit reader: Reader) {
  loop {
    decreases max(reader.tokens.size - reader.at, 0)

    if @unit is none and reader.peek() is some(:unit(unit)) {
      @unit = unit
      reader.skip()
    } else if @legend is none and read_legend(edit reader) is some(legend) {
      @legend = legend
    } else if reader.at == 0 or not (reader.eat(:colon) or reader.eat(:comma)) {
      return
    }
  }
}

// Looks for a legend at the end of the tokens that follow the last number, and returns how many of
// them it takes. It reads backward, so that a unit or a label before it stays with the last side.
fn Caption.read_ending(edit self, tail: [Token], end: Size) -> Size? {
  backward = tail.reversed()
  var reader = Reader { tokens: backward, end }, unit = @unit
  if unit is none and reader.peek() is some(:unit(written)) {
    unit = written
    reader.skip()
    _ = reader.eat(:comma)
  }

  axes = (try read_legend(edit reader)).axes.reversed()
  @legend = Legend { axes, offset: backward[reader.at - 1].start }
  @unit = unit
  _ = reader.eat(:comma)
  reader.at
}

// One label alone isn't a legend, since it belongs to the number next to it.
fn read_legend(edit reader: Reader) -> Legend? {
  :label(first) = try reader.peek() else return none
  var ahead = copy reader, axes: List<Axis> = [first]
  ahead.skip()
  while ahead.peek() is some(:times | :slash) and ahead.peek(1) is some(:label(axis)) {
    axes.push(axis)
    ahead.skip(2)
  }

  if axes.size < 2 { return none }
  legend = Legend { axes, offset: reader.offset() }
  reader = ahead
  legend
}

// Labels the sides by the legend, which has to agree with any labels that they have.
pub fn Caption.apply(self, take sides: List<WrittenSide>) -> Phrase {
  if @legend is some(legend) {
    mismatch = Error { problem: :legend_mismatch, offset: legend.offset }
    if legend.axes.size != sides.size { fail mismatch }
    for index, axis in legend.axes {
      if sides[index].label is some(own) and own != axis { fail mismatch }
      sides[index].label = axis
    }
  } else if @unit is some(unit) and not @has_title {
    // A unit alone is no form's prompt, so it can't give way to every side's own, as in `cm 40 in`.
    if sides.all(side => side.measure is :stated(_) and not side.measure.is_in(unit)) {
      fail Error { problem: :unused_unit, offset: @start }
    }
  }

  Phrase { sides, caption_unit: @unit }
}
