// Finds the brackets and slashes at which a second statement may begin.

import ./brackets { without_idle_brackets }
import ./tokens { Token, is_number }

// The tokens aren't tidied yet, but have lost the brackets that set no numbers apart. Each divider
// is an index of one.
pub type Divided {
  pub readonly text: Str,
  pub readonly tokens: List<Token>,
  pub readonly dividers: List<Size>,
}
  claim every index in @dividers { index < @tokens.size }

pub fn Divided.new(written: [Token], text: Str) -> Divided {
  tokens = without_idle_brackets(written)
  var dividers = List<Size>()
  if tokens.find_where(is_number) is some(first)
      and tokens.find_last_where(is_number) is some(last) {
    // A slash after `(30 cm)` still follows a unit.
    var previous = tokens[first].kind
    for index in first..last {
      kind = tokens[index].kind
      follows_word = previous is :unit(_) | :label(_) | :adjective(_)
      if (kind is :slash and follows_word)
          or (kind is :open and (follows_word or previous is :number(_))) {
        dividers.push(index)
      }

      if kind is not :close { previous = kind }
    }
  }

  Divided { text, tokens, dividers }
}

pub fn Divided.divider_offsets(self) -> List<Size> { @dividers.map(index => @tokens[index].start) }

pub fn Divided.has_bracket(self) -> Bool { @dividers.any(index => @tokens[index].kind is :open) }

pub fn Divided.has_both_systems(self) -> Bool {
  [true, false].all(is_metric => {
    @tokens.any(token => token.kind is :unit(unit) and unit.is_metric == is_metric)
  })
}
