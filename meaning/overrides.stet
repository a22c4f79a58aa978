// Someone who answers `Size (cm):` with `12 x 16 in` may mean both sides to be in inches.

import ../settings { Settings }
import ../syntax/phrases { Phrase }
import ./choices
import ./rules { is_complete }

// Returns the phrases, and after them those that the text would have without its caption's unit, if
// a side has a unit of its own.
pub fn with_overrides(phrases: [Phrase], settings: Settings) -> List<Phrase> {
  claim result.size >= phrases.size and result[..phrases.size] == phrases
  claim every found in result {
    any phrase in phrases { found == phrase or is_override(found, phrase) }
  }

  claim if phrases.all(phrase => is_complete(phrase, settings)) {
    result.all(found => is_complete(found, settings))
      and (rules.has_metric_fraction(all_overrides(phrases), settings) or every phrase in phrases {
        if may_override(phrase) {
          any found in result { is_override(found, phrase) }
        }
      })
  }

  overrides = all_overrides(phrases)

  // A text that would be refused without the unit, such as `Size (in): 6-2 x 30 cm`, needs it.
  _ = choices.interpret(overrides, settings) catch _ { return copy phrases }
  phrases + overrides
}

fn all_overrides(phrases: [Phrase]) -> List<Phrase> {
  phrases.filter_map(phrase => without_prompt(phrase))
}

fn without_prompt(phrase: Phrase) -> Phrase? {
  if phrase.is_prompted and phrase.sides.any(side => side.measure is :stated(_)) {
    Phrase { sides: phrase.sides, caption_unit: none, is_prompted: false }
  } else {
    none
  }
}

spec fn may_override(phrase: Phrase) -> Bool {
  phrase.is_prompted and any side in phrase.sides { side.measure is :stated(_) }
}

pub spec fn is_override(found: Phrase, phrase: Phrase) -> Bool {
  may_override(phrase) and found.sides == phrase.sides and found.caption_unit is none
}
