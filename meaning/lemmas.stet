// Carries the rules from one step of parsing to the next.

part of rules

// A phrase is still covered when each of its readings gives way to one that says the same.
pub proof fn same_readings_cover(
  own: [Reading],
  kept: [Reading],
  phrase: Phrase,
  settings: Settings,
) {
  require own.size > 0,
    is_faithful(own[0], phrase, settings),
    has_each_length(own, phrase, settings)
  require every reading in own {
    any other in kept { are_same_reading(other, reading) }
  }

  claim covers(kept, phrase, settings)

  prove has_each_length(kept, phrase, settings)
}

// Joins the claims of the three steps: settling the decimal mark, grouping tokens and filling in.
pub proof fn steps_add_up(
  readings: [Reading],
  phrases: [Phrase],
  versions: [List<Token>],
  tokens: [Token],
  settings: Settings,
) {
  require every token in tokens { mark_of(token) is none }
  require every version in versions {
    marks.changes_only_marks(version, tokens, settings.decimal_mark)
  }

  require every phrase in phrases {
    any version in versions { accounts_for(phrase, version) }
  }

  require is_answer(readings, phrases, settings)
  claim every reading in readings {
    is_harmless_once(reading, settings) and is_true_to(reading, tokens, settings)
  } by {
    if phrases.first_where(phrase => is_faithful(reading, phrase, settings)) is some(phrase)
        and versions.first_where(version => accounts_for(phrase, version)) is some(version) {
      steps_add_up_for(reading, phrase, version, tokens, settings)
    }
  }
}

proof fn steps_add_up_for(
  reading: Reading,
  phrase: Phrase,
  version: [Token],
  tokens: [Token],
  settings: Settings,
) {
  require every token in tokens { mark_of(token) is none }
  require marks.changes_only_marks(version, tokens, settings.decimal_mark)
  require accounts_for(phrase, version), is_faithful(reading, phrase, settings)
  claim is_harmless_once(reading, settings)
  claim is_true_to(reading, tokens, settings)

  prove every side in phrase.sides {
    side.assumed_mark is none or side.assumed_mark == settings.decimal_mark
  }

  prove phrase.has_no_unit() == every token in tokens { unit_of(token) is none }
  prove every axis: Axis {
    (any token in tokens { axis_of(token) == axis })
      == any side in phrase.sides { side.label == axis }
  }

  prove (settings.decimal_mark is not none and marks.is_in_doubt(tokens))
    == any side in phrase.sides { side.assumed_mark is not none }
}
