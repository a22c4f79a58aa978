// Fills in what a phrase leaves out, first from the rest of the text and then from the settings.

import ../errors { Error }
import ../exact/length { Length, Unit }
import ../readings { Reading, Side }
import ../settings { Settings }
import ../syntax/phrases { Phrase, WrittenSide }
import ./sharing { Sharing }

// Returns each way to read the phrase. Some of them may say the same thing.
pub fn all_readings(phrase: Phrase, settings: Settings) -> List<Reading> {
  Sharing.all.map(habit => resolve(phrase, settings, habit))
}

fn resolve(phrase: Phrase, settings: Settings, habit: Sharing) -> Reading {
  shared = sharing.shared_units(phrase, habit)
  var sides = List<Side>()
  for index, written in phrase.sides { sides.push(measure(written, shared[index], settings)) }
  Reading { sides }
}

fn measure(written: WrittenSide, shared: Unit?, settings: Settings) -> Side {
  match written.measure {
    :stated(stated) => {
      Side { length: stated.length, unit: stated.smallest, unit_source: :written, assumptions: [] }
    }
    :bare(amount) => {
      if shared is some(unit) {
        return Side { length: Length(amount, unit), unit, unit_source: :shared, assumptions: [] }
      }

      unit = settings.unit else fail Error { problem: :missing_unit, offset: written.offset }
      Side { length: Length(amount, unit), unit, unit_source: :assumed, assumptions: [:unit(unit)] }
    }
  }
}
