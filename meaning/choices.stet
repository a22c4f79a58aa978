// Gathers the readings of every phrase that a text may be, and drops those that repeat another.

import ../errors { Error }
import ../readings { Parsed, Reading }
import ../settings { Settings }
import ../syntax/phrases { Phrase }
import ./resolve
import ./rules { are_same_reading }

pub fn interpret(phrases: [Phrase], settings: Settings) -> Parsed {
  claim never fails Error { problem: :statements_disagree, .. }
  claim if rules.has_metric_fraction(phrases, settings) {
    fails
  } else if phrases.all(phrase => rules.is_complete(phrase, settings)) {
    succeeds
  }

  claim if succeeds { rules.is_answer(result.readings(), phrases, settings) }
  claim if succeeds and result is :ambiguous(several) and phrases.size > 0 { several.size >= 2 }
  claim if succeeds {
    every phrase in phrases {
      every reading in resolve.all_readings(phrase, settings) {
        any kept in result.readings() { are_same_reading(kept, reading) }
      }
    }
  }

  var candidates = List<Reading>(), imperial = Set<Size>()
  for index, phrase in phrases {
    invariant every done in phrases[..index] {
      every reading in resolve.all_readings(done, settings) { candidates.has(reading) }
    }

    invariant every reading in candidates {
      any source in phrases { rules.is_faithful(reading, source, settings) }
    }

    invariant every offset: Size {
      imperial.has(offset)
        == any done in phrases[..index] { rules.has_imperial_fraction(done, offset, settings) }
    }

    readings = resolve.all_readings(phrase, settings)
    imperial.extend(imperial_fractions(phrase, readings))
    candidates.append(readings)
  }

  refuse_metric_fractions(phrases, imperial)

  parsed = distinct(candidates)
  prove every phrase in phrases { rules.covers(parsed.readings(), phrase, settings) } by {
    rules.same_readings_cover(
      resolve.all_readings(phrase, settings),
      parsed.readings(),
      phrase,
      settings,
    )
  }

  parsed
}

// Returns the offset of each long fraction that one of the readings has in inches, feet or yards.
fn imperial_fractions(phrase: Phrase, readings: [Reading]) -> List<Size> {
  proved require every reading in readings { reading.sides.size == phrase.sides.size }
  claim every offset: Size {
    result.has(offset) == any index, side in phrase.sides {
      side.long_fractions.has(offset)
        and any reading in readings { not reading.sides[index].unit.is_metric }
    }
  }

  var offsets = List<Size>()
  for index, side in phrase.sides {
    if readings.any(reading => not reading.sides[index].unit.is_metric) {
      offsets.extend(side.long_fractions)
    }
  }

  offsets
}

// People write 15/16 of an inch, but `140/200 cm` is two sides.
fn refuse_metric_fractions(phrases: [Phrase], imperial: Set<Size>) {
  claim succeeds == every phrase in phrases {
    every side in phrase.sides {
      every offset in side.long_fractions { imperial.has(offset) }
    }
  }

  for phrase in phrases {
    for side in phrase.sides {
      if side.long_fractions.first_where(at => not imperial.has(at)) is some(offset) {
        fail Error { problem: :doubtful_fraction, offset }
      }
    }
  }
}

pub fn distinct(candidates: [Reading]) -> Parsed {
  claim every reading in result.readings() { candidates.has(reading) }

  // No reading is lost, so one is only returned alone if all the others say the same.
  claim every reading in candidates {
    any kept in result.readings() { are_same_reading(kept, reading) }
  }

  claim if result is :ambiguous(kept) and candidates.size > 0 { kept.size >= 2 }
  claim rules.all_differ(result.readings())

  var kept = List<Reading>()
  for index, reading in candidates {
    invariant every done in candidates[..index] {
      any other in kept { are_same_reading(other, done) }
    }

    if not kept.any(other => says_same(other, reading)) { kept.push(reading) }
  }

  if kept is [only] { :one(only) } else { :ambiguous(kept) }
}

// Two readings say the same thing if they differ only in how they were reached.
fn says_same(a: Reading, b: Reading) -> Bool {
  claim result == are_same_reading(a, b)

  if a.sides.size != b.sides.size { return false }
  for index, side in a.sides {
    other = b.sides[index]
    if side.length != other.length or side.axis != other.axis { return false }
    if side.second?.length != other.second?.length { return false }
  }

  true
}
