// Sizes that are stated twice, compared with plain integer arithmetic and with each statement
// alone.

import sizes { Assumption, Axis, Fraction, Length, Reading, Settings, Unit }
import ./helpers { in_cm, readings_if_any, refusal }

// A length's text, its value and its step in 160ths of a micrometer, and its smallest unit.
data Typed { text: Text, value: Int, step: Int, unit: Unit }

const inch = 25_400 * 160
const millimeter = 1_000 * 160

type Imperial = inches | tenths | halves | sixteenths | feet | feet_and_inches | yards
type Metric = millimeters | centimeters | tenths_of_cm | hundredths_of_m | meters_and_cm | meters

// Writes a length that's no more than a step short of this one.
fn imperial(form: Imperial, length: Int) -> Typed {
  (size, step, unit) = match form {
    :inches | :feet_and_inches => (inch, inch, Unit.inch)
    :tenths => (inch / 10, inch / 10, :inch)
    :halves => (inch / 2, inch / 8, :inch)
    :sixteenths => (inch / 16, inch / 16, :inch)
    :feet => (12 * inch, 12 * inch, :foot)
    :yards => (36 * inch, 36 * inch, :yard)
  }

  n = length / size
  text = match form {
    :inches => "{n}\""
    :tenths => "{n / 10}.{n % 10} in"
    :halves => "{n / 2} {n % 2}/2 in"
    :sixteenths => "{n / 16}-{n % 16}/16\""
    :feet => "{n} ft"
    :feet_and_inches => "{n / 12}'{n % 12}\""
    :yards => "{n} yd"
  }

  Typed { text, value: n * size, step, unit }
}

fn metric(form: Metric, length: Int) -> Typed {
  (step, unit) = match form {
    :millimeters => (millimeter, Unit.millimeter)
    :centimeters | :meters_and_cm => (10 * millimeter, :centimeter)
    :tenths_of_cm => (millimeter, :centimeter)
    :hundredths_of_m => (10 * millimeter, :meter)
    :meters => (1000 * millimeter, :meter)
  }

  n = length / step
  text = match form {
    :millimeters => "{n}mm"
    :centimeters => "{n} cm"
    :tenths_of_cm => "{n / 10},{n % 10} cm"
    :hundredths_of_m => "{n / 100}.{(n % 100).zero_pad(2)}m"
    :meters_and_cm => "{n / 100} m {n % 100} cm"
    :meters => "{n} m"
  }

  Typed { text, value: n * step, step, unit }
}

fn agree(a: Typed, b: Typed) -> Bool {
  gap = (a.value - b.value).abs()
  2 * gap <= a.step + b.step or 100 * gap <= 2 * max(a.value, b.value)
}

fn Typed.length(self) -> Length { Length(Fraction(u64(@value), u64(millimeter)), :millimeter) }

test "two lengths are read as written if they agree, and refused if not" {
  (imperial_form, metric_form) = (each(Imperial.all), each(Metric.all))
  for millimeters in [0, 13, 100, 700, 2_000] {
    own = imperial(imperial_form, millimeters * millimeter)

    // These run past each edge of the lengths that agree.
    reach = max(own.step + metric(metric_form, 0).step, own.value / 15)
    for shift in -16..=16 {
      other = metric(metric_form, max(own.value + reach * shift / 20, 0))
      for (first, second) in [(own, other), (other, own)] {
        text = "{first.text} ({second.text})"
        if not agree(first, second) {
          expect refusal(text) == (:statements_disagree, first.text.size + 2)
          continue
        }

        :one(Reading { sides: [side] }) = sizes.parse(text, in_cm) else panic("it has one side")
        expect side.length == first.length() and side.unit == first.unit
        expect side.second?.length == second.length() and side.second?.unit == second.unit
      }
    }
  }
}

type Millimeters = Int where 0 <= it <= 3_000
type Place = nowhere | before_both | on_second | after_both | on_each
type Layout = brackets | slash | brackets_beside | slashes_beside
data Pair { millimeters: Millimeters, imperial: Imperial, metric: Metric, label: Place }

test "a size reads back as it was written" (
  pairs: [Pair; 3],
  is_metric_first: Bool,
  has_order: Bool,
) {
  layout = each(Layout.all)
  axes: List<Axis> = [:depth, :width, :height]
  var typed = List<(Typed, Typed)>(), firsts = List<Text>(), seconds = List<Text>()
  var beside = List<Text>()
  for at, pair in pairs {
    own = imperial(pair.imperial, pair.millimeters * millimeter)
    other = metric(pair.metric, own.value + metric(pair.metric, 0).step / 2)
    (first, second) = if is_metric_first { (other, own) } else { (own, other) }
    typed.push((first, second))

    label = axes[at].name
    firsts.push(
      if pair.label is :before_both | :on_each { "{label}: {first.text}" } else { first.text }
    )
    inside = if pair.label is :on_second | :on_each { "{second.text} {label}" } else { second.text }
    after = if pair.label == :after_both { " {label}" } else { "" }
    seconds.push(inside + after)
    beside.push(
      firsts[at]
        + if layout == :brackets_beside { " ({inside}){after}" } else { "/{inside}{after}" }
    )
  }

  joint = each(" x ", "; ")
  text = match layout {
    :brackets => "{firsts.join(joint)} ({seconds.join(joint)})"
    :slash => "{firsts.join(joint)} / {seconds.join(joint)}"
    :brackets_beside | :slashes_beside => beside.join(joint)
  }

  settings = Settings { unit: :yard, axes: if has_order { axes } else { [] } }
  :one(reading) = sizes.parse(text, settings) else panic("it has one reading")
  expect reading.sides.size == 3
  for at, side in reading.sides {
    expect side.length == typed[at].0.length() and side.second?.length == typed[at].1.length()
    is_labeled = pairs[at].label != :nowhere
    expect side.axis == if is_labeled or has_order { axes[at] } else { none }
    expect side.assumptions
      == if has_order and not is_labeled { [Assumption.axis(axes[at])] } else { [] }
  }
}

// Every length here is under 500 m, so it agrees with `0 km`.
const statements: List<Text> = [
  "3 ft 1/2 x 2",
  "30 x 6'8\"",
  "Size (ft): 12 x 16 in",
  "Size (cm): 12 x 16 in",
  "8 ft, 4 in dia",
  "5 ft, 3",
  "(8 x 10) in",
  "6-2 x 5-1",
  "1-1/2 x 2",
  "2 in x 30 cm",
  "12 H 3 in",
  "1 yd x 2 x 3 in",
  "15/16 x 2 in",
  "11/2 x 2 in",
  "6-8 x 2 in",
  "2 x 3 ft2",
  "5 ft\n3 in x 1 in",
  "in 2 x 3",
]

test "each statement has the readings that it would have alone, in their order" {
  statement = each(statements)
  alone = readings_if_any(statement, Settings {})
  for count in 1..=3 {
    zeros = List.filled(count, "0 km").join(" x ")
    expected = alone.filter(
      reading => reading.sides.size == count and reading.sides.all(side => not side.unit.is_metric)
    )
    as_first = readings_if_any("{statement} ({zeros})", in_cm)
    expect as_first.map(reading => reading.sides.map(side => sizes.Side { ..side, second: none }))
      == expected.map(reading => reading.sides)

    as_second = readings_if_any(each("{zeros} ({statement})", "{zeros} / {statement}"), in_cm)
    expect as_second.map(
      reading => reading.sides.map(side => (side.second?.length, side.axis, side.assumptions))
    )
      == expected.map(
        reading => reading.sides.map(side => (some(side.length), side.axis, side.assumptions))
      )
  }
}
