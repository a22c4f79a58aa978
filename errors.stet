// Why a text was refused, and where.

// The offset counts bytes from the start of the text, and is never inside a character.
pub data Error { problem: Problem, offset: Size }

pub type Problem =
  | too_long(Size)
  | unknown_character
  | unknown_word
  | malformed_number
  | improper_fraction
  | not_a_remainder
  | may_be_range
  | expected_number
  | expected_separator
  | missing_unit
  | unused_unit
  | repeated_axis
  | legend_mismatch
  | misplaced_bracket
  | doubtful_fraction
  | may_be_area
  | may_be_milliliters
  | statements_disagree
  | unequal_sides
  | unpaired_side
  | wrong_systems
  | different_labels
  | third_statement
  | different_marks

Problem is Shown {
  fn text(self) -> Text {
    match self {
      :too_long(limit) => "the text has more than {limit} bytes (max_bytes)"
      :unknown_character => "this character isn't part of a size"
      :unknown_word => "this word isn't a unit or a label"
      :malformed_number => "this isn't a number"
      :improper_fraction => "a fraction after a whole number can't be more than 1"
      :not_a_remainder => "this isn't a smaller part of the length before it"
      :may_be_range => "this may be a range, and a side has one length"
      :expected_number => "expected a number"
      :expected_separator => "expected an x between two sides"
      :missing_unit => "this number needs a unit"
      :unused_unit => "this unit comes before a number that has a different one"
      :repeated_axis => "an earlier side has the same label"
      :legend_mismatch => "these labels don't match the sides"
      :misplaced_bracket => "brackets have to be in pairs, around all of the numbers or none"
      :doubtful_fraction => "this may be two sides, or a mixed number with its space missing"
      :may_be_area => "this may be an area or a volume"
      :may_be_milliliters => "this may be milliliters, and not a length in meters"
      :statements_disagree => "the two statements disagree about this length"
      :unequal_sides => "the two statements have different numbers of sides"
      :unpaired_side => "each side has to have its own second length, or none may"
      :wrong_systems => "one statement has to be all metric, and the other in inches, feet or yards"
      :different_labels => "the two lengths of this side have different labels"
      :third_statement => "a size can be stated twice, and this is a third statement"
      :different_marks => "the two statements need different decimal marks"
    }
  }
}

Error is Shown {
  fn text(self) -> Text { "{@problem}, at byte {@offset}" }
}

// Picks one of the errors of each way to read a size as stated twice. It's the first of those that
// came nearest to a reading.
pub fn most_telling(errors: [Error]) -> Error {
  proved require errors.size > 0
  claim errors.has(result)
  claim (result.problem == :statements_disagree) == has_disagreement(errors)

  errors.min_by(error => -progress(error.problem)) else never
}

pub spec fn has_disagreement(errors: [Error]) -> Bool {
  any error in errors { error.problem == :statements_disagree }
}

// Cutting a text in the wrong place or trying the wrong marks gives the first four, so any other
// problem says more.
table progress(problem: Problem) -> Int {
  :third_statement or :unpaired_side or :different_marks => 0
  :unequal_sides       => 1
  :wrong_systems       => 3
  :different_labels    => 4
  :statements_disagree => 5
  else                 => 2
}
