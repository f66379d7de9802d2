// The ways that a call can refuse its input, each with the text that it's shown as.

part of half_dot

// Two vectors that have to be the same length aren't.
pub data SizeMismatch { left: Size, right: Size }

SizeMismatch is Shown {
  fn text(self) -> Text { "one vector has {@left} entries, and the other has {@right}" }
}

// The first place where a vector has an infinity or a NaN.
pub data NotFinite { index: Size }

NotFinite is Shown {
  fn text(self) -> Text { "entry {@index} is an infinity or a NaN" }
}

// The first place where a matrix has an infinity or a NaN.
pub data RowNotFinite { row: Size, column: Size }

RowNotFinite is Shown {
  fn text(self) -> Text { "entry {@column} of row {@row} is an infinity or a NaN" }
}

// Which of a call's vectors a failure is about.
pub type Operand = first | second | query

// A vector of zeros, or an empty one, has no direction, and so no cosine.
pub data ZeroVector { which: Operand }

ZeroVector is Shown {
  fn text(self) -> Text {
    "the {@which.name} vector has no cosine, since it's all zeros"
  }
}

// The entries don't divide into whole rows, or no row could have that many columns.
pub data BadShape { entries: Size, columns: Int }

BadShape is Shown {
  fn text(self) -> Text {
    "{@entries} entries can't be divided into rows of {@columns}"
  }
}

// A search was asked for fewer than no rows.
pub data NegativeCount { count: Int }

NegativeCount is Shown {
  fn text(self) -> Text { "can't search for {@count} rows" }
}

// An estimate can't be shown to that many decimal places.
pub data BadPlaces { places: Int }

BadPlaces is Shown {
  fn text(self) -> Text {
    "an estimate can be shown to 0 to 15 places, and not {@places}"
  }
}

// An estimate that was made by hand has an infinity, a NaN or a negative bound. No call returns
// one.
pub data BadEstimate {}

BadEstimate is Shown {
  fn text(self) -> Text { "the estimate has an infinity, a NaN or a negative bound" }
}
