// An answer with its error bound, and the three ways to write one: as plain text, to a number of
// decimal places, and as JSON.

part of half_dot

// The exact real answer differs from `value` by no more than `bound`.
pub data Estimate { value: F32, bound: F32 }

Estimate is Shown {
  // An F32 prints as a short decimal that may be a unit roundoff away, which the bound has no room
  // for. So the value is printed as an F64.
  fn text(self) -> Text { "{F64(@value)} ± {@bound}" }
}

// Returns the estimate as text, with 0 to 15 digits after each point. The value is rounded to the
// nearest, and a tie goes away from zero. The bound grows by as much as that moves the value, and
// is then rounded up, so the range that's shown still holds the exact answer.
pub fn Estimate.to_fixed(self, places: Int) -> Text fails BadPlaces | BadEstimate {
  spec has_range = @value.is_finite() and 0.0 <= @bound <= F32.max_value()
  claim never panics
  claim terminates
  claim (fails BadPlaces) == not (0 <= places <= 15)
  claim if fails BadPlaces(refused) { refused.places == places }
  claim succeeds == (0 <= places <= 15 and has_range)
  claim if succeeds { reading.is_laid_out(result, places) }
  claim if succeeds {
    reading.is_nearest(reading.value_in(result, places), @value, places)
  }

  claim if succeeds {
    (middle, reach) = (reading.value_in(result, places), reading.bound_in(result, places))
    reading.covers(middle, reach, @value, @bound, places)
      and not reading.covers(middle, reach - 1, @value, @bound, places)
  }

  wanted = Places.of(places) else fail BadPlaces { places }
  if not (@value.is_finite() and @bound.is_finite() and @bound >= 0.0) { fail BadEstimate {} }

  rounded = decimals.round(@value, @bound, wanted)
  (value, bound) = (decimals.write(rounded.value, wanted), decimals.write(rounded.bound, wanted))
  proof reading.pair_reads_back(value, bound, rounded.value.value(), rounded.bound.value(), places)
  "{value} ± {bound}"
}

// An estimate's numbers in JSON are written as F64s, as its text's value is. They're read as F32s,
// since reading an F64 and narrowing it would round twice.
data WrittenEstimate is Json { value: F64, bound: F64 }
data ReadEstimate is Json { value: F32, bound: F32 }

pub Estimate is Json {
  fn put_to(self, edit out: json.Out, depth: format.Levels) {
    WrittenEstimate { value: @value, bound: @bound }.put_to(edit out, depth)
  }

  fn get_from<I: format.Reader of json.In>(edit input: I, depth: format.Levels) -> Estimate? {
    numbers = try ReadEstimate.get_from(edit input, depth)
    Estimate { value: numbers.value, bound: numbers.bound }
  }
}
