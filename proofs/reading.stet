// How a reader takes the text of an estimate that's shown to a number of places. The claims judge
// the text by this, and it shares no code with internal/decimals.stet.

// A finite F32 as a multiple of the smallest one, which is 2^-149. This is IEEE 754's definition.
pub spec fn units(x: F32) -> Int {
  exponent = Int((x.bits() >> 23) & 255)
  fraction = Int(x.bits() & 0x7f_ffff)
  size = if exponent == 0 { fraction } else { ((1 << 23) + fraction) * 2.power(exponent - 1) }
  if x.bits() >= 0x8000_0000 { -size } else { size }
}

// Floats and decimals are compared as multiples of 10^-places × 2^-149, which both are exactly.
pub spec fn of_float(x: F32, places: Int) -> Int { units(x) * 10.power(places) }

// A count is of the last place, so 1.25 is 125 to two places.
pub spec fn of_count(count: Int) -> Int { count * 2.power(149) }

// Says that the count is less than half of the last place from x, or half of it further from zero.
pub spec fn is_nearest(count: Int, x: F32, places: Int) -> Bool {
  wanted = of_float(x, places)
  twice_off = 2 * (of_count(count) - wanted).abs()
  twice_off < of_count(1) or (twice_off == of_count(1) and of_count(count).abs() > wanted.abs())
}

// Says that the counts middle ± reach take in all of value ± bound.
pub spec fn covers(middle: Int, reach: Int, value: F32, bound: F32, places: Int) -> Bool {
  of_count(middle - reach) <= of_float(value, places) - of_float(bound, places)
    and of_float(value, places) + of_float(bound, places) <= of_count(middle + reach)
}

pub spec fn are_digits(text: [u8]) -> Bool {
  every c in text { '0' <= c <= '9' }
}

// Says that it's one or more digits, and then a point and exactly `places` more, unless that's 0.
pub spec fn is_unsigned(text: [u8], places: Int) -> Bool {
  point = text.size - places - 1
  if places <= 0 { return text.size >= 1 and are_digits(text) }
  point >= 1 and are_digits(text[..point]) and text[point] == '.' and are_digits(text[point + 1..])
}

// Says that the text is that count, to exactly `places`, with a minus sign only if it's below zero.
pub spec fn spells(text: [u8], count: Int, places: Int) -> Bool {
  if count >= 0 { return spells_unsigned(text, count, places) }
  text.size >= 1 and text[0] == '-' and spells_unsigned(text[1..], -count, places)
}

pub spec fn spells_unsigned(text: [u8], count: Int, places: Int) -> Bool {
  is_unsigned(text, places) and value_of_digits(without_point(text, places), 10) == count
}

pub spec fn without_point(text: [u8], places: Int) -> [u8] {
  point = text.size - places - 1
  if places <= 0 or point < 0 { text } else { text[..point] + text[point + 1..] }
}

// The count that a number's text stands for, if it has that many places.
pub spec fn count_in(text: [u8], places: Int) -> Int {
  if text.size >= 1 and text[0] == '-' {
    return -value_of_digits(without_point(text[1..], places), 10)
  }

  value_of_digits(without_point(text, places), 10)
}

// The text before the first space, and after the " ± " that starts there, which takes four bytes.
pub spec fn value_part(text: [u8]) -> [u8] { text[..text.find_where(c => c == ' ') else text.size] }

pub spec fn bound_part(text: [u8]) -> [u8] { text[min(value_part(text).size + 4, text.size)..] }

pub spec fn value_in(text: [u8], places: Int) -> Int { count_in(value_part(text), places) }

pub spec fn bound_in(text: [u8], places: Int) -> Int { count_in(bound_part(text), places) }

// Says that the text is just a value, " ± " and a bound with no sign, both to exactly `places`.
pub spec fn is_laid_out(text: [u8], places: Int) -> Bool {
  text == value_part(text) + " ± " + bound_part(text)
    and spells(value_part(text), value_in(text, places), places)
    and is_unsigned(bound_part(text), places)
}

pub proof fn pair_reads_back(left: [u8], right: [u8], value: Int, bound: Int, places: Int) {
  require spells(left, value, places), spells(right, bound, places), bound >= 0

  spec text = left + " ± " + right
  claim is_laid_out(text, places)
  claim value_in(text, places) == value, bound_in(text, places) == bound
}
