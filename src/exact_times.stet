// What the text of a time means, for the claims on `parse_instant`. The date, the clock and the
// offset mean what std's `parsed_timestamp` says.
part of input

// The digits after the point, in a time like 2027-01-04T14:30:00.125Z.
spec fn fraction_of(timestamp: [u8]) -> [u8] {
  if timestamp.get(19) != '.' { return [] }
  timestamp[20..timestamp.skip(20, ascii_set("0123456789"))]
}

spec fn fits_nine_places(fraction: [u8]) -> Bool {
  every i in 9..fraction.size { fraction[i] == '0' }
}

// A leap second has no place in a count since 1970.
spec fn is_whole_nanoseconds(timestamp: [u8]) -> Bool {
  is_leap_second = timestamp.get(17) == '6'
  not is_leap_second and fits_nine_places(fraction_of(timestamp))
}

// The nanoseconds since 1970 that a text spells, if it spells a whole number of them.
spec fn exact_nanoseconds(text: [u8]) -> Int? {
  if text.size > 0 and text.all(byte => '0' <= byte <= '9') { return value_of_digits(text, 10) }
  (seconds, _, _) = try time.parsed_timestamp(text)
  if not is_whole_nanoseconds(text) { return none }
  seconds * 1_000_000_000 + time.fraction_nanos(fraction_of(text))
}

// However many digits a fraction has, it's the same part of a second as the nanoseconds that are
// kept.
pub proof fn nothing_is_rounded(text: Str) {
  spec fraction = fraction_of(text)
  claim if time.parsed_timestamp(text) is not none and parse_instant(text) returns instant {
    (instant % 1_000_000_000) * pow10(fraction.size)
      == value_of_digits(fraction, 10) * 1_000_000_000
  }

  timestamp_layout(text)
  if fits_nine_places(fraction) { nine_places_hold(fraction) }
}

proof fn timestamp_layout(text: [u8]) {
  claim if time.parsed_timestamp(text) is not none { text.size >= 20 and text[4] == '-' }
  claim if time.parsed_timestamp(text) is some((_, nanoseconds, _)) {
    nanoseconds == time.fraction_nanos(fraction_of(text))
  }
}

proof fn nine_places_hold(fraction: [u8]) {
  require fits_nine_places(fraction)
  claim time.fraction_nanos(fraction) * pow10(fraction.size)
    == value_of_digits(fraction, 10) * 1_000_000_000

  padded = fraction + "000000000"
  zeros_multiply(padded, 9)
  zeros_multiply(padded, fraction.size)
}

proof fn zeros_multiply(digits: [u8], from: Int) {
  require 0 <= from <= digits.size, every i in from..digits.size { digits[i] == '0' }
  claim value_of_digits(digits, 10)
    == value_of_digits(digits[..from], 10) * pow10(digits.size - from)

  if from < digits.size { zeros_multiply(digits[..digits.size - 1], from) }
}
