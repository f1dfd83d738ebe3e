// Reads a clock uncertainty, whether it's the option's or a session's.
import time { NanoDuration }

pub type Uncertainty = RoundedUpTime where it.ns >= 0, "can't be negative"

// A `NanoDuration` drops any fraction of a nanosecond, which would let a lead of 1ns be resolved
// under an uncertainty of 1.9ns, so this rounds away from zero instead.
pub data RoundedUpTime { ns: Int }

pub RoundedUpTime is Shown, FromText {
  fn text(self) -> Text { "{NanoDuration { ns: @ns }}" }

  fn read(text: Str) -> RoundedUpTime? {
    whole = try NanoDuration.read(text)
    cut_short = text.split('.').list()[1..].count(leaves_a_fraction)
    sign = if text.starts_with("-") { -1 } else { 1 }
    RoundedUpTime { ns: try whole.ns.checked_add(sign * cut_short) }
  }
}

pub const decimal_digits = ascii_set("0123456789")

// Takes what follows a point in a valid length of time, such as the "5us" of "2.5us".
fn leaves_a_fraction(after_point: Str) -> Bool {
  places = after_point.skip(0, decimal_digits)
  rest = after_point[places..]
  unit_name = rest[..rest.find_in(decimal_digits) else rest.size]
  unit = NanoDuration.read("1{unit_name}") else panic("each number has a unit")

  // This is long multiplication, since there may be more digits than an Int holds.
  var carry = 0
  for digit in reverse after_point.bytes[..places] {
    column = Int(digit - '0') * unit.ns + carry
    if column % 10 != 0 { return true }
    carry = column / 10
  }

  false
}
