fn nanoseconds_in(text: Str) -> Int? { RoundedUpTime.read(text)?.ns }

test nanoseconds_in {
  "0"                                 => 0
  "2.000ns"                           => 2
  "2.ns"                              => 2
  "1.9ns"                             => 2
  ".1ns"                              => 1
  "-0.5ns"                            => -1
  "1.5µs"                             => 1500
  "1.5ms2us.5ns"                      => 1_502_001
  "0.00000000005m"                    => 3
  "0.00000000001m"                    => 1
  "1.000000000000000000000000000001s" => 1_000_000_001
  "9223372036854775807.5ns"           => none
  "1.5"                               => none
  "1.2.3ns"                           => none
}

test "any picoseconds round up to the next nanosecond, in any unit" (picoseconds: Size) {
  for (unit, places) in [("ns", 3), ("us", 6), ("ms", 9), ("s", 12)] {
    scale = 10.pow(places)
    text = "{picoseconds / scale}.{(picoseconds % scale).zero_pad(places)}{unit}"
    expect nanoseconds_in(text) == picoseconds.ceil_div(1000)
  }
}

test "it takes the same texts as any other length of time" {
  pieces = ["", "-", ".", "0", "5", "ns", "µs", "m"]
  var texts: List<Text> = [""]
  for _ in 0..5 {
    texts = texts.flat_map(text => pieces.map(piece => "{text}{piece}"))
  }

  for text in texts {
    expect (nanoseconds_in(text) is none) == (NanoDuration.read(text) is none)
  }
}
