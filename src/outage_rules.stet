// Outages as README.md defines them, for claims to compare the code with.
part of outages

pub spec fn is_inside(outages: [Outage], now: Int) -> Bool {
  any outage in outages { outage.start < now < outage.end }
}

pub spec fn is_listed(outages: [Outage], start: Int, end: Int) -> Bool {
  any outage in outages { outage.start == start and outage.end == end }
}

spec fn if_too_long(start: Instant, end: Instant, max_gap: MaxGap) -> [Outage] {
  if end - start > max_gap { [Outage { start, end }] } else { [] }
}

// The silences that are too long, from `start` through each quote to `end`.
spec fn long_silences(start: Instant, passed: [Tick], end: Instant, max_gap: MaxGap) -> [Outage] {
  last = passed.last() else return if_too_long(start, end, max_gap)
  long_silences(start, passed[..passed.size - 1], last.time, max_gap)
    + if_too_long(last.time, end, max_gap)
}

// The outages that one feed's quotes leave in a stretch.
pub spec fn outages_among(passed: [Tick], stretch: Period, max_gap: MaxGap?) -> [Outage] {
  limit = max_gap else return []
  long_silences(stretch.start, passed, stretch.end, limit)
}

spec fn insides_of(outages: [Outage]) -> [Period] {
  outages.map(outage => Period { start: outage.start + 1, end: outage.end })
}

// The longest runs of a stretch's instants that are inside no outage.
pub spec fn pieces_around(outages: [Outage], stretch: Period) -> [Period] {
  opaque
  calendar.open_runs(stretch, insides_of(outages))
}

pub proof fn order_of_feeds_is_ignored(a: [Outage], b: [Outage], stretch: Period) {
  claim pieces_around(a + b, stretch) == pieces_around(b + a, stretch)

  prove insides_of(a + b) == insides_of(a) + insides_of(b)
}
