// Finds where a feed was silent for too long, and what that leaves of a stretch.
part outage_rules

import ./calendar { Period, is_within }
import ./ticks { Instant, Series, Tick }

// The longest silence that isn't an outage, in nanoseconds.
pub type MaxGap = Int where it >= 1

// Unlike a halt, it includes neither its start nor its end, so a quote at either is kept. It's
// longer than some MaxGap, so there's always an instant between them.
pub data Outage { start: Instant, end: Instant } where end - start > 1

pub fn Outage.length(self) -> Int { @end - @start }

// Returns one feed's outages in time order, given its quotes that passed cleaning.
pub fn find(passed: Series, stretch: Period, max_gap: MaxGap?) -> List<Outage> {
  proved require every tick in passed { stretch.holds(tick.time) }
  claim result == outages_among(passed, stretch, max_gap)

  // Each is listed once, and holds none of the feed's own quotes.
  claim every outage in result { stretch.start <= outage.start and outage.end <= stretch.end }
  claim every i in 1..result.size { result[i - 1].end <= result[i].start }
  claim every tick in passed { not is_inside(result, tick.time) }

  // No long silence between two quotes is missed.
  claim if max_gap is some(longest) {
    every i in 1..passed.size {
      passed[i].time - passed[i - 1].time <= longest
        or is_listed(result, passed[i - 1].time, passed[i].time)
    }
  }

  limit = max_gap else return []
  var found = List<Outage>()
  var start: Instant = stretch.start
  for at, tick in passed {
    invariant start == if at == 0 { stretch.start } else { passed[at - 1].time }
    invariant found
      == if at == 0 { [] } else { long_silences(stretch.start, passed[..at - 1], start, limit) }

    invariant every outage in found { stretch.start <= outage.start and outage.end <= start }

    if tick.time - start > limit { found.push(Outage { start, end: tick.time }) }
    start = tick.time
  }

  if stretch.end - start > limit { found.push(Outage { start, end: stretch.end }) }
  found
}

// Returns the pieces of a stretch that the outages leave, in time order. One may be a single
// instant.
pub fn pieces_left(stretch: Period, outages: [Outage]) -> List<Period> {
  claim result == pieces_around(outages, stretch)
  claim every piece in result { stretch.start <= piece.start and piece.end <= stretch.end }
  claim every i in 1..result.size { result[i - 1].end < result[i].start }

  // A piece spans no part of an outage, and nothing is cut out but their insides.
  claim every piece in result {
    every outage in outages { piece.end - 1 <= outage.start or outage.end <= piece.start }
  }

  claim every now in stretch.start..stretch.end {
    is_within(result, now) != is_inside(outages, now)
  }

  insides = outages.map(outage => Period { start: outage.start + 1, end: outage.end })
  calendar.stretches(stretch, insides)
}

// Returns how much of a stretch the outages took, counting time that they share once.
pub fn time_taken(stretch: Period, outages: [Outage]) -> Int {
  spans = outages.map(outage => Period { start: outage.start, end: outage.end })
  stretch.length() - calendar.stretches(stretch, spans).sum(rest => rest.length())
}
