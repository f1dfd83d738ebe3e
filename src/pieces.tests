import ./cleaning { Quote }
import ./feed { Listing }

// Every quote has a new price, so cleaning has no reason to drop one at a new time.
fn feed_at(times: [Int]) -> Feed {
  quotes =
    List.filled_by(times.size, i => Quote { time: times[i], bid: F64(i + 1), ask: F64(i + 1) })
  Feed(Listing(quotes))
}

// Cleans a feed beside its own copy, which has to get the same series and counts.
fn clean_twins(feed: Feed, session: Period, halts: [Period], edit tally: Tally) -> List<Series> {
  found = cut_session(feed, feed, session, halts, CutRules {})
  expect found.b == found.a
  tally.add(found.a.tally)
  found.a.series
}

fn times_of(all_series: [Series]) -> List<List<Int>> {
  all_series.map(series => series.map(tick => tick.time))
}

test "a session and a halt each hold their start and not their end" {
  feed = feed_at([9, 10, 19, 20, 29, 30, 39, 40])
  session = Period { start: 10, end: 40 }
  var tally = feed.start_tally([session])
  found = clean_twins(feed, session, [Period { start: 20, end: 30 }], edit tally)
  expect times_of(found) == [[10, 19], [30, 39]]
  expect tally == Tally { outside_sessions: 2, in_halt: 2, used: 4 }
}

test "a halt with no quotes in it still breaks the series" {
  var tally = Tally {}
  halts = [Period { start: 15, end: 16 }]
  found = clean_twins(feed_at([10, 20]), Period { start: 0, end: 40 }, halts, edit tally)
  expect times_of(found) == [[10], [20]]
}

type Time = Int where 0 <= it <= 40
type Length = Int where 1 <= it <= 5

test "every quote is used or counted" (times: List<Time>, drawn: List<(Time, Length)>) {
  sessions = [
    Period { start: 5, end: 15 },
    Period { start: 15, end: 25 },
    Period { start: 30, end: 35 },
  ]
  halts = drawn.map(((start, length)) => Period { start, end: start + length })
  var expected = Tally {}, open_times = Set<Int>()
  for time in times {
    if not sessions.any(session => session.start <= time < session.end) {
      expected.outside_sessions += 1
    } else if halts.any(halt => halt.start <= time < halt.end) {
      expected.in_halt += 1
    } else if open_times.has(time) {
      expected.superseded += 1
    } else {
      open_times.add(time)
      expected.used += 1
    }
  }

  feed = feed_at(times)
  var tally = feed.start_tally(sessions), used_times = List<Int>()
  for session in sessions {
    for series in clean_twins(feed, session, halts, edit tally) {
      for tick in series { used_times.push(tick.time) }
    }
  }

  expect tally == expected
  expect used_times == open_times.keys().sorted()
}

fn cut_up(a: Feed, b: Feed, max_gap: MaxGap, factor: OutlierFactor? = none) -> Cut {
  cut_session(a, b, Period { start: 0, end: 40 }, [], CutRules { outlier_factor: factor, max_gap })
}

fn feed_with(bid_at: fn(Int) -> F64) -> Feed {
  quotes = List.filled_by(40, time => Quote { time, bid: bid_at(time), ask: bid_at(time) })
  Feed(Listing(quotes))
}

test "an outage cuts both feeds, and keeps the quotes at its ends" {
  cut = cut_up(feed_at([0, 10, 11, 20, 29, 30]), feed_at([0, 10, 30]), 10)
  expect times_of(cut.a.series) == [[0, 10], [30]] and times_of(cut.b.series) == [[0, 10], [30]]
  expect cut.a.outages == [] and cut.b.outages == [Outage { start: 10, end: 30 }]
  expect cut.a.tally == Tally { in_outage: 3, used: 3 } and cut.b.tally == Tally { used: 3 }
}

test "a feed that only repeats isn't out, and its first quote in each piece is used" {
  cut = cut_up(feed_with(_ => 5.0), feed_at([0, 10, 30]), 10)
  expect cut.a.outages == []
  expect cut.a.tally == Tally { in_outage: 19, unchanged: 19, used: 2 }
}

// The spike is in a piece of three quotes, which is too few to show it.
test "the rules are applied to the whole stretch, before it's cut" {
  spiked = feed_with(time => if time == 1 { 500.0 } else { F64(100 + time % 2) })
  cut = cut_up(spiked, feed_at([0, 2, 30]), 10, 50.0)
  expect cut.a.tally == Tally { spike: 1, in_outage: 27, unchanged: 1, used: 11 }
}

type Gap = Int where 1 <= it <= 12

fn is_open(session: Period, halts: [Period], now: Int) -> Bool {
  session.start <= now < session.end and not halts.any(halt => halt.start <= now < halt.end)
}

// Walks out from each open instant to the nearest quote, halt or end of the session.
fn plain_outages(times: [Int], session: Period, halts: [Period], max_gap: Int) -> List<Outage> {
  var found = List<Outage>()
  for now in session.start..session.end {
    if not is_open(session, halts, now) { continue }
    var start = now, end = now + 1
    while not times.has(start) and is_open(session, halts, start - 1) { start -= 1 }
    while not times.has(end) and is_open(session, halts, end) { end += 1 }
    if end - start > max_gap { found.push_unique(Outage { start, end }) }
  }

  found
}

test "any feeds are cut where a plain walk over the instants says" (
  a: List<Time>,
  b: List<Time>,
  halt: (Time, Length)?,
  max_gap: Gap,
) {
  session = Period { start: 2, end: 38 }
  var halts = List<Period>()
  if halt is some((start, length)) { halts.push(Period { start, end: start + length }) }
  cut = cut_session(feed_at(a), feed_at(b), session, halts, CutRules { max_gap })
  expect cut.a.outages == plain_outages(a, session, halts, max_gap)
  expect cut.b.outages == plain_outages(b, session, halts, max_gap)

  both = cut.a.outages + cut.b.outages
  open = List.filled_by(40, now => now).filter(now => is_open(session, halts, now))
  expect cut.open_time == open.size
  expect cut.outage_time == open.count(now => both.any(outage => outage.start <= now < outage.end))

  var runs = List<List<Int>>()
  left = open.filter(now => not both.any(outage => outage.start < now < outage.end))
  for now in left {
    if left.has(now - 1) { runs[runs.size - 1].push(now) } else { runs.push([now]) }
  }

  for (times, found) in [(a, cut.a), (b, cut.b)] {
    expect times_of(found.series) == runs.map(run => run.filter(now => times.has(now)))
    expect found.tally.in_outage == open.count(now => times.has(now) and not left.has(now))
  }
}
