import ./cleaning { Quote }

// Every quote has a new price, so cleaning has no reason to drop one at a new time.
fn feed_at(times: [Int]) -> Feed {
  Feed(List.filled_by(times.size, i => Quote { time: times[i], bid: F64(i + 1), ask: F64(i + 1) }))
}

// Cleans a feed beside its own copy, which has to get the same series and counts.
fn clean_twins(feed: Feed, session: Period, halts: [Period], edit tally: Tally) -> List<Series> {
  var twin_tally = copy tally
  found = of_session(feed, feed, session, halts, none, edit tally, edit twin_tally)
  expect found.b == found.a and twin_tally == tally
  found.a
}

fn times_of(all_series: [Series]) -> List<List<Int>> {
  all_series.map(series => series.map(tick => tick.time))
}

test "a session and a halt each hold their start and not their end" {
  feed = feed_at([9, 10, 19, 20, 29, 30, 39, 40])
  session = Period { start: 10, end: 40 }
  var tally = feed.start_tally([session])
  found = clean_twins(feed, session, [Period { start: 20, end: 30 }], edit tally)
  expect times_of(found) == [[10, 19], [30, 39]]
  expect tally == Tally { outside_sessions: 2, in_halt: 2, used: 4 }
}

test "a halt with no quotes in it still breaks the series" {
  var tally = Tally {}
  halts = [Period { start: 15, end: 16 }]
  found = clean_twins(feed_at([10, 20]), Period { start: 0, end: 40 }, halts, edit tally)
  expect times_of(found) == [[10], [20]]
}

type Time = Int where 0 <= it <= 40
type Length = Int where 1 <= it <= 5

test "every quote is used or counted" (times: List<Time>, drawn: List<(Time, Length)>) {
  sessions = [
    Period { start: 5, end: 15 },
    Period { start: 15, end: 25 },
    Period { start: 30, end: 35 },
  ]
  halts = drawn.map(((start, length)) => Period { start, end: start + length })
  var expected = Tally {}, open_times = Set<Int>()
  for time in times {
    if not sessions.any(session => session.start <= time < session.end) {
      expected.outside_sessions += 1
    } else if halts.any(halt => halt.start <= time < halt.end) {
      expected.in_halt += 1
    } else if open_times.has(time) {
      expected.superseded += 1
    } else {
      open_times.add(time)
      expected.used += 1
    }
  }

  feed = feed_at(times)
  var tally = feed.start_tally(sessions), used_times = List<Int>()
  for session in sessions {
    for series in clean_twins(feed, session, halts, edit tally) {
      for tick in series { used_times.push(tick.time) }
    }
  }

  expect tally == expected
  expect used_times == open_times.keys().sorted()
}
