// Every quote has a new price, so cleaning has no reason to drop one at a new time.
fn feed_at(times: [Int]) -> Feed {
  Feed(List.filled_by(times.size, i => Quote { time: times[i], bid: F64(i + 1), ask: F64(i + 1) }))
}

fn times_of(all_series: [Series]) -> List<List<Int>> {
  all_series.map(series => series.map(tick => tick.time))
}

test "a session and a halt each hold their start and not their end" {
  feed = feed_at([9, 10, 19, 20, 29, 30, 39, 40])
  session = Period { start: 10, end: 40 }
  var tally = feed.start_tally([session])
  found = feed.clean_session(session, [Period { start: 20, end: 30 }], none, edit tally)
  expect times_of(found) == [[10, 19], [30, 39]]
  expect tally == Tally { outside_sessions: 2, in_halt: 2, used: 4 }
}

test "a halt with no quotes in it still breaks the series" {
  var tally = Tally {}
  halts = [Period { start: 15, end: 16 }]
  found = feed_at([10, 20]).clean_session(Period { start: 0, end: 40 }, halts, none, edit tally)
  expect times_of(found) == [[10], [20]]
}

test "quotes are put in order, and those at one instant keep theirs" {
  feed = feed_at([5, 3, 5, 3, 4])
  expect feed.out_of_order == 2
  expect feed.quotes.map(quote => quote.bid) == [2.0, 4.0, 5.0, 1.0, 3.0]
}

type Time = Int where 0 <= it <= 40
type Length = Int where 1 <= it <= 5

test "every quote is used or counted" (times: List<Time>, drawn: List<(Time, Length)>) {
  sessions = [
    Period { start: 5, end: 15 },
    Period { start: 15, end: 25 },
    Period { start: 30, end: 35 },
  ]
  halts = drawn.map(((start, length)) => Period { start, end: start + length })
  var expected = Tally {}, open_times = Set<Int>()
  for time in times {
    if not sessions.any(session => session.start <= time < session.end) {
      expected.outside_sessions += 1
    } else if halts.any(halt => halt.start <= time < halt.end) {
      expected.in_halt += 1
    } else if open_times.has(time) {
      expected.superseded += 1
    } else {
      open_times.add(time)
      expected.used += 1
    }
  }

  feed = feed_at(times)
  var tally = feed.start_tally(sessions), used_times = List<Int>()
  for session in sessions {
    for series in feed.clean_session(session, halts, none, edit tally) {
      for tick in series { used_times.push(tick.time) }
    }
  }

  expect tally == expected
  expect used_times == open_times.keys().sorted()
}
