// Cleans both feeds in one session, and gives each a series for every piece of it.
import ./calendar { Period }
import ./cleaning { OutlierFactor, Tally }
import ./feed { Feed }
import ./ticks { Series, Tick, changes_in }

// The series at one position are from the same piece.
pub data Pieces { a: List<Series> = [], b: List<Series> = [] }

// Whether the market was open at every instant from a series' first tick to its last.
spec fn is_unbroken(series: [Tick], session: Period, halts: [Period]) -> Bool {
  every from in series {
    every to in series {
      session.start <= from.time
        and to.time < session.end
        and every halt in halts { to.time < halt.start or halt.end <= from.time }
    }
  }
}

spec fn has_changes_of(
  all_series: [Series],
  feed: Feed,
  stretches: [Period],
  factor: OutlierFactor?,
) -> Bool {
  all_series.size == stretches.size
    and every i, stretch in stretches { changes_in(all_series[i]) == feed.changes(stretch, factor) }
}

// Whether each of the session's quotes was counted once, and as halted only if a halt holds it.
spec fn counts_session(
  before: Tally,
  after: Tally,
  feed: Feed,
  session: Period,
  halts: [Period],
) -> Bool {
  after.total() == before.total() + feed.quotes_in(session).size
    and after.in_halt == before.in_halt + feed.count_halted([session], halts)
    and after.outside_sessions == before.outside_sessions
}

pub fn of_session(
  a: Feed,
  b: Feed,
  session: Period,
  halts: [Period],
  factor: OutlierFactor?,
  edit a_tally: Tally,
  edit b_tally: Tally,
) -> Pieces {
  // No price change, over one tick or many, spans a halt or a session boundary.
  claim every series in result.a { is_unbroken(series, session, halts) }
  claim every series in result.b { is_unbroken(series, session, halts) }

  // Every stretch has its series, with all of its changes.
  claim has_changes_of(result.a, a, calendar.stretches(session, halts), factor)
  claim has_changes_of(result.b, b, calendar.stretches(session, halts), factor)

  claim counts_session(old a_tally, a_tally, a, session, halts)
  claim counts_session(old b_tally, b_tally, b, session, halts)

  stretches = calendar.stretches(session, halts)
  var found = Pieces {}
  for at, stretch in stretches {
    invariant has_changes_of(found.a, a, stretches[..at], factor)
    invariant has_changes_of(found.b, b, stretches[..at], factor)
    invariant a_tally.total()
      == old a_tally.total() + stretches[..at].sum(done => a.quotes_in(done).size)
    invariant b_tally.total()
      == old b_tally.total() + stretches[..at].sum(done => b.quotes_in(done).size)

    a_passed = a.clean(stretch, factor, edit a_tally)
    b_passed = b.clean(stretch, factor, edit b_tally)
    found.a.push(cleaning.to_series(a_passed, edit a_tally))
    found.b.push(cleaning.to_series(b_passed, edit b_tally))
  }

  proof feed.rest_are_halted(a, session, halts, stretches)
  proof feed.rest_are_halted(b, session, halts, stretches)
  a_tally.in_halt += a.count_between(stretches, session)
  b_tally.in_halt += b.count_between(stretches, session)
  found
}
