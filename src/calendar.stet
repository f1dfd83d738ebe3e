// Sessions, halts, and the stretches of unbroken trading that they leave.
import time
import ./ticks { Instant }

// A session, a halt or a stretch. It includes its start and not its end.
pub data Period { start: Instant, end: Instant } where start < end

pub fn Period.length(self) -> Int { @end - @start }

pub spec fn Period.holds(self, now: Int) -> Bool { @start <= now < @end }

pub spec fn is_within(periods: [Period], now: Int) -> Bool {
  any period in periods { period.holds(now) }
}

// A session may have a clock uncertainty of its own, in nanoseconds.
pub data Session { period: Period, clock_uncertainty: Int? = none }

// Sessions in time order, no two of which overlap.
pub type Sessions = List<Session>
  where every i in 1..it.size { it[i - 1].period.end <= it[i].period.start }

pub fn periods_of(sessions: [Session]) -> List<Period> { sessions.map(session => session.period) }

pub data OverlappingSessions { first: Period, second: Period }

OverlappingSessions is Shown {
  fn text(self) -> Text {
    "the sessions that start at {show(@first.start)} and {show(@second.start)} overlap"
  }
}

pub fn show(instant: Instant) -> Text { "{time.Timestamp.from_nanos(instant)}" }

// No session starts inside another.
spec fn are_apart(sessions: [Session]) -> Bool {
  every session in sessions {
    sessions.count(other => other.period.holds(session.period.start)) == 1
  }
}

pub fn in_order(listed: [Session]) -> Sessions {
  claim if succeeds { is_permutation(result, listed) }
  claim if are_apart(listed) { succeeds }

  sessions = listed.sorted_by(session => session.period.start)
  for i in 1..sessions.size {
    (first, second) = (sessions[i - 1].period, sessions[i].period)
    if first.end > second.start { fail OverlappingSessions { first, second } }
  }

  sessions
}

pub spec fn is_clear_of(stretch: Period, halts: [Period]) -> Bool {
  every halt in halts { halt.end <= stretch.start or stretch.end <= halt.start }
}

// The longest runs of a session's instants before `end` that no halt holds.
spec fn runs_before(end: Int, session: Period, halts: [Period]) -> [Period] {
  require end <= session.end

  if end <= session.start { return [] }
  earlier = runs_before(end - 1, session, halts)
  if is_within(halts, end - 1) { return earlier }
  if earlier.last() is some(last) and last.end == end - 1 {
    return earlier[..earlier.size - 1] + [Period { start: last.start, end }]
  }

  earlier + [Period { start: end - 1, end }]
}

pub spec fn open_runs(session: Period, halts: [Period]) -> [Period] {
  opaque
  runs_before(session.end, session, halts)
}

// Returns what's left of a session without its halts, in time order. The halts may be in any order,
// overlap one another, and lie outside the session.
pub fn stretches(session: Period, halts: [Period]) -> List<Period> {
  claim every stretch in result {
    session.start <= stretch.start and stretch.end <= session.end
  }

  claim every stretch in result { is_clear_of(stretch, halts) }

  // No open time is left out.
  claim every now in session.start..session.end { is_within(result, now) or is_within(halts, now) }

  // No time is in two stretches, and none is cut where there's no halt.
  claim every i in 1..result.size { result[i - 1].end < result[i].start }

  claim result == open_runs(session, halts) by {
    only_the_runs_fit(result, session.end, session, halts)
  }

  var found = List<Period>()
  var start: Instant = session.start
  by_start = halts.sorted_by(halt => halt.start)
  for at, halt in by_start {
    invariant every passed in by_start[..at] { passed.end <= start }
    invariant every stretch in found { stretch.end < start }
    invariant every now in session.start..min(start, session.end) {
      is_within(found, now) or is_within(halts, now)
    }

    end = min(halt.start, session.end)
    if start < end { found.push(Period { start, end }) }
    start = max(start, halt.end)
  }

  if start < session.end { found.push(Period { start, end: session.end }) }
  found
}

// The rest of this file is only for proofs.

proof fn only_the_runs_fit(found: [Period], end: Int, session: Period, halts: [Period]) {
  require session.start <= end <= session.end
  require every run in found { session.start <= run.start and run.end <= end }
  require every i in 1..found.size { found[i - 1].end < found[i].start }
  require every now in session.start..end { is_within(found, now) != is_within(halts, now) }
  claim found == runs_before(end, session, halts)
  decreases end - session.start

  if end == session.start { return }
  if found.last() is some(last) and last.end == end {
    spec earlier = found[..found.size - 1]
    if last.start == end - 1 {
      only_the_runs_fit(earlier, end - 1, session, halts)
    } else {
      spec shorter = found.with_item_at(found.size - 1, Period { start: last.start, end: end - 1 })
      only_the_runs_fit(shorter, end - 1, session, halts)
    }
  } else {
    only_the_runs_fit(found, end - 1, session, halts)
  }
}

pub proof fn no_halts_leave_one_run(session: Period) {
  claim open_runs(session, []) == [session]

  only_the_runs_fit([session], session.end, session, [])
}
