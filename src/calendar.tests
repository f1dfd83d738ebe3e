fn periods(bounds: [(Int, Int)]) -> List<Period> {
  bounds.map(((start, end)) => Period { start, end })
}

test "halts may be unsorted, nested, adjacent or across a session's ends" {
  session = Period { start: 10, end: 100 }
  halts = periods([(90, 120), (30, 50), (35, 40), (0, 15), (50, 55), (200, 300)])
  expect stretches(session, halts) == periods([(15, 30), (55, 90)])
  expect stretches(session, []) == [session]
  expect stretches(session, [session]) == []
}

type Start = Int where 0 <= it <= 30
type Length = Int where 1 <= it <= 6

test "the stretches are the longest runs of open instants" (drawn: List<(Start, Length)>) {
  halts = drawn.map(((start, length)) => Period { start, end: start + length })
  var expected = List<Period>()
  for now in 5..25 {
    if halts.any(halt => halt.start <= now < halt.end) { continue }
    start = if expected.last()?.end == now { expected.pop()?.start else now } else { now }
    expected.push(Period { start, end: now + 1 })
  }

  expect stretches(Period { start: 5, end: 25 }, halts) == expected
}

fn sessions(bounds: [(Int, Int)]) -> List<Session> {
  periods(bounds).map(period => Session { period })
}

test "sessions are sorted, and may touch but not overlap" {
  expect in_order(sessions([(10, 20), (0, 10)])) == sessions([(0, 10), (10, 20)])
  expect in_order(sessions([(10, 20), (0, 11)])) fails OverlappingSessions { .. }
  expect in_order(sessions([(0, 10), (0, 10)])) fails OverlappingSessions { .. }
}

test "a session keeps its clock uncertainty when it's sorted" {
  early = Session { period: Period { start: 0, end: 10 } }
  late = Session { period: Period { start: 10, end: 20 }, clock_uncertainty: 3 }
  expect in_order([late, early]) == [early, late]
}
