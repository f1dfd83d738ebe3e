import ./samples { series_of }

const stretch = Period { start: 10, end: 50 }

fn outages_of(bounds: [(Int, Int)]) -> List<Outage> {
  bounds.map(((start, end)) => Outage { start, end })
}

fn found_at(times: [Int], max_gap: MaxGap?) -> List<Outage> {
  find(series_of(times.map(time => (time, 0))), stretch, max_gap)
}

test "a silence is an outage only if it's longer than the limit, at a stretch's ends too" {
  expect found_at([20, 30, 40], 10) == []
  expect found_at([21, 30, 40], 10) == outages_of([(10, 21)])
  expect found_at([19, 30, 40], 10) == outages_of([(19, 30)])
  expect found_at([20, 30, 39], 10) == outages_of([(39, 50)])
}

test "a feed with no quotes is silent throughout" {
  expect found_at([], 39) == outages_of([(10, 50)])
  expect found_at([], 40) == []
  expect found_at([], none) == []
}

test "outages that touch stay separate, and leave the instant between them" {
  found = found_at([30], 10)
  expect found == outages_of([(10, 30), (30, 50)])
  expect pieces_left(stretch, found)
    == [Period { start: 10, end: 11 }, Period { start: 30, end: 31 }]
  expect time_taken(stretch, found) == 40
}

test "an outage can fill all the time that there is" {
  always = Period { start: 0, end: Int.max_value() }
  found = find([], always, Int.max_value() - 1)
  expect time_taken(always, found) == Int.max_value()
  expect pieces_left(always, found) == [Period { start: 0, end: 1 }]
  expect find([], always, Int.max_value()) == []
}

type Start = Int where 10 <= it <= 44
type Length = Int where 2 <= it <= 6

test "any outages leave the runs of instants that are inside none, and take shared time once" (
  drawn: List<(Start, Length)>,
) {
  outages = drawn.map(((start, length)) => Outage { start, end: start + length })
  var expected = List<Period>(), taken = 0
  for now in stretch.start..stretch.end {
    if outages.any(outage => outage.start <= now < outage.end) { taken += 1 }
    if outages.any(outage => outage.start < now < outage.end) { continue }
    start = if expected.last()?.end == now { expected.pop()?.start else now } else { now }
    expected.push(Period { start, end: now + 1 })
  }

  expect pieces_left(stretch, outages) == expected
  expect time_taken(stretch, outages) == taken
}
