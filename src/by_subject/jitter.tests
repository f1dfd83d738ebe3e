// The figures without jitter, and the cautions on a slow scale that's too long or too short.
import json
import random
import server/scenarios { CommandResult }
import ../analysis {
  Activity, Market, Settings, market_with, one_session, overall_of, quotes_of, rising, second,
  session_from, usual,
}
import ../calendar { Period }
import ../main { Walk, compare_rows, open, periods_csv, saved_report, walk_rows, with_tool }
import ../samples { jittery_walk }
import ../ticks
import ../volatility { SlowScale }

test "jitter dilutes the plain correlation, and not the corrected one" {
  var market = market_with([0], 100_000), rng = random.new(7)
  for edit quote in market.a {
    quote.bid *= 1.0 + 2e-4 * rng.normal()
    quote.ask = quote.bid
  }

  found = overall_of(market.analyze())
  corrected = found.corrected_correlation(found.unshifted()) else panic("expected a value")
  expect found.correlation(found.unshifted()) < 0.55
  expect (corrected - 0.8).abs() < 0.05
}

// This has 100 changes, which is 20 slow scales of 5.
const long_walk = Walk {
  micros: [
    0, 211, 910, 1368, 1595, 2352, 2994, 3494, 3991, 4042, 4628, 5230, 5698, 6305, 6869, 7542, 7680,
    8415, 9071, 9711, 10172, 10703, 11457, 12117, 12629, 12759, 13512, 14128, 14182, 14850, 15332,
    15889, 16563, 16773, 16818, 17244, 17494, 18031, 18330, 18641, 19305, 20045, 20542, 20897,
    21155, 21763, 22074, 22570, 22864, 23413, 23877, 24098, 24565, 24867, 25515, 26122, 26861,
    27261, 27537, 28080, 28352, 28992, 29090, 29455, 29519, 30140, 30425, 30714, 30964, 31253,
    31595, 32298, 32341, 33065, 33642, 33928, 34586, 35209, 35900, 36355, 36932, 37188, 37615,
    37737, 38477, 38770, 39195, 39407, 40040, 40533, 41118, 41603, 41983, 42581, 42657, 43312,
    43714, 43980, 44486, 44717, 44846,
  ],
  cents: [
    0, -2, 1, -1, -2, 1, 3, 2, 5, 4, 2, 4, 7, 9, 10, 9, 7, 10, 13, 16, 14, 12, 9, 6, 8, 11, 9, 10,
    12, 9, 7, 10, 13, 11, 8, 6, 7, 9, 7, 10, 7, 9, 7, 10, 11, 12, 11, 13, 16, 17, 15, 17, 18, 20,
    22, 21, 19, 20, 23, 20, 23, 24, 21, 20, 18, 16, 13, 11, 13, 15, 16, 15, 18, 17, 20, 19, 20, 19,
    17, 15, 12, 9, 6, 4, 5, 4, 3, 4, 2, 3, 1, 2, 1, 0, 1, -2, -1, 1, 3, 5, 2,
  ],
}

fn compare_after_halt(walk: Walk, options: Str) -> CommandResult {
  scenarios.write_file("halts.csv", periods_csv([(50, 58)]))
  a = walk_rows(long_walk, 1000) + walk_rows(walk, 60_000)
  b = walk_rows(long_walk, 4000) + walk_rows(walk, 63_000)
  compare_rows(a, b, "--halts halts.csv --clock-uncertainty 500us {options}")
}

test "a stretch that's short for the chosen slow scale gets a caution" with scenarios {
  burst = Walk { micros: [0, 933, 1282, 2287, 3385], cents: [0, 18, -4, -26, -51] }
  with_tool(() => {
    expect compare_after_halt(burst, "--slow-scale 5") == saved_report("short_stretch.txt")
    expect json.parse(compare_after_halt(burst, "--slow-scale 5 --json").stdout)
        .at("cautions")
        .json()
      == `["could_be_chance","uneven_coverage","correlation_beyond_one","slow_scale_too_long"]`
  })
}

test "a stretch of 20 slow scales isn't short, and nor is one with no change" with scenarios {
  with_tool(() => {
    expect compare_after_halt(Walk { micros: [0], cents: [0] }, "--slow-scale 5")
      == saved_report("no_short_stretch.txt")
  })
}

// A session has two stretches, each with A's activity and B's.
type HaltedSession = [(Activity, Activity); 2]

fn caution_names(sessions: [HaltedSession], slow_scale: SlowScale?) -> List<Text> {
  var market = Market {}
  for day, stretches in sessions {
    market.sessions.push(session_from(2 * day * second, 2 * (day + 1) * second))
    for i, (a, b) in stretches {
      start = (2 * day + i) * second
      market.a.append(a.quotes(start))
      market.b.append(b.quotes(start))
      market.halts.push(Period { start: start + second / 2, end: start + second })
    }
  }

  market.analyze(Settings { ..usual, slow_scale }).cautions.map(caution => Text(caution.name))
}

type ChosenScale = Int where 2 <= it <= 7

test "a chosen slow scale is flagged, once and last, exactly when a stretch that counts is short" (
  sessions: [HaltedSession; 2],
  chosen: ChosenScale?,
) {
  var counted = List<Int>()
  for stretches in sessions {
    a = stretches.map(both => both.0.changes())
    b = stretches.map(both => both.1.changes())
    if a.sum() > 0 and b.sum() > 0 { counted.append(a + b) }
  }

  // A default scale is a cube root, and at least 2.
  is_due = chosen is some(n)
    and counted.any(changes => 1 <= changes < 20 * n and changes < n * n * n and 2 < n)
  names = caution_names(sessions, chosen)
  expect names.find("slow_scale_too_long") == if is_due { names.size - 1 } else { none }
}

test "a stretch in either feed is short up to 20 slow scales, or its cube if that's less" {
  (scale, least) = each((3, 27), (4, 64), (5, 100), (7, 140))
  changes = each(1, least - 1, least)
  (long, other) = (Activity.moving(150), Activity.moving(changes))
  after_halt = each((long, other), (other, long))
  expect caution_names([[(long, long), after_halt]], scale).has("slow_scale_too_long")
    == (changes < least)
}

test "the largest slow scale is flagged too" {
  both = (Activity.moving(150), Activity.moving(150))
  expect caution_names([[both, both]], Int.max_value()).has("slow_scale_too_long")
}

test "jitter that lingers gets a caution, once, unless the slow scale was chosen" with scenarios {
  rows = samples.jittery_walk(1, 10_000, 5e-4, lingering: 0.5)
    .map(tick => {
      price = (F64(tick.log_price) / ticks.log_price_units).exp()
      "{open + tick.time},{price},{price}\n"
    })
    .join("")
  with_tool(() => {
    expect compare_rows(rows, rows).stdout.lines().filter(line => line.starts_with("Caution")) == [
      "Caution: The figures without jitter depend on the slow scale. Try a longer --slow-scale.",
      "Caution: A correlation is beyond 1 in size. There may be too few quotes to estimate it.",
    ]
    for (option, count) in [("", 1), ("--slow-scale 21", 0)] {
      result = compare_rows(rows, rows, "--clock-uncertainty 500us --json {option}")
      expect result.stdout.count(`"slow_scale_too_short"`) == count
    }
  })
}

type JitterSteps = Int where 0 <= it <= 20
type Lingering = Int where 0 <= it <= 90

// The jitter's size is in steps of the walk, and the share of it that lingers is a percentage.
test "jitter that lingers in either feed never inflates its volatility by 40% without a caution" (
  jitter: JitterSteps,
  lingering: Lingering,
  seed: u16,
) {
  walk = jittery_walk(seed, 50_000, F64(jitter) * 1e-4, F64(lingering) / 100.0)
  (jittery, plain) = (quotes_of(walk, 0, 1.0), rising(0, 5, 0))
  for (a, b) in [(jittery, plain), (plain, jittery)] {
    analysis = one_session(a, b).analyze()
    found = if a.size > b.size { overall_of(analysis).a } else { overall_of(analysis).b }
    is_inflated = found.without_jitter() is some(variance) and (variance / 50_000e-8).sqrt() > 1.4
    expect not is_inflated or analysis.cautions.has(:slow_scale_too_short)
  }
}
