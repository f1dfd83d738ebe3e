import random
import ./cleaning { Quote }
import ./samples { simulated_feeds, jittery_walk }
import ./volatility { Variance }

const second = 1_000_000_000
const usual = Settings { grid: Grid { step: 1000, each_way: 8 }, clock_uncertainty: 2000 }

fn under(clock_uncertainty: Int) -> Settings { Settings { ..usual, clock_uncertainty } }

data Market {
  a: List<Quote> = [],
  b: List<Quote> = [],
  sessions: List<Session> = [],
  halts: List<Period> = [],
}

fn session_from(start: Int, end: Int) -> Session { Session { period: Period { start, end } } }

fn quotes_of(series: Series, start: Int, scale: F64) -> List<Quote> {
  series.map(tick => {
    price = scale * (F64(tick.log_price) / ticks.log_price_units).exp()
    Quote { time: start + tick.time, bid: price, ask: price }
  })
}

fn one_session(take a: List<Quote>, take b: List<Quote>) -> Market {
  Market { a, b, sessions: [session_from(0, second)] }
}

// One session for each delay, a second apart. Prices are far higher in each than in the last.
fn market_with(delays: [Int], steps: Size = 10_000) -> Market {
  var market = Market {}
  for day, delay in delays {
    (a, b) = simulated_feeds(day, steps, 0.8, delay)
    market.a.append(quotes_of(a, day * second, F64(day + 1)))
    market.b.append(quotes_of(b, day * second, F64(day + 1)))
    market.sessions.push(session_from(day * second, (day + 1) * second))
  }

  market
}

fn Market.analyze(self, settings: Settings = usual) -> Analysis {
  analyze(Feed(@a), Feed(@b), @sessions, @halts, settings)
}

fn Market.swapped(self) -> Market { Market { ..self, a: @b, b: @a } }

fn Analysis.found(self) -> Estimate { @overall else panic("expected an estimate") }

test "the planted lead, correlation and variance are found" {
  found = market_with([5000, 5000, 5000]).analyze().found()
  expect found.lead.peak.shift == 5000 and found.lead.verdict == :a_leads
  expect (found.correlation(found.lead.peak) - 0.8).abs() < 0.04
  expect found.correlation(found.unshifted()) < 0.7
  expect (found.a.realized / 30_000e-8 - 1.0).abs() < 0.05
}

test "jitter dilutes the plain correlation, and not the corrected one" {
  var market = market_with([0], 100_000), rng = random.new(7)
  for edit quote in market.a {
    quote.bid *= 1.0 + 2e-4 * rng.normal()
    quote.ask = quote.bid
  }

  found = market.analyze().found()
  corrected = found.corrected_correlation(found.unshifted()) else panic("expected a value")
  expect found.correlation(found.unshifted()) < 0.55
  expect (corrected - 0.8).abs() < 0.05
}

test "sessions that disagree are counted" {
  expect market_with([5000, -4000, 1000, 6000]).analyze().consistency() == Consistency {
    a_leads: 2,
    b_leads: 1,
    unresolved: 1,
    best_shifts: ShiftRange { lowest: -4000, median: 3000, highest: 6000 },
  }
}

test "swapping the feeds mirrors the answer" {
  market = market_with([5000, 3000])
  forward = market.analyze().found()
  backward = market.swapped().analyze().found()
  expect backward.curve.map(point => point.covariance)
    == forward.curve.reversed().map(point => point.covariance)
  expect forward.lead.verdict == :a_leads and backward.lead.verdict == :b_leads
  expect backward.a == forward.b and backward.b == forward.a
}

test "a jump across a halt changes nothing" {
  var market = market_with([5000])
  market.halts = [Period { start: 5_000_000, end: 5_000_001 }]
  before = market.analyze().found()
  for edit quote in market.b {
    if quote.time > 5_000_000 {
      quote = Quote { ..quote, bid: quote.bid * 2.0, ask: quote.ask * 2.0 }
    }
  }

  after = market.analyze().found()
  expect (after.b.realized / before.b.realized - 1.0).abs() < 1e-6
  expect (after.correlation(after.lead.peak) - before.correlation(before.lead.peak)).abs() < 1e-6
  expect Market { ..market, halts: [] }.analyze().found().b.realized > 1000.0 * before.b.realized
}

test "a session in which one feed is silent stays out of the overall figures" {
  var market = market_with([5000, 5000])
  market.b.retain(quote => quote.time < second)
  analysis = market.analyze()
  expect analysis.sessions[1].estimate is none
  expect analysis.overall == analysis.sessions[0].estimate
  expect analysis.consistency().sessions() == 1
  expect analysis.cautions == [:sessions_skipped]
}

test "with no quotes there's no estimate" {
  analysis = Market { sessions: [session_from(0, 1)] }.analyze()
  expect analysis.overall is none
  expect analysis.consistency()
    == Consistency { a_leads: 0, b_leads: 0, unresolved: 0, best_shifts: none }
}

test "a lead that the grid rounds up past the clock uncertainty is unresolved and flagged" {
  market = market_with([each(4000, -4000)])
  settings = Settings { grid: Grid { step: 5000, each_way: 4 }, clock_uncertainty: 4500 }
  analysis = market.analyze(settings)
  expect analysis.found().lead.peak.shift.abs() == 5000
  expect analysis.found().lead.verdict == :unresolved(:within_a_step)
  expect analysis.cautions == [:step_too_coarse]
  expect market.analyze().cautions == []
}

test "a lead of several steps is flagged if it's within one of the clock uncertainty" {
  expect market_with([2000], 100_000).analyze().cautions == [:step_too_coarse]
  expect market_with([3000], 100_000).analyze().cautions == []
}

type Step = Int where 1000 <= it <= 5000
type ClockDifference = Int where -8000 <= it <= 8000

test "a feed never leads its own copy on a clock that's within the uncertainty" (
  difference: ClockDifference,
  step: Step,
) {
  market = market_with([0, 0], 2000)
  restamped = market.a.map(quote => Quote { ..quote, time: quote.time + difference })
  settings = Settings { grid: Grid { step, each_way: 10 }, clock_uncertainty: difference.abs() + 1 }
  analysis = Market { ..market, b: restamped }.analyze(settings)
  expect analysis.found().lead.verdict is :unresolved(_)
  expect analysis.consistency().unresolved == 2
}

// What a feed shows in one microsecond. There are few mids, so they often repeat.
type Mid = Int where 1 <= it <= 3
type Showing = nothing | sound(Mid) | crossed(Mid)

fn quotes_showing(steps: [Showing]) -> List<Quote> {
  var quotes = List<Quote>()
  for i, step in steps {
    time = i * 1000
    match step {
      :nothing => {}
      :sound(mid) => quotes.push(Quote { time, bid: F64(mid) - 0.5, ask: F64(mid) + 0.5 })
      :crossed(mid) => quotes.push(Quote { time, bid: F64(mid) + 0.5, ask: F64(mid) - 0.5 })
    }
  }

  quotes
}

fn market_showing(steps: [(Showing, Showing)]) -> Market {
  one_session(quotes_showing(steps.map(step => step.0)), quotes_showing(steps.map(step => step.1)))
}

// The first session has 12 steps.
fn two_sessions(steps: [(Showing, Showing)]) -> Market {
  sessions = [session_from(0, 12_000), session_from(12_000, second)]
  Market { ..market_showing(steps), sessions }
}

data Interval { start: Int, end: Int, change: Int }

// An interval from each sound quote to the next, unless it meets the halt.
fn plain_intervals(quotes: [Quote], halt: Period) -> List<Interval> {
  sound = quotes.filter(quote => quote.bid < quote.ask)
  mids = sound.map(quote => ticks.log_price_of((quote.bid + quote.ask) / 2.0))
  var intervals = List<Interval>()
  for i in 1..sound.size {
    (start, end) = (sound[i - 1].time, sound[i].time)
    if end < halt.start or halt.end <= start {
      intervals.push(Interval { start, end, change: mids[i] - mids[i - 1] })
    }
  }

  intervals
}

fn plain_covariance(a: [Interval], b: [Interval], halt: Period, shift: Int) -> i128 {
  var total: i128 = 0
  for x in a {
    for y in b {
      is_same_stretch = (x.end < halt.start) == (y.end < halt.start)
      if is_same_stretch and x.start + shift < y.end and y.start < x.end + shift {
        total += i128(x.change) * y.change
      }
    }
  }

  total
}

test "every quote that passes cleaning ends one interval and starts the next" (
  steps: List<(Showing, Showing)>,
  halted_step: u8,
) {
  market = market_showing(steps)
  halt = Period { start: Int(halted_step) * 1000, end: Int(halted_step) * 1000 + 1000 }
  a = plain_intervals(market.a, halt)
  b = plain_intervals(market.b, halt)
  overall = Market { ..market, halts: [halt] }.analyze().overall
  expect (overall is none) == (a.all(x => x.change == 0) or b.all(y => y.change == 0))
  found = overall else return
  for point in found.curve {
    expect point.covariance == plain_covariance(a, b, halt, point.shift)
  }
}

type Uncertainty = Int where 0 <= it <= 3

test "the step is flagged exactly when it leaves the overall lead unresolved" (
  steps: List<(Showing, Showing)>,
  uncertain_steps: Uncertainty,
) {
  analysis = two_sessions(steps).analyze(under(uncertain_steps * 1000))
  expect analysis.cautions.has(:step_too_coarse)
    == (analysis.overall?.lead.verdict == :unresolved(:within_a_step))
}

// The curves and the verdicts are proved to mirror. This covers the rest of the analysis too.
test "swapping any feeds swaps their figures, and keeps the doubts" (
  steps: List<(Showing, Showing)>,
  uncertain_steps: Uncertainty,
  gap: Step?,
) {
  market = Market { ..two_sessions(steps), halts: [Period { start: 6000, end: 7000 }] }
  settings = Settings { ..under(uncertain_steps * 1000), outlier_factor: 1.0, max_gap: gap }
  forward = market.analyze(settings)
  backward = market.swapped().analyze(settings)
  expect backward.a == forward.b and backward.b == forward.a
  expect backward.cautions == forward.cautions
  expect total_outage_time(backward.sessions) == total_outage_time(forward.sessions)
  expect backward.consistency().a_leads == forward.consistency().b_leads
  expect_swapped(forward.overall, backward.overall)
  for i, session in forward.sessions {
    expect_swapped(session.estimate, backward.sessions[i].estimate)
  }
}

fn expect_swapped(forward: Estimate?, backward: Estimate?) {
  expect backward?.a == forward?.b and backward?.b == forward?.a
  (some(before), some(after)) = (forward, backward) else return
  if before.lead.verdict is :unresolved(_) { expect after.lead.verdict == before.lead.verdict }
  for i, point in before.curve.reversed() {
    expect after.correlation(after.curve[i]) == before.correlation(point)
    expect after.corrected_correlation(after.curve[i]) == before.corrected_correlation(point)
  }
}

test "a shift that ties with its opposite is unresolved, and negative whichever feed is first" {
  one_rise = quotes_showing([:sound(1), :sound(1), :sound(2), :sound(2)])
  rise_and_fall = quotes_showing([:sound(1), :sound(2), :sound(2), :sound(1)])
  (a, b) = each((one_rise, rise_and_fall), (rise_and_fall, one_rise))
  found = one_session(a, b).analyze(under(0)).found()
  expect found.lead.verdict == :unresolved(:tied) and found.lead.peak.shift == -1000
}

test "a session whose best shift ties with its opposite puts neither feed ahead in the median" {
  market = one_session(
    quotes_showing([:sound(1), :sound(1), :sound(2), :sound(2)]),
    quotes_showing([:sound(1), :sound(2), :sound(2), :sound(1)]),
  )
  expect market.analyze().consistency()
    == Consistency { a_leads: 0, b_leads: 0, unresolved: 1, best_shifts: none }
}

// There are few values, so that shifts often tie.
type Covariance = Int where -2 <= it <= 2

// Takes the covariances at the shifts from -2 to 2.
fn curve_of(covariances: [Int]) -> List<Point> {
  List.filled_by(5, i => Point { shift: i - 2, covariance: covariances[i] })
}

fn session_with(covariances: [Int]) -> SessionResult {
  variance = Variance { changes: 1, realized: 1.0, two_scale: none }
  curve = curve_of(covariances)
  SessionResult {
    period: Period { start: 0, end: second },
    open_time: second,
    outage_time: 0,
    estimate: Estimate { a: variance, b: variance, lead: lead.decide(curve, 1, 1), curve },
  }
}

fn consistency_of(curves: [[Covariance; 5]]) -> Consistency {
  sessions = curves.map(curve => session_with(curve.map(value => Int(value))))
  Analysis { ..Market {}.analyze(), sessions }.consistency()
}

test "reversing any sessions' curves mirrors their consistency" (curves: List<[Covariance; 5]>) {
  forward = consistency_of(curves)
  var reversed = copy curves
  for edit curve in reversed { curve.reverse() }
  expect consistency_of(reversed) == Consistency {
    a_leads: forward.b_leads,
    b_leads: forward.a_leads,
    unresolved: forward.unresolved,
    best_shifts: forward.best_shifts.map(range => ShiftRange {
      lowest: -range.highest,
      median: -range.median,
      highest: -range.lowest,
    }),
  }
}

fn only_changes(quotes: [Quote]) -> List<Quote> {
  var sound = quotes.filter(quote => quote.bid < quote.ask)
  sound.dedup_by(quote => quote.bid.bits())
  sound
}

test "repeats make no difference to volatility" (steps: List<(Showing, Showing)>) {
  market = market_showing(steps)
  whole = market.analyze()
  cut_down = Market { ..market, a: only_changes(market.a), b: only_changes(market.b) }.analyze()
  expect whole.overall?.a == cut_down.overall?.a and whole.overall?.b == cut_down.overall?.b
  expect whole.a.tally.used == cut_down.a.quotes
}

test "the time that a feed covers includes its repeats" {
  var market = market_with([5000])
  market.b.truncate(market.b.size / 2)
  expect market.analyze().cautions == [:uneven_coverage]
  market.b.push(Quote { ..market.b[market.b.size - 1], time: market.a[market.a.size - 1].time })
  expect market.analyze().cautions == []
}

test "a correlation below -1 is flagged, and one of -1 isn't" {
  two_rises = quotes_showing([:sound(1), :sound(2), :sound(3)])
  one_rise = quotes_showing([:sound(1), :nothing, :sound(3)])
  one_fall = quotes_showing([:sound(3), :nothing, :sound(1)])
  market = one_session(two_rises, one_fall)
  expect market.analyze().cautions.has(:correlation_beyond_one)
  expect not Market { ..market, a: one_rise }.analyze().cautions.has(:correlation_beyond_one)
}

test "a session whose changes never overlap is unresolved, and has no best shift" {
  early = quotes_showing([:sound(1), :sound(2)])
  late = early.map(quote => Quote { ..quote, time: quote.time + 1_000_000 })
  analysis = one_session(early, late).analyze()
  expect analysis.found().lead.verdict == :unresolved(:no_covariance)
  expect analysis.consistency()
    == Consistency { a_leads: 0, b_leads: 0, unresolved: 1, best_shifts: none }
}

type Changes = Int where 1 <= it <= 150
type Activity = silent | still | moving(Changes)

fn Activity.changes(self) -> Int {
  if self is :moving(count) { count } else { 0 }
}

// Each price is quoted twice, so that a count of quotes can't pass for one of changes.
fn Activity.quotes(self, start: Int) -> List<Quote> {
  if self is :silent { return [] }
  List.filled_by(2 * (@changes() + 1), i => {
    price = F64(100 + i / 2)
    Quote { time: start + i * 1000, bid: price, ask: price }
  })
}

// A session has two stretches, each with A's activity and B's.
type HaltedSession = [(Activity, Activity); 2]

fn caution_names(sessions: [HaltedSession], slow_scale: SlowScale?) -> List<Text> {
  var market = Market {}
  for day, stretches in sessions {
    market.sessions.push(session_from(2 * day * second, 2 * (day + 1) * second))
    for i, (a, b) in stretches {
      start = (2 * day + i) * second
      market.a.append(a.quotes(start))
      market.b.append(b.quotes(start))
      market.halts.push(Period { start: start + second / 2, end: start + second })
    }
  }

  market.analyze(Settings { ..usual, slow_scale }).cautions.map(caution => Text(caution.name))
}

type ChosenScale = Int where 2 <= it <= 7

test "a chosen slow scale is flagged, once and last, exactly when a stretch that counts is short" (
  sessions: [HaltedSession; 2],
  chosen: ChosenScale?,
) {
  var counted = List<Int>()
  for stretches in sessions {
    a = stretches.map(both => both.0.changes())
    b = stretches.map(both => both.1.changes())
    if a.sum() > 0 and b.sum() > 0 { counted.append(a + b) }
  }

  // A default scale is a cube root, and at least 2.
  is_due = chosen is some(n)
    and counted.any(changes => 1 <= changes < 20 * n and changes < n * n * n and 2 < n)
  names = caution_names(sessions, chosen)
  expect names.find("slow_scale_too_long") == if is_due { names.size - 1 } else { none }
}

test "a stretch in either feed is short up to 20 slow scales, or its cube if that's less" {
  (scale, least) = each((3, 27), (4, 64), (5, 100), (7, 140))
  changes = each(1, least - 1, least)
  (long, other) = (Activity.moving(150), Activity.moving(changes))
  after_halt = each((long, other), (other, long))
  expect caution_names([[(long, long), after_halt]], scale).has("slow_scale_too_long")
    == (changes < least)
}

test "the largest slow scale is flagged too" {
  both = (Activity.moving(150), Activity.moving(150))
  expect caution_names([[both, both]], Int.max_value()).has("slow_scale_too_long")
}

test "outages are flagged, last of all, once they take over a tenth of the open time" {
  extra = each(0, 1)
  busy = Activity.moving(4).quotes(0)
  sessions = [session_from(0, 9900), session_from(second, second + 1100 + extra)]
  settings = Settings { ..usual, slow_scale: 3, max_gap: 1000 }
  cautions = Market { a: busy, b: busy, sessions }.analyze(settings).cautions
  expect cautions.has(:slow_scale_too_long)
  expect cautions.find(:much_outage) == if extra == 1 { cautions.size - 1 } else { none }
}

test "a jump across an outage in either feed changes nothing, on either scale" {
  var market = market_with([5000])
  market.sessions = [session_from(1_000_000, 11_000_000)]
  market.b.retain(quote => not (5_000_000 < quote.time < 5_500_000))
  settings = Settings { ..usual, max_gap: 100_000 }
  before = market.analyze(settings).found()
  edit jumping = if each(true, false) { market.a } else { market.b }
  for edit quote in jumping {
    if quote.time > 5_250_000 {
      quote = Quote { ..quote, bid: quote.bid * 2.0, ask: quote.ask * 2.0 }
    }
  }

  after = market.analyze(settings).found()
  expect after.correlation(after.lead.peak).is_near(before.correlation(before.lead.peak), 1e-6)
  expect (after.corrected_correlation(after.lead.peak) else 0.0).is_near(
    before.corrected_correlation(before.lead.peak) else 1.0,
    1e-6,
  )
}

test "no shift pairs changes from opposite sides of an outage" {
  a = quotes_showing([:sound(1), :sound(2), :nothing, :sound(2), :sound(2)])
  b = quotes_showing([:sound(1), :sound(1), :sound(1), :sound(1), :sound(2)])
  (max_gap, verdict) =
    each((2000, lead.Verdict.a_leads), (1999, lead.Verdict.unresolved(:no_covariance)))
  sessions = [session_from(0, 5000)]
  found = Market { a, b, sessions }.analyze(Settings { ..usual, max_gap }).found()
  expect found.lead.verdict == verdict
}

test "outages give the figures that listing them as halts would" (
  steps: List<(Showing, Showing)>,
  gap: Step,
) {
  market = market_showing(steps)
  cut = market.analyze(Settings { ..usual, max_gap: gap })
  halts =
    cut.outages().map(listed => Period { start: listed.outage.start + 1, end: listed.outage.end })
  halted = Market { ..market, halts }.analyze()
  expect cut.overall == halted.overall
  expect cut.cautions.filter(caution => caution != :much_outage) == halted.cautions
}

// The next tests are of sessions that have their own clock uncertainty.

fn Market.with_own(self, uncertainties: [Int?]) -> Market {
  var market = copy self
  for i, own in uncertainties { market.sessions[i].clock_uncertainty = own }
  market
}

fn Analysis.verdicts(self) -> List<lead.Verdict?> {
  @sessions.map(session => session.estimate?.lead.verdict)
}

test "a session goes by its own clock uncertainty, larger or smaller, and the counts follow" {
  market = market_with([5000, 5000, 5000, -2000, -2000])
  analysis = market.with_own([4000, 4001, 5001, none, 0]).analyze()
  expect analysis.verdicts() == [
    :a_leads,
    :unresolved(:within_a_step),
    :unresolved(:within_uncertainty),
    :unresolved(:within_a_step),
    :b_leads,
  ]

  expect analysis.consistency()
    == Consistency { ..market.analyze().consistency(), a_leads: 1, b_leads: 1, unresolved: 3 }
}

fn in_nanoseconds(steps: [Uncertainty?]) -> List<Int?> {
  steps.map(given => given.map(count => count * 1000))
}

fn without_verdict(estimate: Estimate?) -> Estimate? {
  found = try estimate
  Estimate { ..found, lead: Lead { ..found.lead, verdict: :a_leads } }
}

test "a session's own uncertainty does for it what the option would, and changes no figure" (
  steps: List<(Showing, Showing)>,
  own: [Uncertainty?; 2],
  option: Uncertainty,
) {
  plain = two_sessions(steps)
  analysis = two_sessions(steps).with_own(in_nanoseconds(own)).analyze(under(option * 1000))
  for i, session in analysis.sessions {
    expect session.estimate
      == plain.analyze(under((own[i] else option) * 1000)).sessions[i].estimate
  }

  before = plain.analyze(under(option * 1000))
  expect analysis.a == before.a and analysis.b == before.b
  expect without_verdict(analysis.overall) == without_verdict(before.overall)
  expect analysis.consistency().best_shifts == before.consistency().best_shifts
}

test "the overall lead has to clear every session's uncertainty, or it could be their clocks" {
  market = market_with([5000, 5000])
  other: Int? = each(none, 0)
  cases: List<(Int, lead.Verdict, List<Caution>)> = [
    (4000, :a_leads, []),
    (4001, :unresolved(:within_a_step), [:step_too_coarse]),
    (5001, :unresolved(:within_uncertainty), []),
    (Int.max_value(), :unresolved(:within_uncertainty), []),
  ]
  for (own, verdict, doubts) in cases {
    for analysis in [
      market.with_own([own, other]).analyze(),
      market.with_own([other, own]).analyze(),
    ] {
      expect analysis.found().lead.verdict == verdict and analysis.cautions == doubts
    }
  }
}

test "a skipped session's uncertainty has no effect on the overall lead" {
  var market = market_with([5000, 5000]).with_own([none, second])
  market.b.retain(quote => quote.time < second)
  expect market.analyze().found().lead.verdict == :a_leads
}

test "the overall lead, its reason and the cautions are what the worst clocks alone would give" (
  steps: List<(Showing, Showing)>,
  own: [Uncertainty?; 2],
  option: Uncertainty,
) {
  analysis = two_sessions(steps).with_own(in_nanoseconds(own)).analyze(under(option * 1000))
  var worst: Int = option
  for i, session in analysis.sessions {
    if session.estimate is not none { worst = max(worst, own[i] else option) }
  }

  plain = two_sessions(steps).analyze(under(worst * 1000))
  expect analysis.overall == plain.overall and analysis.cautions == plain.cautions
}

test "a finer step is advised only if the lead reaches every session's uncertainty" {
  own = [each(0, 2000, 2001), each(0, 2000, 2001)]
  analysis = market_with([2000, 2000]).with_own([own[0], own[1]]).analyze()
  expect analysis.cautions.has(:step_too_coarse) == own.all(given => given <= 2000)
}

// The rest of these tests are of answers that could mislead.

// A quiet day has a third as many quotes.
data Day { is_inverse: Bool, is_quiet: Bool }

test "whatever sign each session's correlation has, a lead that's named is the true one" (
  days: [Day; 4],
  seed: u16,
) {
  var market = Market {}
  for i, day in days {
    (a, b) = simulated_feeds(Int(seed) + i, 10_000, if day.is_inverse { -0.8 } else { 0.8 }, 10_000)
    stride = if day.is_quiet { 3 } else { 1 }
    market.a.append(quotes_of(a, i * second, 1.0).chunks(stride).map(run => run[0]))
    market.b.append(quotes_of(b, i * second, 1.0).chunks(stride).map(run => run[0]))
    market.sessions.push(session_from(i * second, (i + 1) * second))
  }

  settings = Settings { ..usual, grid: Grid { step: 5000, each_way: 6 } }
  found = market.analyze(settings).found().lead
  has_one_sign = days.all(day => day.is_inverse == days[0].is_inverse)
  if has_one_sign or found.verdict is :a_leads | :b_leads {
    expect found.verdict == :a_leads and found.peak.shift == 10_000
  }
}

fn overall_verdict(curves: [[Int; 5]]) -> lead.Verdict? {
  settings = Settings { grid: Grid { step: 1, each_way: 2 }, clock_uncertainty: 1 }
  overall_estimate([], [], curves.map(curve => session_with(curve)), settings)?.lead.verdict
}

test "signs are weighed at each session's own best shift, resolved or not, if it has one" {
  sign = each(1, -1)
  leading = [0, 0, 0, 0, 10 * sign]
  expect overall_verdict([leading, [0, 0, -2 * sign, 0, 0]]) == :a_leads
  expect overall_verdict([leading, [0, 0, -3 * sign, 0, 0]]) == :unresolved(:mixed_signs)
  expect overall_verdict([leading, [0, -3 * sign, 0, 3, 0]]) == :a_leads
}

test "mixed signs come after no covariance, and before any other reason" {
  expect overall_verdict([[0, 0, 0, 0, 1], [0, 0, 0, 0, -1]]) == :unresolved(:no_covariance)
  expect overall_verdict([[0, 0, 2, 0, 0], [0, 0, -1, 0, 0]]) == :unresolved(:mixed_signs)
  expect overall_verdict([[0, 0, 0, 0, 1], [-1, 0, 0, 0, 0]]) == :unresolved(:mixed_signs)
}

// Shows a walk in whole ticks, as an exchange would: at each change, and now and then as a repeat.
fn exchange_quotes(walk: Series, tick_size: F64, repeat_chance: F64, seed: Int) -> List<Quote> {
  var rng = random.new(seed), quotes = List<Quote>()
  for quote in quotes_of(walk, 0, 1.0) {
    price = (quote.bid / tick_size).round() * tick_size
    if quotes.last()?.bid != price or rng.chance(repeat_chance) {
      quotes.push(Quote { ..quote, bid: price, ask: price })
    }
  }

  quotes
}

type Coarseness = Int where 8 <= it <= 20
type Percent = Int where 0 <= it <= 100
type Lag = Int where 0 <= it <= 2000

test "however seldom it repeats, a coarse market that isn't ahead leads only with a caution on repeats" (
  coarseness: Coarseness,
  repeated: Percent,
  lag: Lag,
  seed: u16,
) {
  (early, late) = simulated_feeds(seed, 200_000, 0.8, lag)
  fine = exchange_quotes(early, 1e-4, F64(repeated) / 100.0, seed)
  coarse = exchange_quotes(late, F64(coarseness) * 1e-4, F64(repeated) / 100.0, seed)
  settings = Settings { ..usual, grid: Grid { step: 1000, each_way: 30 } }
  for (a, b, false_lead) in [
    (coarse, fine, lead.Verdict.a_leads),
    (fine, coarse, lead.Verdict.b_leads),
  ] {
    analysis = one_session(a, b).analyze(settings)
    expect analysis.found().lead.verdict != false_lead or analysis.cautions.has(:few_repeats)
  }
}

// Rises by a dollar every 10 µs, and then repeats its last price.
fn rising(start: Int, changes: Size, repeats: Size) -> List<Quote> {
  List.filled_by(1 + changes + repeats, i => {
    price = F64(100 + min(i, changes))
    Quote { time: start + i * 10_000, bid: price, ask: price }
  })
}

test "a leader is flagged under nine tenths of the changes and three repeats each, in the sessions that count" {
  (changes, repeats, is_due) = each((17, 50, true), (17, 51, false), (18, 0, false))
  (skipped_changes, skipped_repeats) = each((0, 0), (0, 100), (100, 0))
  early = rising(0, skipped_changes, skipped_repeats) + rising(second, changes, repeats)
  late = rising(second + 5000, 20, each(0, 100))
  sessions = [session_from(0, second), session_from(second, 2 * second)]
  for (a, b) in [(early, late), (late, early)] {
    analysis = Market { a, b, sessions }.analyze()
    expect analysis.found().lead.verdict is :a_leads | :b_leads
    expect analysis.cautions.find(:few_repeats) == if is_due { 0 } else { none }
    expect not Market { a, b, sessions }.analyze(under(second)).cautions.has(:few_repeats)
  }
}

type JitterSteps = Int where 0 <= it <= 20
type Lingering = Int where 0 <= it <= 90

// The jitter's size is in steps of the walk, and the share of it that lingers is a percentage.
test "jitter that lingers in either feed never inflates its volatility by 40% without a caution" (
  jitter: JitterSteps,
  lingering: Lingering,
  seed: u16,
) {
  walk = jittery_walk(seed, 50_000, F64(jitter) * 1e-4, F64(lingering) / 100.0)
  (jittery, plain) = (quotes_of(walk, 0, 1.0), rising(0, 5, 0))
  for (a, b) in [(jittery, plain), (plain, jittery)] {
    analysis = one_session(a, b).analyze()
    found = if a.size > b.size { analysis.found().a } else { analysis.found().b }
    is_inflated = found.without_jitter() is some(variance) and (variance / 50_000e-8).sqrt() > 1.4
    expect not is_inflated or analysis.cautions.has(:slow_scale_too_short)
  }
}

test "the cautions on repeats and on a short slow scale come first, in that order" {
  early = quotes_of(jittery_walk(1, 12_000, 5e-4, lingering: 0.5), 0, 1.0)
  late = early.map(quote => Quote { ..quote, time: quote.time + 5000 })
  market = one_session(copy early[..10_500], late)
  expect market.analyze().cautions.first_items(3)
    == [:few_repeats, :slow_scale_too_short, :uneven_coverage]
}
