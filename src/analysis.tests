// Helpers that make up markets and analyze them, for the tests in by_subject/.
import ./cleaning { Quote }
import ./feed { Listing }
import ./samples { simulated_feeds }
import ./volatility { Variance }

pub const second = 1_000_000_000
pub const usual = Settings { grid: Grid { step: 1000, each_way: 8 }, clock_uncertainty: 2000 }

pub fn under(clock_uncertainty: Int) -> Settings { Settings { ..usual, clock_uncertainty } }

pub data Market {
  a: List<Quote> = [],
  b: List<Quote> = [],
  sessions: List<Session> = [],
  halts: List<Period> = [],
}

pub fn session_from(start: Int, end: Int) -> Session { Session { period: Period { start, end } } }

pub fn quotes_of(series: Series, start: Int, scale: F64) -> List<Quote> {
  series.map(tick => {
    price = scale * (F64(tick.log_price) / ticks.log_price_units).exp()
    Quote { time: start + tick.time, bid: price, ask: price }
  })
}

pub fn one_session(take a: List<Quote>, take b: List<Quote>) -> Market {
  Market { a, b, sessions: [session_from(0, second)] }
}

// One session for each delay, a second apart. Prices are far higher in each than in the last.
pub fn market_with(delays: [Int], steps: Size = 10_000) -> Market {
  var market = Market {}
  for day, delay in delays {
    (a, b) = simulated_feeds(day, steps, 0.8, delay)
    market.a.append(quotes_of(a, day * second, F64(day + 1)))
    market.b.append(quotes_of(b, day * second, F64(day + 1)))
    market.sessions.push(session_from(day * second, (day + 1) * second))
  }

  market
}

pub fn Market.analyze(self, settings: Settings = usual) -> Analysis {
  analyze(Feed(Listing(@a)), Feed(Listing(@b)), @sessions, @halts, settings)
}

pub fn Market.swapped(self) -> Market { Market { ..self, a: @b, b: @a } }

pub fn overall_of(analysis: Analysis) -> Estimate { analysis.overall else panic("expected one") }

pub type Step = Int where 1000 <= it <= 5000

// What a feed shows in one microsecond. There are few mids, so they often repeat.
pub type Mid = Int where 1 <= it <= 3
pub type Showing = nothing | sound(Mid) | crossed(Mid)

pub fn quotes_showing(steps: [Showing]) -> List<Quote> {
  var quotes = List<Quote>()
  for i, step in steps {
    time = i * 1000
    match step {
      :nothing => {}
      :sound(mid) => quotes.push(Quote { time, bid: F64(mid) - 0.5, ask: F64(mid) + 0.5 })
      :crossed(mid) => quotes.push(Quote { time, bid: F64(mid) + 0.5, ask: F64(mid) - 0.5 })
    }
  }

  quotes
}

pub fn market_showing(steps: [(Showing, Showing)]) -> Market {
  one_session(quotes_showing(steps.map(step => step.0)), quotes_showing(steps.map(step => step.1)))
}

// The first session has 12 steps.
pub fn two_sessions(steps: [(Showing, Showing)]) -> Market {
  sessions = [session_from(0, 12_000), session_from(12_000, second)]
  Market { ..market_showing(steps), sessions }
}

pub type UncertainSteps = Int where 0 <= it <= 3

// Takes the covariances at the shifts from -2 to 2.
fn curve_of(covariances: [Int]) -> List<Point> {
  List.filled_by(5, i => Point { shift: i - 2, covariance: covariances[i] })
}

pub fn session_with(covariances: [Int]) -> SessionResult {
  variance = Variance { changes: 1, realized: 1.0, two_scale: none }
  curve = curve_of(covariances)
  found = lead.decide(curve, Conditions { uncertainty: 1, step: 1 })
  SessionResult {
    period: Period { start: 0, end: second },
    open_time: second,
    outage_time: 0,
    estimate: Estimate { a: variance, b: variance, lead: found, curve },
  }
}

pub type Changes = Int where 1 <= it <= 150
pub type Activity = silent | still | moving(Changes)

pub fn Activity.changes(self) -> Int {
  if self is :moving(count) { count } else { 0 }
}

// Each price is quoted twice, so that a count of quotes can't pass for one of changes.
pub fn Activity.quotes(self, start: Int) -> List<Quote> {
  if self is :silent { return [] }
  List.filled_by(2 * (@changes() + 1), i => {
    price = F64(100 + i / 2)
    Quote { time: start + i * 1000, bid: price, ask: price }
  })
}

pub fn overall_verdict(curves: [[Int; 5]]) -> lead.Verdict? {
  settings = Settings { grid: Grid { step: 1, each_way: 2 }, clock_uncertainty: 1 }
  overall_estimate([], [], curves.map(curve => session_with(curve)), settings)?.lead.verdict
}

// Rises by a dollar every 10 µs, and then repeats its last price.
pub fn rising(start: Int, changes: Size, repeats: Size) -> List<Quote> {
  List.filled_by(1 + changes + repeats, i => {
    price = F64(100 + min(i, changes))
    Quote { time: start + i * 10_000, bid: price, ask: price }
  })
}
