// One market's quotes, and the series that they give for each session.
import ./calendar { Period, is_within }
import ./cleaning { OutlierFactor, Quote, Tally }
import ./ticks { Change, Series, Tick, changes_in }

pub type Feed {
  pub readonly quotes: List<Quote>,
  pub readonly out_of_order: Int,  // how many quotes were listed straight after a later one
}
  claim every i in 1..@quotes.size { @quotes[i - 1].time <= @quotes[i].time }

// Takes the quotes as they were listed. Those at the same instant stay in that order.
pub fn Feed.new(take quotes: List<Quote>) -> Feed {
  claim is_permutation(result.quotes, old quotes)
  claim identical(result.quotes, old quotes)
    or keeps_ties(result.quotes, old quotes, (a, b) => a.time < b.time)

  var out_of_order = 0
  for i in 1..quotes.size {
    if quotes[i].time < quotes[i - 1].time { out_of_order += 1 }
  }

  if out_of_order > 0 { quotes.sort_by_int(quote => quote.time) }
  Feed { quotes, out_of_order }
}

pub fn Feed.size(self) -> Int { @quotes.size }

pub spec fn Feed.quotes_in(self, period: Period) -> [Quote] {
  claim result.size <= @quotes.size

  @quotes.filter(quote => period.holds(quote.time))
}

pub spec fn Feed.count_within(self, periods: [Period]) -> Int {
  @quotes.count(quote => is_within(periods, quote.time))
}

pub spec fn Feed.count_halted(self, sessions: [Period], halts: [Period]) -> Int {
  @quotes.count(quote => is_within(sessions, quote.time) and is_within(halts, quote.time))
}

// The price changes between the quotes of one stretch that pass cleaning.
pub spec fn Feed.changes(self, stretch: Period, factor: OutlierFactor?) -> [Change] {
  opaque
  cleaning.quoted_changes(cleaning.passing(@quotes_in(stretch), factor))
}

fn Feed.during(self, period: Period) -> [Quote] {
  claim every quote in result { period.start <= quote.time < period.end }
  claim identical(result, @quotes_in(period))

  first = @quotes.partition_point(quote => quote.time < period.start)
  end = @quotes.partition_point(quote => quote.time < period.end)
  proof filter_is_a_slice(@quotes, period, first, end)
  @quotes[first..end]
}

// Whether the market was open at every instant from a series' first tick to its last.
spec fn is_unbroken(series: [Tick], session: Period, halts: [Period]) -> Bool {
  every from in series {
    every to in series {
      session.start <= from.time
        and to.time < session.end
        and every halt in halts { to.time < halt.start or halt.end <= from.time }
    }
  }
}

// Returns a series for each of the session's stretches. They're the same stretches for every feed.
pub fn Feed.clean_session(
  self,
  session: Period,
  halts: [Period],
  factor: OutlierFactor?,
  edit tally: Tally,
) -> List<Series> {
  // No price change, over one tick or many, spans a halt or a session boundary.
  claim every series in result { is_unbroken(series, session, halts) }

  // Every stretch has its series, with all of its changes.
  claim result.size == calendar.stretches(session, halts).size
  claim every i, stretch in calendar.stretches(session, halts) {
    changes_in(result[i]) == @changes(stretch, factor)
  }

  // Each of the session's quotes is counted once, and as halted only if a halt holds it.
  claim tally.total() == old tally.total() + @quotes_in(session).size
  claim tally.in_halt == old tally.in_halt + @count_halted([session], halts)

  stretches = calendar.stretches(session, halts)
  var all_series = List<Series>(), in_halt = @during(session).size
  for at, stretch in stretches {
    invariant all_series.size == at
    invariant every i in 0..at { changes_in(all_series[i]) == @changes(stretches[i], factor) }

    spec cleaned = stretches[..at].sum(done => @quotes_in(done).size)

    invariant tally.total() == old tally.total() + cleaned

    quotes = @during(stretch)
    in_halt -= quotes.size
    all_series.push(cleaning.clean(quotes, factor, edit tally))
  }

  proof counts_add_up(self, stretches)
  prove every quote in @quotes {
    is_within(stretches, quote.time)
      == (session.holds(quote.time) and not is_within(halts, quote.time))
  }

  proof rest_are_halted(@quotes, session, halts, stretches)
  tally.in_halt += in_halt
  all_series
}

// Returns a tally of the quotes that no session holds, to which `clean_session` adds the rest.
pub fn Feed.start_tally(self, sessions: calendar.Sessions) -> Tally {
  claim result.outside_sessions == @quotes.size - @count_within(sessions)
  claim result == Tally { outside_sessions: result.outside_sessions }

  proof counts_add_up(self, sessions)
  Tally { outside_sessions: @size() - sessions.sum(session => @during(session).size) }
}

// The rest of this file proves the claims above.

proof fn filter_is_a_slice(quotes: [Quote], period: Period, first: Int, end: Int) {
  require 0 <= first <= end <= quotes.size
  require every i, quote in quotes { period.holds(quote.time) == (first <= i < end) }
  claim identical(quotes.filter(quote => period.holds(quote.time)), quotes[first..end])

  last = quotes.size - 1
  if last >= 0 {
    filter_is_a_slice(quotes[..last], period, min(first, last), min(end, last))
  }
}

proof fn rest_are_halted(quotes: [Quote], session: Period, halts: [Period], stretches: [Period]) {
  require every quote in quotes {
    is_within(stretches, quote.time)
      == (session.holds(quote.time) and not is_within(halts, quote.time))
  }

  claim quotes.count(quote => session.holds(quote.time))
    == quotes.count(quote => is_within(stretches, quote.time))
      + quotes.count(quote => is_within([session], quote.time) and is_within(halts, quote.time))
}

proof fn last_period_adds(quotes: [Quote], periods: [Period]) {
  require periods.size > 0

  spec earlier = periods[..periods.size - 1]
  spec last = periods[periods.size - 1]

  require every period in earlier { period.end <= last.start }

  claim quotes.count(quote => is_within(periods, quote.time))
    == quotes.count(quote => is_within(earlier, quote.time))
      + quotes.count(quote => last.holds(quote.time))
}

// No quote is in two periods that don't overlap.
pub proof fn counts_add_up(feed: Feed, periods: [Period]) {
  require every i in 1..periods.size { periods[i - 1].end <= periods[i].start }
  claim periods.sum(period => feed.quotes_in(period).size) == feed.count_within(periods)

  if periods.size > 0 {
    counts_add_up(feed, periods[..periods.size - 1])
    last_period_adds(feed.quotes, periods)
  }
}

pub proof fn halted_counts_add_up(feed: Feed, sessions: [Period], halts: [Period]) {
  require every i in 1..sessions.size { sessions[i - 1].end <= sessions[i].start }
  claim sessions.sum(session => feed.count_halted([session], halts))
    == feed.count_halted(sessions, halts)

  if sessions.size > 0 {
    halted_counts_add_up(feed, sessions[..sessions.size - 1], halts)
  }
}
