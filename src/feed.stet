// One market's quotes, and the series that they give for each session.
import ./calendar { Period }
import ./cleaning { OutlierFactor, Quote, Tally }
import ./ticks { Series, Tick }

pub type Feed {
  quotes: List<Quote>,
  pub readonly out_of_order: Int,  // how many quotes were listed straight after a later one
}
  claim every i in 1..@quotes.size { @quotes[i - 1].time <= @quotes[i].time }

// Takes the quotes as they were listed. Those at the same instant stay in that order.
pub fn Feed.new(take quotes: List<Quote>) -> Feed {
  var out_of_order = 0
  for i in 1..quotes.size {
    if quotes[i].time < quotes[i - 1].time { out_of_order += 1 }
  }

  if out_of_order > 0 { quotes.sort_by_int(quote => quote.time) }
  Feed { quotes, out_of_order }
}

pub fn Feed.size(self) -> Int { @quotes.size }

fn Feed.during(self, period: Period) -> [Quote] {
  claim every quote in result { period.start <= quote.time < period.end }

  first = @quotes.partition_point(quote => quote.time < period.start)
  end = @quotes.partition_point(quote => quote.time < period.end)
  @quotes[first..end]
}

// Whether the market was open at every instant from a series' first tick to its last.
spec fn is_unbroken(series: [Tick], session: Period, halts: [Period]) -> Bool {
  every from in series {
    every to in series {
      session.start <= from.time
        and to.time < session.end
        and every halt in halts { to.time < halt.start or halt.end <= from.time }
    }
  }
}

// Returns a series for each of the session's stretches. They're the same stretches for every feed.
pub fn Feed.clean_session(
  self,
  session: Period,
  halts: [Period],
  factor: OutlierFactor?,
  edit tally: Tally,
) -> List<Series> {
  // No price change, over one tick or many, spans a halt or a session boundary.
  claim every series in result { is_unbroken(series, session, halts) }

  var all_series = List<Series>(), in_halt = @during(session).size
  for stretch in calendar.stretches(session, halts) {
    quotes = @during(stretch)
    in_halt -= quotes.size
    all_series.push(cleaning.clean(quotes, factor, edit tally))
  }

  tally.in_halt += in_halt
  all_series
}

// Returns a tally of the quotes that no session holds, to which `clean_session` adds the rest.
pub fn Feed.start_tally(self, sessions: calendar.Sessions) -> Tally {
  Tally { outside_sessions: @size() - sessions.sum(session => @during(session).size) }
}
