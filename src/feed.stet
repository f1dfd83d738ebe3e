// One market's quotes, and which of them pass cleaning in each stretch.
import ./calendar { Period, is_within }
import ./cleaning { OutlierFactor, Quote, Tally }
import ./ticks { Series, Tick }

// Quotes in the order that they were listed.
pub type Listing {
  pub readonly quotes: List<Quote>,
  pub readonly forward: Int,  // how many are later than the one above
  pub readonly back: Int,     // how many are earlier than the one above
}
  claim @back > 0 or every i in 1..@quotes.size { @quotes[i - 1].time <= @quotes[i].time }

pub fn Listing.new(take quotes: List<Quote>) -> Listing {
  claim identical(result.quotes, old quotes)

  var forward = 0, back = 0
  for i in 1..quotes.size {
    if quotes[i].time > quotes[i - 1].time { forward += 1 }
    if quotes[i].time < quotes[i - 1].time { back += 1 }
  }

  Listing { quotes, forward, back }
}

pub type Feed {
  pub readonly quotes: List<Quote>,
  pub readonly out_of_order: Int,  // how many quotes were listed straight after a later one
}
  claim every i in 1..@quotes.size { @quotes[i - 1].time <= @quotes[i].time }

// Quotes at the same instant stay in the order that they were listed.
pub fn Feed.new(take listing: Listing) -> Feed {
  claim is_permutation(result.quotes, old listing.quotes)
  claim identical(result.quotes, old listing.quotes)
    or keeps_ties(result.quotes, old listing.quotes, (a, b) => a.time < b.time)

  out_of_order = listing.back
  var quotes = take listing.quotes
  if out_of_order > 0 { quotes.sort_by_int(quote => quote.time) }
  Feed { quotes, out_of_order }
}

pub fn Feed.size(self) -> Int { @quotes.size }

pub spec fn Feed.quotes_in(self, period: Period) -> [Quote] {
  claim result.size <= @quotes.size

  @quotes.filter(quote => period.holds(quote.time))
}

pub spec fn Feed.count_within(self, periods: [Period]) -> Int {
  @quotes.count(quote => is_within(periods, quote.time))
}

pub spec fn Feed.count_halted(self, sessions: [Period], halts: [Period]) -> Int {
  @quotes.count(quote => is_within(sessions, quote.time) and is_within(halts, quote.time))
}

// The quotes of one stretch that pass cleaning.
pub spec fn Feed.passed(self, stretch: Period, factor: OutlierFactor?) -> [Tick] {
  opaque
  cleaning.passing(@quotes_in(stretch), factor)
}

fn Feed.during(self, period: Period) -> [Quote] {
  claim every quote in result { period.start <= quote.time < period.end }
  claim identical(result, @quotes_in(period))

  first = @quotes.partition_point(quote => quote.time < period.start)
  end = @quotes.partition_point(quote => quote.time < period.end)
  proof filter_is_a_slice(@quotes, quote => period.holds(quote.time), first, end)
  @quotes[first..end]
}

// Returns the quotes of one stretch that pass cleaning, and counts the rest.
pub fn Feed.clean(self, stretch: Period, factor: OutlierFactor?, edit tally: Tally) -> Series {
  claim result == @passed(stretch, factor)
  claim every tick in result { stretch.holds(tick.time) }
  claim tally.total() == old tally.total() + @quotes_in(stretch).size - result.size

  passed = cleaning.apply_rules(@during(stretch), factor, edit tally)
  passed  // allow(slow-guard): checking the order takes one pass, and the scan takes hundreds
}

// Counts the session's quotes that none of its stretches holds.
pub fn Feed.count_between(self, stretches: [Period], session: Period) -> Int {
  claim result == @quotes_in(session).size - stretches.sum(stretch => @quotes_in(stretch).size)

  @during(session).size - stretches.sum(stretch => @during(stretch).size)
}

// Returns a tally of the quotes that no session holds, to which cleaning adds the rest.
pub fn Feed.start_tally(self, sessions: [Period]) -> Tally {
  proved require every i in 1..sessions.size { sessions[i - 1].end <= sessions[i].start }
  claim result.outside_sessions == @quotes.size - @count_within(sessions)
  claim result == Tally { outside_sessions: result.outside_sessions }

  proof counts_add_up(self, sessions)
  Tally { outside_sessions: @size() - sessions.sum(session => @during(session).size) }
}

// The rest of this file proves the claims above.

pub proof fn filter_is_a_slice<T: Exact>(items: [T], is_kept: fn(T) -> Bool, first: Int, end: Int) {
  require 0 <= first <= end <= items.size
  require every i, item in items { is_kept(item) == (first <= i < end) }
  claim identical(items.filter(is_kept), items[first..end])

  last = items.size - 1
  if last >= 0 {
    filter_is_a_slice(items[..last], is_kept, min(first, last), min(end, last))
  }
}

pub proof fn rest_are_halted(feed: Feed, session: Period, halts: [Period], stretches: [Period]) {
  require every i in 1..stretches.size { stretches[i - 1].end <= stretches[i].start }
  require every quote in feed.quotes {
    is_within(stretches, quote.time)
      == (session.holds(quote.time) and not is_within(halts, quote.time))
  }

  claim feed.quotes_in(session).size
    == stretches.sum(stretch => feed.quotes_in(stretch).size) + feed.count_halted([session], halts)

  counts_add_up(feed, stretches)
}

proof fn last_period_adds(quotes: [Quote], periods: [Period]) {
  require periods.size > 0

  spec earlier = periods[..periods.size - 1]
  spec last = periods[periods.size - 1]

  require every period in earlier { period.end <= last.start }

  claim quotes.count(quote => is_within(periods, quote.time))
    == quotes.count(quote => is_within(earlier, quote.time))
      + quotes.count(quote => last.holds(quote.time))
}

// No quote is in two periods that don't overlap.
pub proof fn counts_add_up(feed: Feed, periods: [Period]) {
  require every i in 1..periods.size { periods[i - 1].end <= periods[i].start }
  claim periods.sum(period => feed.quotes_in(period).size) == feed.count_within(periods)

  if periods.size > 0 {
    counts_add_up(feed, periods[..periods.size - 1])
    last_period_adds(feed.quotes, periods)
  }
}

pub proof fn halted_counts_add_up(feed: Feed, sessions: [Period], halts: [Period]) {
  require every i in 1..sessions.size { sessions[i - 1].end <= sessions[i].start }
  claim sessions.sum(session => feed.count_halted([session], halts))
    == feed.count_halted(sessions, halts)

  if sessions.size > 0 {
    halted_counts_add_up(feed, sessions[..sessions.size - 1], halts)
  }
}
