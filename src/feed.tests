test "quotes are put in order, and those at one instant keep theirs" {
  times = [5, 3, 5, 3, 4]
  quotes = List.filled_by(5, i => Quote { time: times[i], bid: F64(i + 1), ask: F64(i + 1) })
  feed = Feed(Listing(quotes))
  expect feed.out_of_order == 2
  expect feed.quotes.map(quote => quote.bid) == [2.0, 4.0, 5.0, 1.0, 3.0]
}
