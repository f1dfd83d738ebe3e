import system { FakeDisk }
import ./feed { Feed }

with Fs, Disk, FileInfo, FileControl = FakeDisk.new()

fn quotes_in(text: [u8]) -> List<Quote> {
  io.save("in.csv", text)
  read_quotes("in.csv").quotes
}

fn halts_in(text: Str) -> List<Period> {
  io.save("in.csv", text)
  read_halts("in.csv")
}

fn sessions_in(text: Str) -> List<Session> {
  io.save("in.csv", text)
  read_sessions("in.csv")
}

// Reads the text as either kind of file.
fn periods_in(text: Str) -> List<Period> {
  if each(true, false) { halts_in(text) } else { calendar.periods_of(sessions_in(text)) }
}

test "a time keeps its last nanosecond, in either form" {
  expect parse_instant("1799073000123456789") == 1_799_073_000_123_456_789
  expect parse_instant("2027-01-04T14:30:00.123456789Z") == 1_799_073_000_123_456_789
  expect parse_instant("2027-01-04 09:30:00.123456789000-05:00") == 1_799_073_000_123_456_789
  expect parse_instant("2262-04-11T23:47:16.854775807Z") == Int.max_value()
}

test "any instant reads back" (instant: Instant) {
  expect parse_instant("{instant}") == instant
  expect parse_instant(calendar.show(instant)) == instant
}

test "any instant reads back from a file, at any offset" (instant: Instant, offset: time.Offset) {
  text = time.Timestamp.from_nanos(instant).format_with_offset(offset)
  quotes = quotes_in("time,bid,ask\n{text},1,2\n{instant},1,2\n")
  expect quotes.map(quote => quote.time) == [instant, instant]
  if instant > 0 {
    expect periods_in("end,start\n {text} , {instant - 1} \n")
      == [Period { start: instant - 1, end: instant }]
  }
}

test "a digit past the ninth is refused, however far out it is" {
  zeros = "0".repeat(each(9, 10, 30))
  offset = each("Z", "z", "+00", "+0000", "-00:00")
  expect parse_instant("1970-01-01t00:00:01.{zeros}0{offset}") == 1_000_000_000
  expect parse_instant("1970-01-01t00:00:01.{zeros}10{offset}") fails :inexact_time
}

test "a leap second is refused in local time too" {
  expect parse_instant("2016-12-31T18:59:60-05:00") fails :inexact_time
}

test "a time that can't be kept exactly is refused" {
  expect parse_instant(
    each("2027-01-04T14:30:00.1234567891Z", "2016-12-31T23:59:60.5Z")
  ) fails :inexact_time
  expect parse_instant(
    each("1969-12-31T23:59:59.999999999Z", "2262-04-11T23:47:16.854775808Z")
  ) fails :time_out_of_range
  expect parse_instant(
    each("", "-1", "1.799e18", "1799073000.5", "9223372036854775808", "2027-01-04T14:30:00")
  ) fails :not_a_time
}

test "columns are found by name, among others" {
  text = "\u{feff}Ask,venue, TIME ,bid\r\n\r\n2.5,\"X,\nY\", 7 ,1.5\r\n4,Z,8,3"
  expect quotes_in(text)
    == [Quote { time: 7, bid: 1.5, ask: 2.5 }, Quote { time: 8, bid: 3.0, ask: 4.0 }]
}

test "other columns may share a name" {
  expect quotes_in("time,bid,size,ask,size\n7,1,100,2,300\n")
    == [Quote { time: 7, bid: 1.0, ask: 2.0 }]
}

test "a space before a quoted cell is refused" {
  expect quotes_in("time,bid,ask\n7, \"1\" ,2\n") fails BadLine {
    line: 2,
    problem: :not_csv(:bare_quote),
  }
}

table OtherCell | written: Str {
  empty         | ""
  word          | "size"
  padded        | " size\t"
  quoted        | `"a,""b"""`
}

// Each other column has its place, its name and its cell.
test "other columns make no difference, wherever they are" (
  others: List<(u8, OtherCell, OtherCell)>,
) {
  var header: List<Text> = ["time", "bid", "ask", "start", "end"]
  var row: List<Text> = ["7", "1", "2", "3", "4"]
  for (place, name, cell) in others {
    at = Int(place) % (header.size + 1)
    header.insert(at, name.written)
    row.insert(at, cell.written)
  }

  text = "{header.join(",")}\n{row.join(",")}\n"
  expect quotes_in(text) == [Quote { time: 7, bid: 1.0, ask: 2.0 }]
  expect periods_in(text) == [Period { start: 3, end: 4 }]
}

type LineEnd = lf | crlf | blank_line

table text_of(end: LineEnd) -> Str {
  :lf         => "\n"
  :crlf       => "\r\n"
  :blank_line => "\n\n"
}

test "every row becomes one quote, even a repeated one or the last" (
  rows: List<(Instant, u8, u8, LineEnd)>,
  last_end: LineEnd?,
) {
  var text = "time,bid,ask", expected = List<Quote>()
  for (instant, bid, ask, end) in rows + rows.reversed() {
    text.add("{text_of(end)} {instant} , {bid} , {ask} ")
    expected.push(Quote { time: instant, bid: F64(bid), ask: F64(ask) })
  }

  if last_end is some(end) { text.add(text_of(end)) }
  expect quotes_in(text) == expected
}

test "a row with no time is refused, and not skipped" {
  expect quotes_in("time,bid,ask\n{each(",,", ",1,2", "#1,1,2")}\n") fails BadLine {
    line: 2,
    problem: :not_a_time,
  }
}

test "a missing side is left for cleaning" {
  quote = quotes_in("time,bid,ask\n1,,NaN\n")[0]
  expect quote.bid.is_nan() and quote.ask.is_nan()
}

test "a mistake is reported with its line" {
  expect quotes_in("") fails BadLine { line: 1, problem: :no_header }
  expect quotes_in("time,bid\n") fails BadLine { line: 1, problem: :missing_column("ask") }
  expect quotes_in("time,bid,ask,{each("bid", "Bid")}\n") fails BadLine {
    line: 1,
    problem: :repeated_column("bid"),
  }

  expect quotes_in("time,bid,ask\n1,2,3\n\n2,x,3\n") fails BadLine {
    line: 4,
    problem: :not_a_price,
  }

  expect quotes_in("time,bid,ask\n1,2\n") fails BadLine {
    line: 2,
    problem: :not_csv(:wrong_cell_count),
  }

  expect quotes_in("time,bid,ask\n1,2,\"3\n") fails BadLine {
    line: 2,
    problem: :not_csv(:unclosed_quote),
  }
}

test "a row may take 1 MiB, besides its line break" {
  row = "1,2,3".pad_end(1 << 20)
  end = each("\n", "\r\n")
  expect quotes_in("time,bid,ask\n{row}{end}").size == 1
  expect quotes_in("time,bid,ask\n{row} {end}") fails BadLine {
    line: 2,
    problem: :not_csv(:row_too_long),
  }
}

test "a period has to have some length" {
  expect periods_in("start,end\n") == []
  expect periods_in("start,end\n1,2\n") == [Period { start: 1, end: 2 }]
  expect periods_in("start,end\n2,2\n") fails BadLine { line: 2, problem: :empty_period }
}

test "a damaged file is read or refused" (position: u16, new_byte: u8?) {
  var text = copy "time,bid,ask\n2027-01-04T14:30:00.1234567890+01:00,1e2,\"100.5\"\n17,,2\n".bytes
  at = Int(position) % text.size
  if new_byte is some(byte) { text[at] = byte } else { text.truncate(at) }
  _ = quotes_in(text) catch BadLine(bad) { expect 1 <= bad.line <= 4 }
}

fn uncertainties_in(text: Str) -> List<Int?> {
  sessions_in(text).map(session => session.clock_uncertainty)
}

test "a session's clock uncertainty is rounded up, and may be zero, empty or missing" {
  rows = "3ms,1,2\n 1.0000001ms ,2,3\n0,3,4\n\"0ns\",4,5\n,5,6\n ,6,7\n"
  expect uncertainties_in("{each("clock_uncertainty", " Clock_UNCERTAINTY ")},start,end\n{rows}")
    == [3_000_000, 1_000_001, 0, 0, none, none]
  expect uncertainties_in("start,end,uncertainty\n1,2,3ms\n") == [none]
}

test "a session's clock uncertainty is refused if it's negative or can't be read" {
  above = "start,end,clock_uncertainty\n1,2,1ms\n"
  for cell in ["-1ms", "-0.1ns"] {
    expect sessions_in("{above}2,3,{cell}\n") fails BadLine {
      line: 3,
      problem: :negative_uncertainty,
    }
  }

  for cell in ["soon", "5", "1 ms", "NaN", "9223372036854775807.5ns"] {
    expect sessions_in("{above}2,3,{cell}\n") fails BadLine {
      line: 3,
      problem: :not_an_uncertainty,
    }
  }
}

test "the column of clock uncertainties can't be there twice, except among halts, which ignore it" {
  header = "start,end,clock_uncertainty,{each("clock_uncertainty", " Clock_Uncertainty")}\n"
  expect sessions_in(header) fails BadLine {
    line: 1,
    problem: :repeated_column("clock_uncertainty"),
  }

  expect halts_in("{header}1,2,unknown,-1ms\n") == [Period { start: 1, end: 2 }]
}

// There are few, so that rows often share one.
type SmallTime = Int where 0 <= it <= 4

// Each row is a time and a bid.
fn file_of(rows: [(SmallTime, Int)]) -> Text {
  "time,bid,ask\n" + rows.map(((instant, bid)) => "{instant},{bid},{bid}\n").join("")
}

// A file with a single instant shows no direction, but it has no price change either.
test "a feed that's listed newest first is refused, or read as it was sent" (
  times: List<SmallTime>,
) {
  rising = times.sorted()
  if rising.first() == rising.last() { return }
  sent = List.filled_by(rising.size, i => (rising[i], i))
  read = quotes_in(file_of(sent.reversed())) catch BadLine(_) { return }
  expect Feed(Listing(read)).quotes == quotes_in(file_of(sent))
}

test "rows are refused exactly when more go back than forward and one ties, at the first that does" (
  times: List<SmallTime>,
) {
  moves = List.filled_by(max(times.size - 1, 0), i => Int(times[i + 1]) - times[i])
  text = file_of(times.map(instant => (instant, 1)))
  if moves.count(move => move < 0) > moves.count(move => move > 0) and moves.find(0) is some(at) {
    _ = quotes_in(text) catch BadLine(bad) {
      expect bad == BadLine { line: at + 3, problem: :newest_first }
      return
    }

    panic("the file was accepted")
  }

  expect quotes_in(text).map(quote => quote.time) == times.map(instant => Instant(instant))
}

test "the line of the first tie allows for blank lines and cells that span lines" {
  text = "time,bid,ask,note\n9,1,2,\"a\nb\"\n\n9,,,\n8,1,2,\n8,1,2,\n"
  expect quotes_in(text) fails BadLine { line: 5, problem: :newest_first }
}

test "sessions and halts may be newest first, ties and all" {
  expect periods_in("start,end\n5,6\n5,6\n3,4\n").size == 3
}
