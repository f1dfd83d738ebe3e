// Reads quotes, sessions and halts from CSV files.
part exact_times

import csv
import io
import time
import ./calendar { Period, Session }
import ./cleaning { Quote }
import ./feed { Listing }
import ./ticks { Instant }
import ./uncertainty { RoundedUpTime, Uncertainty, decimal_digits }

pub type Problem =
  | not_csv(csv.ErrorKind)
  | no_header
  | missing_column(Text)
  | repeated_column(Text)
  | not_a_time
  | inexact_time
  | time_out_of_range
  | not_a_price
  | newest_first
  | empty_period
  | not_an_uncertainty
  | negative_uncertainty

Problem is Shown {
  fn text(self) -> Text {
    match self {
      :not_csv(kind) => "{kind.message()}"
      :no_header => "there's no header row"
      :missing_column(name) => "the header has no column named {name}"
      :repeated_column(name) => "the header has more than one column named {name}"
      :not_a_time =>
        "a time has to be whole nanoseconds since 1970, or like 2027-01-04T14:30:00.123456789Z"
      :inexact_time => "a time can't be finer than a nanosecond, or in a leap second"
      :time_out_of_range => "a time has to be from 1970-01-01 to 2262-04-11"
      :not_a_price => "a bid or an ask has to be a number, or empty"
      :newest_first => "this row has the same time as the one above, and the file looks newest first. Give the quotes in the order in which they were sent"
      :empty_period => "the end has to be after the start"
      :not_an_uncertainty =>
        "a clock uncertainty has to be a length of time, such as 50us, or empty"
      :negative_uncertainty => "a clock uncertainty can't be negative"
    }
  }
}

pub data BadLine { line: Int, problem: Problem }

// `Timestamp.parse` would drop a tenth decimal place, and fold a leap second into the next second.
fn is_exact(timestamp: Str) -> Bool {
  proved require time.parsed_timestamp(timestamp) is not none
  claim result == is_whole_nanoseconds(timestamp)

  if timestamp.bytes.slice(17, 19) == "60" { return false }
  if timestamp.get(19) != '.' { return true }
  digits = timestamp.bytes[20..timestamp.skip(20, decimal_digits)]
  digits.size <= 9 or digits[9..].all(digit => digit == '0')
}

fn parse_instant(text: Str) -> Instant {
  // A time is read exactly or refused, and it's refused only if it can't be kept.
  claim if succeeds { exact_nanoseconds(text) is some(exact) and result == exact }
  claim succeeds == (exact_nanoseconds(text) is some(exact) and 0 <= exact < 1 << 63)

  proof timestamp_layout(text)
  if text.parse_digits(10) is some(nanoseconds) { return nanoseconds }
  timestamp = time.Timestamp.parse(text) catch _ { fail Problem.not_a_time }
  if not is_exact(text) { fail Problem.inexact_time }
  (seconds, nanoseconds) = timestamp.to_parts()
  since_1970 = i128(seconds) * 1_000_000_000 + nanoseconds
  if not (0 <= since_1970 <= Int.max_value()) { fail Problem.time_out_of_range }
  Int(since_1970)
}

// An empty side is a real state of a market, so it's left for cleaning to drop and count.
fn parse_price(text: Str) -> F64 {
  if text.is_empty() { return F64.nan() }
  text.to_float() else text.to_inf_or_nan() else fail Problem.not_a_price
}

fn parse_uncertainty(text: Str) -> Int? {
  if text.is_empty() { return none }
  length = RoundedUpTime.read(text) else fail Problem.not_an_uncertainty
  uncertainty = Uncertainty.of(length) else fail Problem.negative_uncertainty
  uncertainty.ns
}

fn find_column(header: [Text], name: Str) -> Int? {
  names = header.map(cell => cell.trim().lower_ascii())
  if names.count(each => each == name) > 1 { fail Problem.repeated_column(name) }
  names.find_where(each => each == name)
}

fn needed_column(header: [Text], name: Str) -> Int {
  find_column(header, name) else fail Problem.missing_column(name)
}

const max_row_bytes = 1 << 20

// Only a column that's read has to have a name of its own, which `find_column` checks.
const dialect = csv.Options {
  header_rules: csv.HeaderRules { duplicate_names: :first },
  max_row_bytes,
}

// Parses each row after the header. `find_columns` gets the header. `parse` gets a row's cells,
// what `find_columns` returned, and the line that the row starts on.
fn read_rows<Columns: Plain, T: Owned>(
  path: Path,
  find_columns: fn([Text]) -> Columns fails Problem,
  parse: fn([Text], Columns, Int) -> T fails Problem,
) -> List<T> {
  var rows = csv.named_line_reader_with(dialect), columns: Columns? = none, parsed = List<T>()
  io.reader(path).each_line(max_row_bytes + "\r\n".size, line => {
    outcome = rows.add_line(line)
    if outcome is :invalid(kind) {
      fail BadLine { line: rows.error_line(), problem: :not_csv(kind) }
    }

    {
      if columns is none and not rows.names.is_empty() { columns = find_columns(rows.names) }
      if outcome is :row {
        found = columns else panic("the header comes before any row")
        parsed.push(parse(rows.row, found, rows.line))
      }
    } catch problem {
      fail BadLine { line: rows.line, problem }
    }
  }) catch io.Error { reason: :too_large, line_number, .. } {
    fail BadLine { line: line_number, problem: :not_csv(:row_too_long) }
  }

  if rows.end() is :invalid(kind) {
    fail BadLine { line: rows.error_line(), problem: :not_csv(kind) }
  }

  if columns is none { fail BadLine { line: 1, problem: :no_header } }
  parsed
}

data QuoteColumns { time: Int, bid: Int, ask: Int }

fn quote_columns(header: [Text]) -> QuoteColumns {
  QuoteColumns {
    time: needed_column(header, "time"),
    bid: needed_column(header, "bid"),
    ask: needed_column(header, "ask"),
  }
}

fn parse_quote(cells: [Text], at: QuoteColumns) -> Quote {
  Quote {
    time: parse_instant(cells[at.time].trim()),
    bid: parse_price(cells[at.bid].trim()),
    ask: parse_price(cells[at.ask].trim()),
  }
}

// Cleaning keeps the last row at each instant. In a file that's newest first that may be the oldest
// quote, and nothing in the file says whether it is.
pub fn read_quotes(path: Path) -> Listing {
  var time_above: Instant? = none, first_tied_line: Int? = none
  quotes = read_rows(path, quote_columns, (cells, at, line) => {
    quote = parse_quote(cells, at)
    if quote.time == time_above and first_tied_line is none { first_tied_line = line }
    time_above = quote.time
    quote
  })

  listing = Listing(quotes)
  if listing.back > listing.forward and first_tied_line is some(line) {
    fail BadLine { line, problem: :newest_first }
  }

  listing
}

data PeriodColumns { start: Int, end: Int }

fn period_columns(header: [Text]) -> PeriodColumns {
  PeriodColumns { start: needed_column(header, "start"), end: needed_column(header, "end") }
}

fn parse_period(cells: [Text], at: PeriodColumns) -> Period {
  start = parse_instant(cells[at.start].trim())
  end = parse_instant(cells[at.end].trim())
  if end <= start { fail Problem.empty_period }
  Period { start, end }
}

pub fn read_halts(path: Path) -> List<Period> {
  read_rows(path, period_columns, (cells, at, _) => parse_period(cells, at))
}

data SessionColumns { period: PeriodColumns, clock_uncertainty: Int? }

fn session_columns(header: [Text]) -> SessionColumns {
  SessionColumns {
    period: period_columns(header),
    clock_uncertainty: find_column(header, "clock_uncertainty"),
  }
}

fn parse_session(cells: [Text], at: SessionColumns) -> Session {
  period = parse_period(cells, at.period)
  column = at.clock_uncertainty else return Session { period }
  Session { period, clock_uncertainty: parse_uncertainty(cells[column].trim()) }
}

pub fn read_sessions(path: Path) -> List<Session> {
  read_rows(path, session_columns, (cells, at, _) => parse_session(cells, at))
}
