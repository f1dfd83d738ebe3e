// The report for people to read.
import printf
import time
import unicode
import ./analysis {
  total_open_time, total_outage_time, Analysis, Consistency, FeedOutage, FeedSummary, SessionResult,
  Settings,
}
import ./calendar
import ./estimates { Estimate }
import ./lead { Lead, Point, Verdict }
import ./volatility { Variance }

const missing = "-"

fn duration(nanoseconds: Int) -> Text { "{time.NanoDuration { ns: nanoseconds }}" }

fn ratio(value: F64?) -> Text { value.map(known => known.to_fixed(3)) else missing }

// The square root of a variance of log returns, as a percentage.
fn percent(variance: F64?, places: Int = 3) -> Text {
  known = variance else return missing
  "{(100.0 * known.sqrt()).to_fixed(places)}%"
}

// The first column is for labels, and the rest are for figures.
fn as_table(rows: [List<Text>]) -> Text {
  unicode.format_table(rows, List.filled_by(rows[0].size, i => if i == 0 {
    unicode.Align.left
  } else {
    :right
  }))
}

fn lead_sentence(found: Lead) -> Text {
  match found.verdict {
    :a_leads => "A leads B by {duration(found.peak.shift)}"
    :b_leads => "B leads A by {duration(-found.peak.shift)}"
    :unresolved(doubt) => "unresolved, because {doubt.explanation}"
  }
}

fn consistency_lines(consistency: Consistency) -> Text {
  Consistency { a_leads, b_leads, unresolved, best_shifts } = consistency
  sessions = consistency.sessions().with_noun("session", "sessions")
  var lines = "Consistency: of {sessions}, A leads in {a_leads}, B in {b_leads}, and the lead is unresolved in {unresolved}.\n"
  if best_shifts is some(range) {
    lines.add(
      "Their best shifts run from {duration(range.lowest)} to {duration(range.highest)}, with a median of {duration(range.median)}.\n"
    )
  }

  lines
}

fn settings_lines(analysis: Analysis) -> Text {
  settings = analysis.settings
  exception = if analysis.has_own_uncertainties() { ", unless a session has its own" } else { "" }
  widest = duration(settings.grid.widest())
  "Shifts of up to {widest} each way were tried, in steps of {duration(settings.grid.step)}. A positive one has A first.\n"
    + "The clock uncertainty is {duration(settings.clock_uncertainty)}{exception}.\n"
}

fn correlation_row(label: Str, estimate: Estimate, point: Point) -> List<Text> {
  [
    label,
    duration(point.shift),
    ratio(estimate.correlation(point)),
    ratio(estimate.corrected_correlation(point)),
  ]
}

fn correlation_table(estimate: Estimate) -> Text {
  as_table([
    ["Correlation", "shift", "plain", "without jitter"],
    correlation_row("with no shift", estimate, estimate.unshifted()),
    correlation_row("at the best shift", estimate, estimate.lead.peak),
  ])
}

fn volatility_row(label: Str, variance: Variance, sessions: Int) -> List<Text> {
  [
    label,
    percent(variance.realized / F64(sessions)),
    percent(variance.without_jitter().map(total => total / F64(sessions))),
    percent(variance.measured_jitter(), 5),
    variance.changes.with_commas(),
    variance.two_scale.map(found => "{found.slow_scale} ticks") else missing,
  ]
}

fn volatility_table(estimate: Estimate, sessions: Int) -> Text {
  as_table([
    ["Volatility per session", "realized", "two-scale", "jitter", "changes", "slow scale"],
    volatility_row("A", estimate.a, sessions),
    volatility_row("B", estimate.b, sessions),
  ])
}

table leader(verdict: Verdict) -> Str {
  :a_leads       => "A"
  :b_leads       => "B"
  :unresolved(_) => "unresolved"
}

fn session_row(session: SessionResult, settings: Settings, shows_uncertainty: Bool) -> List<Text> {
  start = calendar.show(session.period.start)
  estimate = session.estimate else return [start, "skipped"]
  var row: List<Text> = [
    start,
    leader(estimate.lead.verdict),
    duration(estimate.lead.peak.shift),
    ratio(estimate.correlation(estimate.lead.peak)),
    ratio(estimate.corrected_correlation(estimate.lead.peak)),
    percent(estimate.a.without_jitter()),
    percent(estimate.b.without_jitter()),
  ]
  if shows_uncertainty { row.push(duration(session.uncertainty(settings))) }
  row
}

fn session_table(analysis: Analysis) -> Text {
  shows_uncertainty = analysis.has_own_uncertainties()
  var header: List<Text> = [
    "Session", "leader", "best shift", "correlation", "without jitter", "two-scale A",
    "two-scale B",
  ]
  if shows_uncertainty { header.push("clock uncertainty") }
  rows =
    analysis.sessions.map(session => session_row(session, analysis.settings, shows_uncertainty))
  as_table([header] + rows)
}

fn outage_line(analysis: Analysis, max_gap: Int) -> Text {
  (in_a, in_b) = (analysis.a.outages.size.with_commas(), analysis.b.outages.size.with_commas())
  taken = duration(total_outage_time(analysis.sessions))
  open = duration(total_open_time(analysis.sessions))
  "Outages of over {duration(max_gap)}: {in_a} in A and {in_b} in B, taking {taken} of {open} of open time.\n"
}

const most_outages_shown = 10

// Outages that are equally long keep their order.
fn outage_table(outages: [FeedOutage]) -> Text {
  longest_first = outages.sorted_by(listed => -listed.outage.length())
  var rows: List<List<Text>> = [["Longest outages", "feed", "length"]]
  for FeedOutage { feed, outage } in longest_first.first_items(most_outages_shown) {
    rows.push([calendar.show(outage.start), feed.label, duration(outage.length())])
  }

  as_table(rows)
}

fn quote_table(a: FeedSummary, b: FeedSummary, shows_outages: Bool) -> Text {
  var counts: List<(Str, Int, Int)> = [
    ("read", a.quotes, b.quotes),
    ("  outside sessions", a.tally.outside_sessions, b.tally.outside_sessions),
    ("  in a halt", a.tally.in_halt, b.tally.in_halt),
    ("  bad price", a.tally.bad_price, b.tally.bad_price),
    ("  crossed", a.tally.crossed, b.tally.crossed),
    ("  wide spread", a.tally.wide_spread, b.tally.wide_spread),
    ("  superseded", a.tally.superseded, b.tally.superseded),
    ("  spike", a.tally.spike, b.tally.spike),
  ]
  if shows_outages {
    counts.push(("  in an outage", a.tally.in_outage, b.tally.in_outage))
  }

  counts.extend([
    ("  unchanged", a.tally.unchanged, b.tally.unchanged),
    ("  used", a.tally.used, b.tally.used),
    ("out of order", a.out_of_order, b.out_of_order),
  ])

  var rows: List<List<Text>> = [["Quotes", "A", "B"]]
  for (label, in_a, in_b) in counts { rows.push([label, in_a.with_commas(), in_b.with_commas()]) }
  as_table(rows)
}

pub fn render(analysis: Analysis, a_name: Str, b_name: Str) -> Text {
  names = printf.replace_control_chars("A is {a_name}, and B is {b_name}.")
  var sections: List<Text> = ["{names}\n"]
  if analysis.overall is some(overall) {
    consistency = analysis.consistency()
    sections.push("Likely lead: {lead_sentence(overall.lead)}.\n{consistency_lines(consistency)}")
    if not analysis.cautions.is_empty() {
      sections.push(analysis.cautions.map(caution => "Caution: {caution.advice}\n").join(""))
    }

    sections.push(settings_lines(analysis))
    sections.push(correlation_table(overall))
    sections.push(volatility_table(overall, consistency.sessions()))
    sections.push(session_table(analysis))
  }

  if analysis.settings.max_gap is some(max_gap) {
    sections.push(outage_line(analysis, max_gap))
    outages = analysis.outages()
    if not outages.is_empty() { sections.push(outage_table(outages)) }
  }

  sections.push(quote_table(analysis.a, analysis.b, analysis.settings.max_gap is not none))
  sections.join("\n")
}
