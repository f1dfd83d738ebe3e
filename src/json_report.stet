// The report for programs to read. Instants are text, since many JSON readers would round a number
// of nanoseconds since 1970.
import json { Json }
import ./analysis {
  Analysis, Consistency, FeedOutage, FeedSummary, SessionResult, total_open_time, total_outage_time,
}
import ./calendar
import ./estimates { Estimate }
import ./lead { Point, Verdict }
import ./ticks { to_variance }
import ./volatility { Variance }

// Without --max-gap, everything about outages is none, and so is left out.
data Report {
  step_ns: Int,
  widest_shift_ns: Int,
  clock_uncertainty_ns: Int,
  max_gap_ns: Int?,
  open_ns: Int?,
  outage_ns: Int?,
  cautions: List<Text>,
  consistency: Consistency,
  overall: Figures?,
  sessions: List<Session>,
  outages: List<Outage>?,
  a: Quotes,
  b: Quotes,
}

data Quotes { quotes: Int, out_of_order: Int, tally: Counts }

data Counts {
  outside_sessions: Int,
  in_halt: Int,
  bad_price: Int,
  crossed: Int,
  wide_spread: Int,
  superseded: Int,
  spike: Int,
  in_outage: Int?,
  unchanged: Int,
  used: Int,
}

data Session {
  start: Text,
  end: Text,
  clock_uncertainty_ns: Int?,
  outage_ns: Int?,
  estimate: Figures?,
}

data Outage { feed: Text, start: Text, end: Text }

data Figures {
  lead: Text,
  unresolved_because: Text?,
  best: Correlation,
  unshifted: Correlation,
  a: Variance,
  b: Variance,
  curve: List<Correlation>,
}

data Correlation { shift_ns: Int, covariance: F64, plain: F64, without_jitter: F64? }

Report is Json

table verdict_name(verdict: Verdict) -> Str {
  :a_leads       => "a_leads"
  :b_leads       => "b_leads"
  :unresolved(_) => "unresolved"
}

fn correlation_at(estimate: Estimate, point: Point) -> Correlation {
  Correlation {
    shift_ns: point.shift,
    covariance: to_variance(point.covariance),
    plain: estimate.correlation(point),
    without_jitter: estimate.corrected_correlation(point),
  }
}

fn figures_of(estimate: Estimate) -> Figures {
  Figures {
    lead: verdict_name(estimate.lead.verdict),
    unresolved_because: if estimate.lead.verdict is :unresolved(doubt) { doubt.name } else { none },
    best: correlation_at(estimate, estimate.lead.peak),
    unshifted: correlation_at(estimate, estimate.unshifted()),
    a: estimate.a,
    b: estimate.b,
    curve: estimate.curve.map(point => correlation_at(estimate, point)),
  }
}

fn session_of(session: SessionResult, shows_outages: Bool) -> Session {
  Session {
    start: calendar.show(session.period.start),
    end: calendar.show(session.period.end),
    clock_uncertainty_ns: session.own_uncertainty,
    outage_ns: if shows_outages { session.outage_time } else { none },
    estimate: session.estimate.map(figures_of),
  }
}

fn outage_of(listed: FeedOutage) -> Outage {
  Outage {
    feed: listed.feed.name,
    start: calendar.show(listed.outage.start),
    end: calendar.show(listed.outage.end),
  }
}

fn quotes_of(summary: FeedSummary, shows_outages: Bool) -> Quotes {
  tally = summary.tally
  Quotes {
    quotes: summary.quotes,
    out_of_order: summary.out_of_order,
    tally: Counts {
      outside_sessions: tally.outside_sessions,
      in_halt: tally.in_halt,
      bad_price: tally.bad_price,
      crossed: tally.crossed,
      wide_spread: tally.wide_spread,
      superseded: tally.superseded,
      spike: tally.spike,
      in_outage: if shows_outages { tally.in_outage } else { none },
      unchanged: tally.unchanged,
      used: tally.used,
    },
  }
}

pub fn render(analysis: Analysis) -> Text {
  shows_outages = analysis.settings.max_gap is not none
  report = Report {
    step_ns: analysis.settings.grid.step,
    widest_shift_ns: analysis.settings.grid.widest(),
    clock_uncertainty_ns: analysis.settings.clock_uncertainty,
    max_gap_ns: analysis.settings.max_gap,
    open_ns: if shows_outages { total_open_time(analysis.sessions) } else { none },
    outage_ns: if shows_outages { total_outage_time(analysis.sessions) } else { none },
    cautions: analysis.cautions.map(caution => Text(caution.name)),
    consistency: analysis.consistency(),
    overall: analysis.overall.map(figures_of),
    sessions: analysis.sessions.map(session => session_of(session, shows_outages)),
    outages: if shows_outages { analysis.outages().map(outage_of) } else { none },
    a: quotes_of(analysis.a, shows_outages),
    b: quotes_of(analysis.b, shows_outages),
  }

  "{json.encode(report)}\n"
}
