// The report for programs to read. Instants are text, since many JSON readers would round a number
// of nanoseconds since 1970.
import json { Json }
import ./analysis { Analysis, Consistency, Estimate, FeedSummary, SessionResult }
import ./calendar
import ./lead { Point, Verdict }
import ./ticks { to_variance }
import ./volatility { Variance }

data Report {
  step_ns: Int,
  widest_shift_ns: Int,
  clock_uncertainty_ns: Int,
  cautions: List<Text>,
  consistency: Consistency,
  overall: Figures?,
  sessions: List<Session>,
  a: Quotes,
  b: Quotes,
}

data Quotes { quotes: Int, out_of_order: Int, tally: Counts }

data Counts {
  outside_sessions: Int,
  in_halt: Int,
  bad_price: Int,
  crossed: Int,
  wide_spread: Int,
  superseded: Int,
  spike: Int,
  unchanged: Int,
  used: Int,
}

data Session { start: Text, end: Text, estimate: Figures? }

data Figures {
  lead: Text,
  unresolved_because: Text?,
  best: Correlation,
  unshifted: Correlation,
  a: Variance,
  b: Variance,
  curve: List<Correlation>,
}

data Correlation { shift_ns: Int, covariance: F64, plain: F64, without_jitter: F64? }

Report is Json

table verdict_name(verdict: Verdict) -> Str {
  :a_leads       => "a_leads"
  :b_leads       => "b_leads"
  :unresolved(_) => "unresolved"
}

fn correlation_at(estimate: Estimate, point: Point) -> Correlation {
  Correlation {
    shift_ns: point.shift,
    covariance: to_variance(point.covariance),
    plain: estimate.correlation(point),
    without_jitter: estimate.corrected_correlation(point),
  }
}

fn figures_of(estimate: Estimate) -> Figures {
  Figures {
    lead: verdict_name(estimate.lead.verdict),
    unresolved_because: if estimate.lead.verdict is :unresolved(doubt) { doubt.name } else { none },
    best: correlation_at(estimate, estimate.lead.peak),
    unshifted: correlation_at(estimate, estimate.unshifted()),
    a: estimate.a,
    b: estimate.b,
    curve: estimate.curve.map(point => correlation_at(estimate, point)),
  }
}

fn session_of(session: SessionResult) -> Session {
  Session {
    start: calendar.show(session.period.start),
    end: calendar.show(session.period.end),
    estimate: session.estimate.map(figures_of),
  }
}

fn quotes_of(summary: FeedSummary) -> Quotes {
  tally = summary.tally
  Quotes {
    quotes: summary.quotes,
    out_of_order: summary.out_of_order,
    tally: Counts {
      outside_sessions: tally.outside_sessions,
      in_halt: tally.in_halt,
      bad_price: tally.bad_price,
      crossed: tally.crossed,
      wide_spread: tally.wide_spread,
      superseded: tally.superseded,
      spike: tally.spike,
      unchanged: tally.unchanged,
      used: tally.used,
    },
  }
}

pub fn render(analysis: Analysis) -> Text {
  report = Report {
    step_ns: analysis.settings.grid.step,
    widest_shift_ns: analysis.settings.grid.widest(),
    clock_uncertainty_ns: analysis.settings.clock_uncertainty,
    cautions: analysis.cautions.map(caution => Text(caution.name)),
    consistency: analysis.consistency(),
    overall: analysis.overall.map(figures_of),
    sessions: analysis.sessions.map(session_of),
    a: quotes_of(analysis.a),
    b: quotes_of(analysis.b),
  }

  "{json.encode(report)}\n"
}
