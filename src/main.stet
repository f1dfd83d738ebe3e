// leadlag A B --sessions FILE --clock-uncertainty TIME
//
// Reads the files, runs the analysis and prints the report. It exits with 1 if there was nothing to
// estimate, with 2 for a mistake in the command line or a file, and with 3 if output was lost.
import cli
import io
import system
import time { NanoDuration }
import ./analysis { Analysis, Settings }
import ./calendar { Period }
import ./cleaning { OutlierFactor }
import ./feed { Feed }
import ./input
import ./json_report
import ./lead { Grid, ShiftCount }
import ./report
import ./uncertainty { Uncertainty }
import ./volatility { SlowScale }

type PositiveTime = NanoDuration where it.ns > 0, "has to be at least 1ns"

// Estimates the volatility and correlation of two markets, and which of them moves first.
data Options {
  a: cli.File,  // the first market's quotes, as CSV with the columns time, bid and ask
  b: cli.File,  // the second market's quotes
  // the trading sessions, as CSV with the columns start, end and optionally clock_uncertainty
  sessions: cli.File,
  halts: cli.File?,  // the halts in either market, as CSV with the columns start and end
  clock_uncertainty: Uncertainty,  // how far apart the feeds' clocks may be, such as 50us
  step: PositiveTime = NanoDuration { ns: 1_000_000 },  // the time from one shift to the next
  shifts: ShiftCount = 100,  // how many shifts to try on each side of zero
  slow_scale: SlowScale?,  // the ticks in the slow scale, in place of the cube root of their number
  outlier_factor: OutlierFactor = 50.0,  // drop spreads and spikes over N times their median
  keep_outliers: Bool,  // keep wide spreads and spikes
  max_gap: PositiveTime?,  // leave out any longer silence in either feed, as an outage
  json: Bool,  // print JSON, which has the correlation at every shift
} where lead.fits_in_shift(step.ns, shifts), "--shifts times --step is over 292 years"

Options is cli.Cli {
  a as "A"
  b as "B"
  clock_uncertainty as "--clock-uncertainty TIME"
  step as "--step TIME"
  outlier_factor as "--outlier-factor N"
  max_gap as "--max-gap TIME"
}

fn Options.settings(self) -> Settings {
  Settings {
    grid: Grid { step: @step.ns, each_way: @shifts },
    clock_uncertainty: @clock_uncertainty.ns,
    slow_scale: @slow_scale,
    outlier_factor: if @keep_outliers { none } else { @outlier_factor },
    max_gap: @max_gap?.ns,
  }
}

data BadFile { message: Text }

// Runs `read`, and puts the file's name in any failure.
fn reading<T: Owned>(
  name: Str,
  read: fn() -> T fails io.Error | input.BadLine | calendar.OverlappingSessions,
) -> T {
  read() catch e {
    fail BadFile {
      message: match e {
        io.Error(reason) => reason.unquoted()
        input.BadLine(bad) => "{name}: line {bad.line}: {bad.problem}"
        calendar.OverlappingSessions(overlap) => "{name}: {overlap}"
      },
    }
  }
}

fn analyze_files(options: Options) -> Analysis {
  sessions = reading(
    options.sessions.text(),
    () => calendar.in_order(input.read_sessions(options.sessions.path())),
  )
  if sessions.is_empty() {
    fail BadFile { message: "{options.sessions.text()}: there are no sessions" }
  }

  var halts = List<Period>()
  if options.halts is some(file) {
    halts = reading(file.text(), () => input.read_halts(file.path()))
  }

  a = Feed(reading(options.a.text(), () => input.read_quotes(options.a.path())))
  b = Feed(reading(options.b.text(), () => input.read_quotes(options.b.path())))
  analysis.analyze(a, b, sessions, halts, options.settings())
}

fn report_error(exit_code: u8, message: Str) -> u8 {
  io.report(exit_code, "leadlag: {system.unquoted_line(message)}")
}

// The library doesn't name an option's range if the number is too long for an Int.
fn report_usage(mistake: cli.Error) -> u8 {
  if mistake.name == "--shifts" and mistake.reason is :invalid {
    return cli.report(cli.invalid("leadlag", "--shifts must be from 0 to {lead.most_shifts}"))
  }

  cli.report(mistake)
}

fn main() -> u8 {
  options = cli.read<Options>("leadlag", reject_repeats: true) catch e { return report_usage(e) }
  found = analyze_files(options) catch e { return report_error(2, e.message) }
  output = if options.json {
    json_report.render(found)
  } else {
    report.render(found, options.a.text(), options.b.text())
  }

  io.with_stdout(print => print(output)) catch e {
    return report_error(3, "the output is incomplete: {e.text()}")
  }

  if found.overall is none {
    return report_error(1, "there's no session in which both feeds' prices change")
  }

  0
}
