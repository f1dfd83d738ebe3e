// A lead has to clear the clock uncertainty by a step, and a caution says when the step is why it
// doesn't.
import json
import server/scenarios
import ../analysis {
  Market, Settings, Showing, Step, UncertainSteps, market_with, overall_of, two_sessions, under,
}
import ../cleaning { Quote }
import ../lead { Grid }
import ../main {
  Walk, compare, compare_rows, lead_line, periods_csv, saved_report, walk_rows, with_tool,
}

test "the market that moves first is named, down to the uncertainty plus a step" with scenarios {
  with_tool(() => {
    expect lead_line(compare("late.csv early.csv")) == "Likely lead: B leads A by 30ns."
    expect lead_line(compare("early.csv late.csv", "--clock-uncertainty 20ns"))
      == "Likely lead: A leads B by 30ns."
    for uncertain in ["20.1ns", "21ns", "30ns"] {
      expect lead_line(compare("early.csv late.csv", "--clock-uncertainty {uncertain}"))
        == "Likely lead: unresolved, because the best shift is within a step of the clock uncertainty."
    }

    expect lead_line(compare("early.csv late.csv", "--clock-uncertainty 31ns"))
      == "Likely lead: unresolved, because the best shift is smaller than the clock uncertainty."
    expect lead_line(compare("early.csv early.csv", "--clock-uncertainty 0"))
      == "Likely lead: unresolved, because the feeds fit best with no shift."
  })
}

test "a lead is unresolved if the uncertainty is larger by any part of a nanosecond"
    with scenarios {
  with_tool(() => {
    expect lead_line(compare("early.csv late.csv", "--clock-uncertainty 30.1ns"))
      == "Likely lead: unresolved, because the best shift is smaller than the clock uncertainty."
  })
}

const first_walk = Walk {
  micros: [
    0, 1734, 2297, 4094, 5791, 6839, 7843, 10062, 12208, 12608, 13515, 15727, 17006, 17143, 19101,
    21051, 23074, 25224, 26655, 26990, 28295, 29294, 31101, 31927, 34082, 34364, 35943, 37529,
    39551, 40797, 40987,
  ],
  cents: [
    0, -3, -4, -3, -6, -9, -12, -15, -16, -14, -15, -12, -15, -13, -11, -12, -11, -9, -10, -13, -14,
    -11, -14, -13, -10, -9, -10, -8, -6, -3, -4,
  ],
}

test "the clock uncertainty plus a step is enough for a lead, and no less is" with scenarios {
  (a, b) = (walk_rows(first_walk, 7000), walk_rows(first_walk, 5000))
  with_tool(() => {
    expect compare_rows(a, b, "--clock-uncertainty 1000us") == saved_report("a_step_clear.txt")
    expect compare_rows(a, b, "--clock-uncertainty 1001us")
      == saved_report("just_within_a_step.txt")
  })
}

test "a clock difference isn't rounded up into a lead" with scenarios {
  (a, b) = (walk_rows(first_walk, 5000), walk_rows(first_walk, 5700))
  with_tool(() => {
    expect compare_rows(a, b, "--clock-uncertainty 1000us") == saved_report("clock_difference.txt")
  })
}

type ClockDifference = Int where -8000 <= it <= 8000

test "a feed never leads its own copy on a clock that's within the uncertainty" (
  difference: ClockDifference,
  step: Step,
) {
  market = market_with([0, 0], 2000)
  restamped = market.a.map(quote => Quote { ..quote, time: quote.time + difference })
  settings = Settings { grid: Grid { step, each_way: 10 }, clock_uncertainty: difference.abs() + 1 }
  analysis = Market { ..market, b: restamped }.analyze(settings)
  expect overall_of(analysis).lead.verdict is :unresolved(_)
  expect analysis.consistency().unresolved == 2
}

const second_walk = Walk {
  micros: [
    0, 1465, 3621, 5417, 5649, 6572, 7867, 9566, 10079, 11845, 13300, 13706, 15497, 16242, 18254,
    20407, 21172,
  ],
  cents: [0, 3, 1, -2, -3, -5, -6, -4, -3, -4, -3, -4, -5, -8, -9, -11, -9],
}

const third_walk = Walk {
  micros: [
    0, 1834, 3600, 4034, 4960, 6136, 8141, 9478, 11333, 12178, 14027, 15658, 17149, 19324, 21415,
    22647, 23548, 24440, 25640, 27074, 28747, 29348, 30596, 30753, 32827, 33762, 34156, 34676,
    36915, 38962, 40775,
  ],
  cents: [
    0, -2, -3, 0, -2, -5, -6, -3, -5, -7, -5, -8, -7, -10, -9, -12, -10, -11, -12, -10, -8, -11,
    -12, -9, -7, -5, -4, -3, -4, -2, -1,
  ],
}

test "a session within a step of the uncertainty is unresolved, and stays in the range"
    with scenarios {
  a = walk_rows(first_walk, 5000) + walk_rows(second_walk, 105_000) + walk_rows(third_walk, 205_000)
  b = walk_rows(first_walk, 8000) + walk_rows(second_walk, 104_000) + walk_rows(third_walk, 208_000)
  with_tool(() => {
    expect compare_rows(a, b, sessions: periods_csv([(0, 100), (100, 200), (200, 300)]))
      == saved_report("one_session_within_a_step.txt")
  })
}

test "a finer step resolves a smaller lead" with scenarios {
  (a, b) = (walk_rows(first_walk, 5000), walk_rows(first_walk, 6000))
  with_tool(() => {
    expect compare_rows(a, b, "--step 250us --clock-uncertainty 500us", shifts: 8)
      == saved_report("finer_step.txt")
  })
}

test "JSON says when a lead is within a step, with that caution and not the one on chance"
    with scenarios {
  with_tool(() => {
    document = json.parse(compare("early.csv late.csv", "--clock-uncertainty 21ns --json").stdout)
    for figures in [document.at("overall"), document.at("sessions").item(0).at("estimate")] {
      expect figures.at("lead").text() == "unresolved"
      expect figures.at("unresolved_because").text() == "within_a_step"
    }

    expect document.at("cautions").json()
      == `["uneven_coverage","step_too_coarse","correlation_beyond_one"]`
  })
}

test "a lead that the grid rounds up past the clock uncertainty is unresolved and flagged" {
  market = market_with([each(4000, -4000)])
  settings = Settings { grid: Grid { step: 5000, each_way: 4 }, clock_uncertainty: 4500 }
  analysis = market.analyze(settings)
  expect overall_of(analysis).lead.peak.shift.abs() == 5000
  expect overall_of(analysis).lead.verdict == :unresolved(:within_a_step)
  expect analysis.cautions == [:step_too_coarse]
  expect market.analyze().cautions == []
}

test "a lead of several steps is flagged if it's within one of the clock uncertainty" {
  expect market_with([2000], 100_000).analyze().cautions == [:step_too_coarse]
  expect market_with([3000], 100_000).analyze().cautions == []
}

test "the step is flagged exactly when it leaves the overall lead unresolved" (
  steps: List<(Showing, Showing)>,
  uncertain_steps: UncertainSteps,
) {
  analysis = two_sessions(steps).analyze(under(uncertain_steps * 1000))
  expect analysis.cautions.has(:step_too_coarse)
    == (analysis.overall?.lead.verdict == :unresolved(:within_a_step))
}
