// The options' defaults, and how a bad one is refused.
import server/scenarios { CommandResult, run_command }
import ../main { Walk, compare, compare_rows, open, refusal, walk_rows, with_tool }

test "by default it tries 100 steps of a millisecond each way" with scenarios {
  with_tool(() => {
    result = run_command("early.csv late.csv --sessions day.csv --clock-uncertainty 0")
    expect result.stdout.contains("Shifts of up to 100ms each way were tried, in steps of 1ms.")
  })
}

test "a bad option is refused" with scenarios {
  with_tool(() => {
    for (options, message) in [
      ("", "--clock-uncertainty is needed"),
      ("--clock-uncertainty 5", "--clock-uncertainty"),
      ("--clock-uncertainty=-1ns", "can't be negative"),
      ("--clock-uncertainty 0 --step 0", "has to be at least 1ns"),
      ("--clock-uncertainty 0 --step 2000000h", "over 292 years"),
      ("--clock-uncertainty 0 --slow-scale 1", "--slow-scale"),
      ("--clock-uncertainty 0 --outlier-factor 0.5", "has to be at least 1"),
    ] {
      result = run_command("early.csv late.csv --sessions day.csv --shifts 5 {options}")
      expect result.exit_code == 2 and result.stdout == ""
      expect result.stderr.contains(message)
    }
  })
}

test "an option that's given twice is refused, so that neither value is ignored" with scenarios {
  with_tool(() => {
    scenarios.write_file("a_halts.csv", "start,end\n{open + 41},{open + 42}\n")
    scenarios.write_file("b_halts.csv", "start,end\n")
    options = "--clock-uncertainty 5ns --halts a_halts.csv"
    for (name, value) in [
      ("--halts", "b_halts.csv"),
      ("--sessions", "day.csv"),
      ("--clock-uncertainty", "0"),
      ("--shifts", "6"),
    ] {
      expect compare("early.csv late.csv", "{options} {name} {value}")
        == refusal("{name} was given twice (see --help)")
    }
  })
}

fn compare_with_shifts(shifts: Int) -> CommandResult {
  walk = Walk { micros: [0, 1734, 2297], cents: [0, -3, -4] }
  compare_rows(walk_rows(walk, 5000), walk_rows(walk, 8000), shifts: shifts)
}

const too_many_shifts = "--shifts must be from 0 to 100000 (see --help)"

test "up to 100000 shifts are tried, and no more" with scenarios {
  with_tool(() => {
    for (shifts, widest) in [(0, "0s"), (100_000, "1m40s")] {
      result = compare_with_shifts(shifts)
      expect result.exit_code == 0 and result.stdout.contains("Shifts of up to {widest} each way")
    }

    expect compare_with_shifts(100_001) == refusal(too_many_shifts)
    expect compare_with_shifts(-1) == refusal(too_many_shifts)
  })
}

// The files are missing, and the step makes the grid too wide, but neither is what's reported.
test "too many shifts are refused first, however many digits they have" with scenarios {
  with_tool(() => {
    for digits in 6..=45 {
      options = "--sessions day.csv --clock-uncertainty 0 --step 24h --shifts {"9".repeat(digits)}"
      expect run_command("x.csv y.csv {options}") == refusal(too_many_shifts)
    }
  })
}
