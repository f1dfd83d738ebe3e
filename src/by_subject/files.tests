// Which files are read, and how the others are refused.
import server/scenarios { run_command }
import ../main {
  compare, compare_rows, late_fall, late_rise, open, quote_rows, refusal, saved_report, with_tool,
}

test "times may have any offset, and columns and rows any order" with scenarios {
  a = """
    Ask,venue,Time,Bid
    90.02,"X,Y",2027-01-04T09:29:59.999-05:00,90.00
    100.01,"X,Y",2027-01-04T09:30:00.005-05:00,99.99
    100.51,"X,Y",2027-01-04T09:30:00.011-05:00,100.49
    100.01,"X,Y",2027-01-04T09:30:00.010-05:00,99.99
    100.51,"X,Y",2027-01-04T09:30:00.020-05:00,100.49
    110.02,"X,Y",2027-01-04T09:30:00.100-05:00,110.00

    """
  b = late_fall.rows()
  sessions = "end,start\n2027-01-04T15:30:00.100+01:00,2027-01-04T14:30:00Z\n"
  with_tool(() => {
    scenarios.write_file("a.csv", a)
    scenarios.write_file("b.csv", "time,bid,ask\n{b}")
    scenarios.write_file("sessions.csv", sessions)
    expect run_command("a.csv b.csv --sessions sessions.csv --clock-uncertainty 500us --shifts 5")
      == saved_report("times_with_offsets.txt")
  })
}

test "a bad file is named, and nothing is reported" with scenarios {
  with_tool(() => {
    expect compare("early.csv x.csv") == refusal("x.csv: no such file or folder")
    scenarios.write_file("x.csv", "time,bid,ask\n1,2,3\n2,two,3\n")
    expect compare("early.csv x.csv")
      == refusal("x.csv: line 3: a bid or an ask has to be a number, or empty")
    scenarios.write_file("day.csv", "start,end\n")
    expect compare("early.csv late.csv") == refusal("day.csv: there are no sessions")
    scenarios.write_file("day.csv", "start,end\n0,10\n9,20\n")
    expect compare("early.csv late.csv") == refusal(
      "day.csv: the sessions that start at 1970-01-01T00:00:00Z and 1970-01-01T00:00:00.000000009Z overlap"
    )
  })
}

test "a time that would have to be rounded stops the run, in any file" with scenarios {
  inexact = "2027-01-04T14:30:00.0000000001Z"
  name = each("early.csv", "late.csv", "day.csv", "halts.csv")
  with_tool(() => {
    scenarios.write_file("halts.csv", "start,end\n")
    scenarios.write_file(name, "time,bid,ask,start,end\n{inexact},1,2,0,{inexact}\n")
    expect compare("early.csv late.csv", "--clock-uncertainty 5ns --halts halts.csv")
      == refusal("{name}: line 2: a time can't be finer than a nanosecond, or in a leap second")
  })
}

test "a file that's newest first is refused if two rows share an instant, and only then"
    with scenarios {
  tied = quote_rows([(20, 10_049), (11, 10_049), (11, 9999), (10, 9999), (5, 9999)], 2)
  untied = quote_rows([(20, 10_049), (11, 10_049), (10, 9999), (5, 9999)], 2)
  problem = "line 4: this row has the same time as the one above, and the file looks newest first. "
    + "Give the quotes in the order in which they were sent"
  with_tool(() => {
    expect compare_rows(tied, late_rise.rows()) == refusal("a.csv: {problem}")
    expect compare_rows(late_rise.rows(), tied, "--clock-uncertainty 500us --json")
      == refusal("b.csv: {problem}")
    expect compare_rows(untied, late_rise.rows()) == saved_report("reversed_without_ties.txt")
  })
}

type Offset = Int where 0 <= it <= 60

fn csv_of(rows: [(Offset, F64)]) -> Text {
  "time,bid,ask\n" + rows.map(((offset, price)) => "{open + offset},{price},{price}\n").join("")
}

fn is_newest_first(rows: [(Offset, F64)]) -> Bool {
  moves = List.filled_by(max(rows.size - 1, 0), i => Int(rows[i + 1].0) - rows[i].0)
  moves.has(0) and moves.count(move => move < 0) > moves.count(move => move > 0)
}

test "any prices give a report, unless they're newest first" (
  a: List<(Offset, F64)>,
  b: List<(Offset, F64)>,
  as_json: Bool,
) with scenarios {
  with_tool(() => {
    scenarios.write_file("a.csv", csv_of(a))
    scenarios.write_file("b.csv", csv_of(b))
    result =
      compare("a.csv b.csv", "--clock-uncertainty 15ns {if as_json { "--json" } else { "" }}")
    if is_newest_first(a) or is_newest_first(b) {
      expect result.exit_code == 2
        and result.stdout == ""
        and result.stderr.contains("newest first")
      return
    }

    has_estimate = result.stdout.contains(if as_json { `"overall"` } else { "Likely lead" })
    expect result.exit_code == if has_estimate { 0 } else { 1 }
    expect not ["NaN", "inf", "null"].any(word => result.stdout.contains(word))
  })
}
