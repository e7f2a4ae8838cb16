// parked.csv, and the time that it takes out of working hours.

import server/scenarios { CommandResult, run_command, write_file }
import ./helpers {
  cycles_header, forecast_of, log_lines, morning, needs_timestamp, printed, refused, run_plan,
  task_row, with_joints, with_site, write_log, write_plan, write_rows,
}

// Runs a test's commands beside a site whose arms cut for ten seconds on two mornings. Each joint
// has the range of its swing, and the elbows log three minutes of noise in the night between.
fn with_noisy_night(joints: [(Str, Str, Int)], scene: fn()) {
  with_site(() => {
    write_rows(:curves, ["steel,5,inf", "steel,10,50", "steel,20,10"])
    write_rows(:joints, joints.map(((arm, joint, _)) => "{arm},{joint},steel"))
    var tasks = List<Text>(), lines = List<Text>()
    for (arm, joint, range) in joints {
      for start in [morning, morning + 24h] {
        tasks.push_unique("{arm},cut,{start},{start + 10s}")
        lines.append(log_lines("{arm},{joint}", [0, range, 0], start, step: 5s))
      }

      if joint == "elbow" {
        lines.append(log_lines("{arm},elbow", [1, 2, 1], start: morning + 12h, step: 1m))
      }
    }

    write_rows(:tasks, tasks)
    write_log("a.csv", lines)
    scene()
  })
}

const whole_night = "2026-03-02T08:00:10Z,2026-03-03T08:00:00Z"

test "an arm that's parked between its tasks has no unlogged work" with scenarios {
  with_noisy_night([("A", "elbow", 20), ("A", "wrist", 10)], () => {
    write_rows(:parked, ["A,{whole_night}"])
    tables = """
      JOINTS, BY LIFE USED
      Arm  Joint  Life used  Status       Cycles  Fitted    Note
      A    elbow     20.00%  comfortable     3.0  original
      A    wrist      4.00%  comfortable     2.0  original

      TASKS, BY WEAR PER HOUR
      Task  Wear per hour    Wear   Logged  Unlogged  Hardest on  Note
      cut        4320.00%  24.00%  0:00:20   0:00:00  A elbow

      WHAT USED EACH JOINT'S LIFE
      Arm  Joint  Task  Life used
      A    elbow  cut      20.00%
      A    wrist  cut       4.00%
      """
    expect run_command("site") == printed(tables)
  })
}

test "the rest of a partly parked gap still counts, and so does another arm's" with scenarios {
  with_noisy_night([("A", "elbow", 20), ("B", "elbow", 10)], () => {
    write_rows(:parked, ["A,2026-03-02T18:00:00Z,2026-03-03T06:00:00Z"])
    tables = """
      JOINTS, BY LIFE USED
      Arm  Joint        Life used  Status   Cycles  Fitted    Note
      A    elbow  at least 20.00%  unknown     3.0  original  lower bound: 11:59:45 of work unlogged
      B    elbow   at least 4.00%  unknown     3.0  original  lower bound: 23:59:30 of work unlogged

      TASKS, BY WEAR PER HOUR
      Task  Wear per hour    Wear   Logged  Unlogged  Hardest on  Note
      cut        2160.00%  24.00%  0:00:40   0:00:00  A elbow

      WHAT USED EACH JOINT'S LIFE
      Arm  Joint  Task  Life used
      A    elbow  cut      20.00%
      B    elbow  cut       4.00%
      """
    expect run_command("site") == printed(tables)
  })
}

test "parked rows may be in any order or zone, may overlap, and may be ahead" with scenarios {
  with_noisy_night([("A", "elbow", 20), ("B", "elbow", 10)], () => {
    rows: List<Text> = [
      "2026-03-03T08:00:00Z,2,A,2026-03-02T19:00:00-05:00",
      "2099-01-02T00:00:00Z,2,B,2099-01-01T00:00:00Z",
      "2026-03-02T21:00:00Z,1,A,2026-03-02T08:00:10Z",
      "2026-03-03T01:00:00+01:00,1,A,2026-03-02T19:00:00Z",
    ]
    write_rows(:parked, rows, columns: "end,bay,arm,start")
    expect run_command("site --cycles") == CommandResult {
      stdout: "{cycles_header}A,elbow,20,2.0,no\nA,elbow,2,1.0,no\nB,elbow,10,2.0,yes\nB,elbow,2,1.0,yes\n",
    }
  })
}

test "parked time doesn't make a forecast a lower bound" with scenarios {
  with_joints(["A,elbow"], () => {
    write_rows(:curves, ["steel,5,inf", "steel,10,50", "steel,20,10"])
    write_rows(:tasks, [task_row("A,cut", 0, 10)])
    noise = log_lines("A,elbow", [1, 2], start: morning + 12h, step: 1h)
    write_log("a.csv", log_lines("A,elbow", [0, 10, 0], step: 5m) + noise)
    write_rows(:parked, ["A,2026-03-02T08:10:00Z,2026-03-03T08:00:00Z"])
    tables = """
      JOINTS, BY LIFE USED AFTER THE PLAN
      Arm  Joint    Now  Plan adds   After  Status       Runs out  Note
      A    elbow  2.00%     24.00%  26.00%  comfortable

      WHAT THE PLAN WOULD USE
      Arm  Joint  Task  Planned  Wear per hour    Adds  Based on  From
      A    elbow  cut   2:00:00         12.00%  24.00%   0:10:00
      """
    expect run_plan(["A,cut,2"]) == forecast_of(tables)
  })
}

test "parked.csv may be missing, or have only its header" with scenarios {
  with_noisy_night([("A", "elbow", 20)], () => {
    if each(true, false) { write_rows(:parked, []) }
    expect run_command("site --cycles")
      == CommandResult { stdout: "{cycles_header}A,elbow,20,2.0,yes\nA,elbow,2,1.0,yes\n" }
  })
}

test "a bad row of parked.csv exits with 1, and the message says where it is" with scenarios {
  with_noisy_night([("A", "elbow", 20)], () => {
    (row, message) = each(
      ("A,2026-03-04T18:00:00Z,2026-03-04T18:00:00Z", "parked time has to end after it starts"),
      (
        "A,2026-03-04T18:00:00Z,2026-03-04T18:30:00+01:00",
        "parked time has to end after it starts",
      ),
      (
        "C,2026-03-02T08:00:10Z,2026-03-03T08:00:00Z",
        `expected an arm in joints.csv, but found "C"`,
      ),
      (
        "A,2026-03-04,2026-03-05T08:00:00Z",
        `expected a timestamp such as 2026-03-01T08:00:00Z, but found "2026-03-04"`,
      ),
      (
        "A,2026-03-04T18:00:00Z,",
        `expected a timestamp such as 2026-03-01T08:00:00Z, but found ""`,
      ),
    )
    write_rows(:parked, ["A,{whole_night}", row])
    expect run_command("site") == refused("parked.csv: line 3: {message}")
  })
}

test "parked.csv needs a header" with scenarios {
  with_site(() => {
    write_file("site/parked.csv", each("", "A,{whole_night}\n"))
    expect run_command("site")
      == refused("parked.csv: line 1: expected a header with the columns arm,start,end")
  })
}

test "if parked time is written east of UTC, a replacement needs a timestamp" with scenarios {
  with_noisy_night([("A", "elbow", 20)], () => {
    write_rows(:parked, [
      each(
        "A,2026-03-02T08:00:10Z,2026-03-03T09:00:00+01:00",
        "A,2026-03-02T09:00:10+01:00,2026-03-03T08:00:00Z",
      ),
    ])

    // As with tasks.csv, that goes for a date that hasn't begun in UTC too.
    date = each("2026-03-01", "2999-01-01")
    write_rows(:replacements, ["A,elbow,{date}"])
    expect run_command("site") == needs_timestamp("A elbow", date)
  })
}

test "parked time can't begin before a task has ended" with scenarios {
  with_joints(["A,elbow"], () => {
    write_rows(:tasks, ["A,cut,2026-03-02T08:00:00Z,2026-03-02T08:00:02Z"])
    write_rows(:parked, ["A,2026-03-02T08:00:01Z,2026-03-02T09:00:00Z"])
    write_log("a.csv", log_lines("A,elbow", [0, 10, 0]))
    expect run_command("site")
      == refused("parked.csv: A is parked at 2026-03-02T08:00:01.000Z, during cut in tasks.csv")
  })
}

test "an arm can't be parked during its own task, so a wrong year hides no work" with scenarios {
  with_noisy_night([("A", "elbow", 20)], () => {
    write_rows(:tasks, ["A,lift,2026-04-01T08:00:00Z,2026-04-01T17:00:00Z"])
    write_rows(:parked, ["A,2026-03-02T08:00:10Z,2062-03-03T08:00:00Z"])
    write_plan(["A,lift,1"])
    expect run_command(each("site", "site --cycles", "site --plan plan.csv"))
      == refused("parked.csv: A is parked at 2026-04-01T08:00:00.000Z, during lift in tasks.csv")
  })
}

// The night between the two tasks, in eighths.
type Eighth = Int where 0 <= it < 8
type Stops = List<(Eighth, Eighth)> where it.size <= 5

fn parked_row(first: Int, last: Int) -> Text {
  (dusk, eighth) = (morning + 10s, (24h - 10s) / 8)
  "A,{dusk + first * eighth},{dusk + (last + 1) * eighth}"
}

test "however parked time is divided into rows, the output is the same" (stops: Stops)
    with scenarios {
  with_noisy_night([("A", "elbow", 20), ("A", "wrist", 10), ("B", "elbow", 10)], () => {
    write_plan(["A,cut,1", "B,cut,1"])
    command = each("site", "site --cycles", "site --plan plan.csv")
    write_rows(:parked, stops.map(((a, b)) => parked_row(min(a, b), max(a, b))))
    drawn = run_command(command)
    expect drawn.exit_code == 0

    // The same time again, in order, with a row for each eighth.
    var rows = List<Text>()
    for at in 0..8 {
      if stops.any(((a, b)) => min(a, b) <= at <= max(a, b)) { rows.push(parked_row(at, at)) }
    }

    write_rows(:parked, rows)
    expect run_command(command) == drawn
  })
}
