// These tests run the real main on a simulated machine.

import server/scenarios { CommandResult, run_command, write_file }
import ./scenes/helpers {
  forecast_of, log_header, log_line, log_lines, march_2_at, morning, plan_command, printed, refused,
  run_plan, steel_and_tin, task_row, with_joints, with_site, write_log, write_piece, write_plan,
  write_rows,
}

test "bad input stops the run, and the message says where it is" with scenarios {
  with_site(() => {
    write_file("site/logs/a.csv", log_header + "\n2026-03-02T08:00:00Z,A,elbow,?\n")
    expect run_command("site")
      == refused("logs/a.csv: line 3: expected a load from -1e12 to 1e12, but found \"?\"")

    write_file("site/logs/a.csv", log_header + "2026-03-02T08:00:00Z,A,elbow,1")
    expect run_command("site")
      == refused("logs/a.csv: line 2: the line has no ending, so the log may have been cut short")

    write_piece("a.csv", log_lines("A,elbow", [1]))
    write_piece("b.csv", log_lines("A,elbow", [2]))
    expect run_command("site")
      == refused("the logs give A elbow two different loads at 2026-03-02T08:00:00.000Z")

    write_file("site/tasks.csv", "")
    expect run_command("site")
      == refused("tasks.csv: line 1: expected a header with the columns arm,task,start,end")
  })
}

test "a missing file or a bad option exits with 2" with scenarios {
  with_site(() => {
    expect run_command("none") == CommandResult {
      exit_code: 2,
      stderr: "fatigue: none/curves.csv: no such file or folder\n",
    }

    expect run_command("").exit_code == 2
    expect run_command("site --max-gap 0s").exit_code == 2
    expect run_command("--help").stdout.contains("--max-gap")
  })
}

// Has A's elbow and wrist cut for ten minutes, and then lift for twenty.
fn write_cut_and_lift() {
  write_rows(:tasks, [task_row("A,cut", 0, 10), task_row("A,lift", 10, 30)])
  write_piece("elbow", log_lines("A,elbow", [0, 10, 0, 10, 10, 10, 0], step: 5m))
  write_piece("wrist", log_lines("A,wrist", [0, 20, 0, 20, 10, 20, 20], step: 5m))
}

test "--plan forecasts each joint of the arms in the plan" with scenarios {
  with_joints(["A,elbow", "A,wrist", "B,elbow"], () => {
    write_cut_and_lift()
    tables = """
      JOINTS, BY LIFE USED AFTER THE PLAN
      Arm  Joint     Now  Plan adds   After  Status       Runs out  Note
      A    wrist  17.00%     72.00%  89.00%  watch
      A    elbow   4.00%     18.00%  22.00%  comfortable

      WHAT THE PLAN WOULD USE
      Arm  Joint  Task  Planned  Wear per hour    Adds  Based on  From
      A    wrist  lift  2:00:00         21.00%  42.00%   0:20:00
      A    wrist  cut   0:30:00         60.00%  30.00%   0:10:00
      A    elbow  lift  2:00:00          6.00%  12.00%   0:20:00
      A    elbow  cut   0:30:00         12.00%   6.00%   0:10:00
      """
    expect run_plan(["A,lift,1.5", "A,cut,0.5", "A,lift,0.5"]) == forecast_of(tables)
  })
}

test "a bad plan exits with 1, and the message says where it is" with scenarios {
  with_joints(["A,elbow", "A,wrist", "B,elbow"], () => {
    write_cut_and_lift()
    (rows, message) = each<(List<Text>, Text)>(
      (["A,cut,1", "Z,cut,1"], `: line 3: expected an arm in joints.csv, but found "Z"`),
      (["A,cut,0"], `: line 2: expected a number of hours from 0.01 to 100000, but found "0"`),
      (["", "A,,1"], ": line 3: the task has no name"),
      (["A,cut,1,5"], ": line 2: expected 3 cells, but found 4"),
      ([",,"], " lists no work"),
    )
    expect run_plan(rows) == refused("plan.csv{message}")
  })
}

test "a plan needs a header" with scenarios {
  with_site(() => {
    write_file("plan.csv", each("", "A,cut,1\n"))
    expect run_command(plan_command)
      == refused("plan.csv: line 1: expected a header with the columns arm,task,hours")
  })
}

test "an unreadable plan, or one with --cycles, exits with 2" with scenarios {
  with_site(() => {
    expect run_command("site --plan plan.csv")
      == CommandResult { exit_code: 2, stderr: "fatigue: plan.csv: no such file or folder\n" }

    write_plan(["A,cut,1"])
    both = run_command("site --plan plan.csv --cycles")
    expect both.exit_code == 2 and both.stdout == ""
    expect both.stderr.contains("--plan can't be used with --cycles")
  })
}

test "a forecast says when a joint runs out, whatever the plan's columns" with scenarios {
  with_site(() => {
    write_rows(:curves, steel_and_tin)
    write_rows(:joints, ["A,elbow,steel", "A,wrist,steel", "A,grip,tin"])
    write_cut_and_lift()
    write_piece("grip", log_lines("A,grip", [0, 10, 0, 10, 10, 10, 0], step: 5m))
    tables = """
      JOINTS, BY LIFE USED AFTER THE PLAN
      Arm  Joint      Now  Plan adds     After  Status         Runs out             Note
      A    grip   100.00%   2400.00%  2500.00%  WILL NOT LAST  already
      A    wrist   17.00%    390.00%   407.00%  WILL NOT LAST  2:05:42 during lift
      A    elbow    4.00%     96.00%   100.00%  WILL NOT LAST  13:00:00 during cut

      WHAT THE PLAN WOULD USE
      Arm  Joint  Task   Planned  Wear per hour      Adds  Based on  From
      A    grip   cut    3:00:00        300.00%   900.00%   0:10:00
      A    grip   lift  10:00:00        150.00%  1500.00%   0:20:00
      A    wrist  cut    3:00:00         60.00%   180.00%   0:10:00
      A    wrist  lift  10:00:00         21.00%   210.00%   0:20:00
      A    elbow  cut    3:00:00         12.00%    36.00%   0:10:00
      A    elbow  lift  10:00:00          6.00%    60.00%   0:20:00
      """
    expect run_plan(
      ["1,cell 3,cut,A", "10,cell 3,lift,A", "2,cell 4,cut,A"],
      columns: "hours,room,task,arm",
    ) == forecast_of(tables)
  })
}

test "a forecast is a lower bound if the report is, or if a task has no rate" with scenarios {
  with_joints(["A,elbow", "B,wrist", "C,grip"], () => {
    tasks = [task_row("A,cut", 0, 10), task_row("A,swab", 10, 15), task_row("B,cut", 0, 40)]
    write_rows(:tasks, tasks)
    write_piece("a", log_lines("A,elbow", [0, 10, 0, 10], step: 5m))
    write_piece("b", log_lines("B,wrist", [0, 10, 0], step: 5m))
    write_piece("c", log_lines("B,wrist", [20, 0], start: morning + 35m, step: 5m))
    tables = """
      JOINTS, BY LIFE USED AFTER THE PLAN
      Arm  Joint              Now        Plan adds            After  Status   Runs out  Note
      B    wrist  at least 12.00%           28.00%  at least 40.00%  unknown            lower bound: 0:20:00 of work unlogged
      A    elbow            3.00%  at least 12.00%  at least 15.00%  unknown            lower bound: no rate for weld, no rate for swab
      C    grip    at least 0.00%   at least 0.00%   at least 0.00%  unknown            lower bound: no samples, no rate for cut

      WHAT THE PLAN WOULD USE
      Arm  Joint  Task  Planned  Wear per hour     Adds  Based on  From
      B    wrist  cut   1:00:00         28.00%   28.00%   0:15:00
      A    elbow  weld  2:00:00        unknown  unknown   0:00:00
      A    elbow  cut   1:00:00         12.00%   12.00%   0:10:00
      A    elbow  swab  1:00:00        unknown  unknown   0:05:00
      C    grip   cut   1:00:00        unknown  unknown   0:00:00
      """
    expect run_plan(["A,weld,2", "B,cut,1", "A,cut,1", "A,swab,1", "C,cut,1"])
      == forecast_of(tables)
  })
}

test "a joint with no rate borrows the highest that has its name and curve" with scenarios {
  with_site(() => {
    write_rows(:curves, steel_and_tin)
    write_rows(:joints, ["A,elbow,steel", "B,elbow,steel", "C,elbow,tin", "D,elbow,steel"])
    write_rows(:tasks, [
      task_row("A,cut", 0, 10),
      task_row("B,cut", 0, 20),
      task_row("C,cut", 0, 10),
      task_row("D,swab", 0, 10),
      task_row("D,cut", 10, 15),
    ])
    write_piece("a", log_lines("A,elbow", [0, 10, 0], step: 5m))
    write_piece("b", log_lines("B,elbow", [0, 20, 0, 20, 0], step: 5m))
    write_piece("c", log_lines("C,elbow", [0, 10, 0], step: 5m))
    write_piece("d", log_lines("D,elbow", [0, 10, 0, 10], step: 5m))
    tables = """
      JOINTS, BY LIFE USED AFTER THE PLAN
      Arm  Joint    Now  Plan adds   After  Status       Runs out  Note
      D    elbow  3.00%     30.00%  33.00%  comfortable
      A    elbow  2.00%      6.00%   8.00%  comfortable

      WHAT THE PLAN WOULD USE
      Arm  Joint  Task  Planned  Wear per hour    Adds  Based on  From
      D    elbow  cut   0:30:00         60.00%  30.00%   0:20:00  B
      A    elbow  cut   0:30:00         12.00%   6.00%   0:10:00
      """
    expect run_plan(["A,cut,0.5", "D,cut,0.5"]) == forecast_of(tables)
  })
}

test "a rate includes retired parts, but not the rows in which they were stuck" with scenarios {
  with_joints(["A,elbow"], () => {
    tasks = [task_row("A,cut", 0, 10), task_row("A,cut", 60, 80), task_row("A,cut", 180, 190)]
    write_rows(:tasks, tasks)
    write_rows(:replacements, ["A,elbow,2026-03-02T10:00:00Z"])
    write_piece("a", log_lines("A,elbow", [0, 10, 0], step: 5m))
    write_piece("b", log_lines("A,elbow", [0, 0, 0, 0, 0], start: morning + 1h, step: 5m))
    write_piece("c", log_lines("A,elbow", [0, 20, 0], start: morning + 3h, step: 5m))
    tables = """
      JOINTS, BY LIFE USED AFTER THE PLAN
      Arm  Joint     Now  Plan adds   After  Status  Runs out  Note
      A    elbow  10.00%     45.00%  55.00%  watch

      WHAT THE PLAN WOULD USE
      Arm  Joint  Task  Planned  Wear per hour    Adds  Based on  From
      A    elbow  cut   1:15:00         36.00%  45.00%   0:20:00
      """
    expect run_plan(["A,cut,1.25"]) == forecast_of(tables)
  })
}

test "a dead sensor in rows too short to be stuck gives a rate of 0, and lends it" with scenarios {
  with_joints(["A,elbow", "B,elbow"], () => {
    write_rows(:tasks, [task_row("A,cut", 0, 5), task_row("A,cut", 5, 10)])
    write_piece("a", log_lines("A,elbow", [7, 7, 7], step: 5m))
    write_piece("b", log_lines("B,elbow", [0, 10, 0], step: 5m))
    tables = """
      JOINTS, BY LIFE USED AFTER THE PLAN
      Arm  Joint    Now  Plan adds  After  Status       Runs out  Note
      B    elbow  2.00%      0.00%  2.00%  comfortable
      A    elbow  0.00%      0.00%  0.00%  comfortable

      WHAT THE PLAN WOULD USE
      Arm  Joint  Task    Planned  Wear per hour   Adds  Based on  From
      B    elbow  cut   100:00:00          0.00%  0.00%   0:10:00  A
      A    elbow  cut   100:00:00          0.00%  0.00%   0:10:00
      """
    expect run_plan(["A,cut,100", "B,cut,100"]) == forecast_of(tables)
  })
}

test "a task that was ever above the table is a lower bound, for a borrower too" with scenarios {
  with_joints(["A,elbow", "B,elbow"], () => {
    tasks = [task_row("A,cut", 0, 10), task_row("A,lift", 120, 130), task_row("B,lift", 0, 10)]
    write_rows(:tasks, tasks)
    write_rows(:replacements, ["A,elbow,2026-03-02T09:00:00Z"])
    write_piece("a", log_lines("A,elbow", [0, 30, 0], step: 5m))
    write_piece("b", log_lines("A,elbow", [0, 10, 0], start: morning + 2h, step: 5m))
    write_piece("c", log_lines("B,elbow", [0, 10, 0], step: 5m))
    tables = """
      JOINTS, BY LIFE USED AFTER THE PLAN
      Arm  Joint    Now         Plan adds             After  Status         Runs out            Note
      B    elbow  2.00%  at least 120.00%  at least 122.00%  WILL NOT LAST  1:38:00 during cut  lower bound: cut above the table
      A    elbow  2.00%   at least 42.00%   at least 44.00%  unknown                            lower bound: cut above the table

      WHAT THE PLAN WOULD USE
      Arm  Joint  Task  Planned    Wear per hour              Adds  Based on  From
      B    elbow  cut   2:00:00  at least 60.00%  at least 120.00%   0:10:00  A
      A    elbow  cut   0:30:00  at least 60.00%   at least 30.00%   0:10:00
      A    elbow  lift  1:00:00           12.00%            12.00%   0:10:00
      """
    expect run_plan(["A,cut,0.5", "A,lift,1", "B,cut,2"]) == forecast_of(tables)
  })
}

test "joints tie arm by arm, lenders row by row, and a twin of a curve is another" with scenarios {
  with_site(() => {
    write_rows(:curves, ["steel,10,50", "steel,20,10", "twin,10,50", "twin,20,10"])
    write_rows(:joints, [
      "D,elbow,twin", "B,grip,steel", "C,elbow,steel", "B,elbow,steel", "A,elbow,steel",
    ])
    write_rows(:tasks, ["B", "C", "D"].map(arm => task_row("{arm},cut", 0, 10)))
    for arm in ["B", "C", "D"] {
      write_piece("{arm}", log_lines("{arm},elbow", [0, 10, 0], step: 5m))
    }

    tables = """
      JOINTS, BY LIFE USED AFTER THE PLAN
      Arm  Joint             Now       Plan adds            After  Status       Runs out  Note
      B    elbow           2.00%          12.00%           14.00%  comfortable
      C    elbow           2.00%          12.00%           14.00%  comfortable
      A    elbow  at least 0.00%          12.00%  at least 12.00%  unknown                lower bound: no samples
      B    grip   at least 0.00%  at least 0.00%   at least 0.00%  unknown                lower bound: no samples, 0:10:00 of work unlogged, no rate for cut

      WHAT THE PLAN WOULD USE
      Arm  Joint  Task  Planned  Wear per hour     Adds  Based on  From
      B    elbow  cut   1:00:00         12.00%   12.00%   0:10:00
      C    elbow  cut   1:00:00         12.00%   12.00%   0:10:00
      A    elbow  cut   1:00:01         12.00%   12.00%   0:10:00  C
      B    grip   cut   1:00:00        unknown  unknown   0:00:00
      """
    expect run_plan(["A,cut,1.00001", "C,cut,1", "B,cut,1"]) == forecast_of(tables)
  })
}

test "idle time before a task doesn't lower its rate in a forecast" with scenarios {
  with_joints(["A,elbow"], () => {
    write_rows(:tasks, [task_row("A,cut", 0, 10)])
    write_rows(:parked, ["A,2026-03-02T07:00:00Z,2026-03-02T08:00:00Z"])
    samples = [("07:45:01", 0), ("08:00:01", 0), ("08:05:00", 10), ("08:10:00", 0)]
    lines = samples.map(((clock, load)) => log_line("A,elbow", march_2_at(clock), load))
    write_log("a.csv", lines)
    write_plan(["A,cut,9"])
    tables = """
      JOINTS, BY LIFE USED AFTER THE PLAN
      Arm  Joint    Now  Plan adds    After  Status         Runs out            Note
      A    elbow  2.00%    108.00%  110.00%  WILL NOT LAST  8:10:00 during cut

      WHAT THE PLAN WOULD USE
      Arm  Joint  Task  Planned  Wear per hour     Adds  Based on  From
      A    elbow  cut   9:00:00         12.00%  108.00%   0:10:00
      """
    expect run_command("site --plan plan.csv --max-gap 15m") == printed(tables, max_gap: "900s")
  })
}

// A's elbow cuts for a second less than a rate needs, with a swing of this range. B's uses 2% in
// ten minutes.
fn write_short_cut(range: Int) {
  write_rows(:tasks, ["A,cut,2026-03-02T08:00:00Z,2026-03-02T08:09:59Z", task_row("B,cut", 0, 10)])
  samples = [("08:00:00", 0), ("08:05:00", range), ("08:09:59", 0)]
  lines = samples.map(((clock, load)) => log_line("A,elbow", march_2_at(clock), load))
  write_piece("a", lines)
  write_piece("b", log_lines("B,elbow", [0, 10, 0], step: 5m))
}

test "a borrowed rate is a lower bound if the joint's own work was harder" with scenarios {
  with_joints(["A,elbow", "B,elbow"], () => {
    write_short_cut(20)
    tables = """
      JOINTS, BY LIFE USED AFTER THE PLAN
      Arm  Joint     Now        Plan adds            After  Status   Runs out  Note
      A    elbow  10.00%  at least 24.00%  at least 34.00%  unknown            lower bound: cut harder than on B

      WHAT THE PLAN WOULD USE
      Arm  Joint  Task  Planned    Wear per hour             Adds  Based on  From
      A    elbow  cut   2:00:00  at least 12.00%  at least 24.00%   0:10:00  B
      """
    expect run_plan(["A,cut,2"]) == forecast_of(tables)
  })
}

test "a borrower may have done just as much damage as ten minutes of its rate" with scenarios {
  with_joints(["A,elbow", "B,elbow"], () => {
    write_short_cut(10)
    tables = """
      JOINTS, BY LIFE USED AFTER THE PLAN
      Arm  Joint    Now  Plan adds   After  Status       Runs out  Note
      A    elbow  2.00%     24.00%  26.00%  comfortable

      WHAT THE PLAN WOULD USE
      Arm  Joint  Task  Planned  Wear per hour    Adds  Based on  From
      A    elbow  cut   2:00:00         12.00%  24.00%   0:10:00  B
      """
    expect run_plan(["A,cut,2"]) == forecast_of(tables)
  })
}

test "a task that's above the table isn't also said to be harder than on its lender"
    with scenarios {
  with_joints(["A,elbow", "B,elbow"], () => {
    write_short_cut(30)
    row = run_plan(["A,cut,2"]).stdout.lines()[2]
    expect row.ends_with("lower bound: a range above the table's 20, cut above the table")
  })
}

test "a second --max-gap replaces the first, and a plan needs no last line ending" with scenarios {
  with_joints(["A,elbow"], () => {
    write_rows(:tasks, [task_row("A,cut", 0, 20)])
    write_log("a.csv", log_lines("A,elbow", [0, 20, 10, 20, 20], step: 5m))
    write_file("plan.csv", "arm,task,hours\nA,cut,5.00001")
    tables = """
      JOINTS, BY LIFE USED AFTER THE PLAN
      Arm  Joint    Now  Plan adds    After  Status         Runs out            Note
      A    elbow  7.00%    105.00%  112.00%  WILL NOT LAST  4:25:42 during cut

      WHAT THE PLAN WOULD USE
      Arm  Joint  Task  Planned  Wear per hour     Adds  Based on  From
      A    elbow  cut   5:00:01         21.00%  105.00%   0:20:00
      """
    expect run_command("site --max-gap 1s --plan=plan.csv --max-gap 5m") == forecast_of(tables)
  })
}

test "a second --plan is refused" with scenarios {
  with_joints(["A,elbow"], () => {
    write_rows(:tasks, [task_row("A,cut", 0, 10)])
    write_log("a.csv", log_lines("A,elbow", [0, 10, 0], step: 5m))
    write_plan(["A,cut,12"])
    write_plan(["A,cut,1"], name: "more.csv")
    run = run_command("site --plan plan.csv --plan more.csv --max-gap 5m")
    expect run.exit_code == 2 and run.stdout == "" and run.stderr.contains("--plan")
  })
}

table Argument | words: Str        | is_plan: Bool {
  plan         | "--plan plan.csv" | true
  joined_plan  | "--plan=plan.csv" | true
  other_plan   | "--plan more.csv" | true
  missing_plan | "--plan gone.csv" | true
  max_gap      | "--max-gap 5m"    | false
}

type Arguments = List<Argument> where it.size <= 3

test "however its options are written, a run never leaves out a plan that it was given" (
  before: Arguments,
  after: Arguments,
) with scenarios {
  with_site(() => {
    write_plan(["A,cut,12"])
    write_plan(["A,cut,1"], name: "more.csv")
    words = before.map(each => each.words) + ["site"] + after.map(each => each.words)
    run = run_command(words.join(" "))
    plans = (before + after).filter(each => each.is_plan)
    if plans.size > 1 {
      expect run.exit_code == 2 and run.stdout == "" and run.stderr.contains("--plan")
    } else if plans == [:missing_plan] {
      expect run.exit_code == 2 and run.stderr.contains("gone.csv")
    } else {
      expect run.exit_code == 0 and run.stdout.contains("THE PLAN") == (plans.size == 1)
    }
  })
}

test "a gentle task that followed an overload leaves a new part comfortable" with scenarios {
  with_joints(["A,elbow"], () => {
    write_rows(:tasks, [task_row("A,cut", 0, 10), task_row("A,swab", 10, 20)])
    write_rows(:replacements, ["A,elbow,2026-04-01"])
    write_piece("a", log_lines("A,elbow", [0, 30, 0, 10, 0], step: 5m))
    tables = """
      JOINTS, BY LIFE USED AFTER THE PLAN
      Arm  Joint    Now  Plan adds   After  Status       Runs out  Note
      A    elbow  0.00%     12.00%  12.00%  comfortable

      WHAT THE PLAN WOULD USE
      Arm  Joint  Task  Planned  Wear per hour    Adds  Based on  From
      A    elbow  swab  1:00:00         12.00%  12.00%   0:10:00
      """
    expect run_plan(["A,swab,1"]) == forecast_of(tables)
  })
}
