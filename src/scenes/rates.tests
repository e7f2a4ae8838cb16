// The rates behind a forecast, whether they're a joint's own or borrowed.

import server/scenarios { run_command }
import ./helpers {
  forecast_of, log_line, log_lines, march_2_at, morning, printed, run_plan, steel_and_tin, task_row,
  with_joints, with_site, write_log, write_piece, write_plan, write_rows,
}

// A's elbow cuts for a second less than a rate needs, with a swing of this range. B's uses 2% in
// ten minutes.
fn write_short_cut(range: Int) {
  write_rows(:tasks, ["A,cut,2026-03-02T08:00:00Z,2026-03-02T08:09:59Z", task_row("B,cut", 0, 10)])
  samples = [("08:00:00", 0), ("08:05:00", range), ("08:09:59", 0)]
  lines = samples.map(((clock, load)) => log_line("A,elbow", march_2_at(clock), load))
  write_piece("a", lines)
  write_piece("b", log_lines("B,elbow", [0, 10, 0], step: 5m))
}

test "a rate includes retired parts, but not the rows in which they were stuck" with scenarios {
  with_joints(["A,elbow"], () => {
    tasks = [task_row("A,cut", 0, 10), task_row("A,cut", 60, 80), task_row("A,cut", 180, 190)]
    write_rows(:tasks, tasks)
    write_rows(:replacements, ["A,elbow,2026-03-02T10:00:00Z"])
    write_piece("a", log_lines("A,elbow", [0, 10, 0], step: 5m))
    write_piece("b", log_lines("A,elbow", [0, 0, 0, 0, 0], start: morning + 1h, step: 5m))
    write_piece("c", log_lines("A,elbow", [0, 20, 0], start: morning + 3h, step: 5m))
    tables = """
      JOINTS, BY LIFE USED AFTER THE PLAN
      Arm  Joint     Now  Plan adds   After  Status  Runs out  Note
      A    elbow  10.00%     45.00%  55.00%  watch

      WHAT THE PLAN WOULD USE
      Arm  Joint  Task  Planned  Wear per hour    Adds  Based on  From
      A    elbow  cut   1:15:00         36.00%  45.00%   0:20:00
      """
    expect run_plan(["A,cut,1.25"]) == forecast_of(tables)
  })
}

test "idle time before a task doesn't lower its rate in a forecast" with scenarios {
  with_joints(["A,elbow"], () => {
    write_rows(:tasks, [task_row("A,cut", 0, 10)])
    write_rows(:parked, ["A,2026-03-02T07:00:00Z,2026-03-02T08:00:00Z"])
    samples = [("07:45:01", 0), ("08:00:01", 0), ("08:05:00", 10), ("08:10:00", 0)]
    lines = samples.map(((clock, load)) => log_line("A,elbow", march_2_at(clock), load))
    write_log("a.csv", lines)
    write_plan(["A,cut,9"])
    tables = """
      JOINTS, BY LIFE USED AFTER THE PLAN
      Arm  Joint    Now  Plan adds    After  Status         Runs out            Note
      A    elbow  2.00%    108.00%  110.00%  WILL NOT LAST  8:10:00 during cut

      WHAT THE PLAN WOULD USE
      Arm  Joint  Task  Planned  Wear per hour     Adds  Based on  From
      A    elbow  cut   9:00:00         12.00%  108.00%   0:10:00
      """
    expect run_command("site --plan plan.csv --max-gap 15m") == printed(tables, max_gap: "900s")
  })
}

test "a dead sensor in rows too short to be stuck gives a rate of 0, and lends it" with scenarios {
  with_joints(["A,elbow", "B,elbow"], () => {
    write_rows(:tasks, [task_row("A,cut", 0, 5), task_row("A,cut", 5, 10)])
    write_piece("a", log_lines("A,elbow", [7, 7, 7], step: 5m))
    write_piece("b", log_lines("B,elbow", [0, 10, 0], step: 5m))
    tables = """
      JOINTS, BY LIFE USED AFTER THE PLAN
      Arm  Joint    Now  Plan adds  After  Status       Runs out  Note
      B    elbow  2.00%      0.00%  2.00%  comfortable
      A    elbow  0.00%      0.00%  0.00%  comfortable

      WHAT THE PLAN WOULD USE
      Arm  Joint  Task    Planned  Wear per hour   Adds  Based on  From
      B    elbow  cut   100:00:00          0.00%  0.00%   0:10:00  A
      A    elbow  cut   100:00:00          0.00%  0.00%   0:10:00
      """
    expect run_plan(["A,cut,100", "B,cut,100"]) == forecast_of(tables)
  })
}

test "a task that was ever above the table is a lower bound, for a borrower too" with scenarios {
  with_joints(["A,elbow", "B,elbow"], () => {
    tasks = [task_row("A,cut", 0, 10), task_row("A,lift", 120, 130), task_row("B,lift", 0, 10)]
    write_rows(:tasks, tasks)
    write_rows(:replacements, ["A,elbow,2026-03-02T09:00:00Z"])
    write_piece("a", log_lines("A,elbow", [0, 30, 0], step: 5m))
    write_piece("b", log_lines("A,elbow", [0, 10, 0], start: morning + 2h, step: 5m))
    write_piece("c", log_lines("B,elbow", [0, 10, 0], step: 5m))
    tables = """
      JOINTS, BY LIFE USED AFTER THE PLAN
      Arm  Joint    Now         Plan adds             After  Status         Runs out            Note
      B    elbow  2.00%  at least 120.00%  at least 122.00%  WILL NOT LAST  1:38:00 during cut  lower bound: cut above the table
      A    elbow  2.00%   at least 42.00%   at least 44.00%  unknown                            lower bound: cut above the table

      WHAT THE PLAN WOULD USE
      Arm  Joint  Task  Planned    Wear per hour              Adds  Based on  From
      B    elbow  cut   2:00:00  at least 60.00%  at least 120.00%   0:10:00  A
      A    elbow  cut   0:30:00  at least 60.00%   at least 30.00%   0:10:00
      A    elbow  lift  1:00:00           12.00%            12.00%   0:10:00
      """
    expect run_plan(["A,cut,0.5", "A,lift,1", "B,cut,2"]) == forecast_of(tables)
  })
}

test "a gentle task that followed an overload leaves a new part comfortable" with scenarios {
  with_joints(["A,elbow"], () => {
    write_rows(:tasks, [task_row("A,cut", 0, 10), task_row("A,swab", 10, 20)])
    write_rows(:replacements, ["A,elbow,2026-04-01"])
    write_piece("a", log_lines("A,elbow", [0, 30, 0, 10, 0], step: 5m))
    tables = """
      JOINTS, BY LIFE USED AFTER THE PLAN
      Arm  Joint    Now  Plan adds   After  Status       Runs out  Note
      A    elbow  0.00%     12.00%  12.00%  comfortable

      WHAT THE PLAN WOULD USE
      Arm  Joint  Task  Planned  Wear per hour    Adds  Based on  From
      A    elbow  swab  1:00:00         12.00%  12.00%   0:10:00
      """
    expect run_plan(["A,swab,1"]) == forecast_of(tables)
  })
}

test "a joint with no rate borrows the highest that has its name and curve" with scenarios {
  with_site(() => {
    write_rows(:curves, steel_and_tin)
    write_rows(:joints, ["A,elbow,steel", "B,elbow,steel", "C,elbow,tin", "D,elbow,steel"])
    write_rows(:tasks, [
      task_row("A,cut", 0, 10),
      task_row("B,cut", 0, 20),
      task_row("C,cut", 0, 10),
      task_row("D,swab", 0, 10),
      task_row("D,cut", 10, 15),
    ])
    write_piece("a", log_lines("A,elbow", [0, 10, 0], step: 5m))
    write_piece("b", log_lines("B,elbow", [0, 20, 0, 20, 0], step: 5m))
    write_piece("c", log_lines("C,elbow", [0, 10, 0], step: 5m))
    write_piece("d", log_lines("D,elbow", [0, 10, 0, 10], step: 5m))
    tables = """
      JOINTS, BY LIFE USED AFTER THE PLAN
      Arm  Joint    Now  Plan adds   After  Status       Runs out  Note
      D    elbow  3.00%     30.00%  33.00%  comfortable
      A    elbow  2.00%      6.00%   8.00%  comfortable

      WHAT THE PLAN WOULD USE
      Arm  Joint  Task  Planned  Wear per hour    Adds  Based on  From
      D    elbow  cut   0:30:00         60.00%  30.00%   0:20:00  B
      A    elbow  cut   0:30:00         12.00%   6.00%   0:10:00
      """
    expect run_plan(["A,cut,0.5", "D,cut,0.5"]) == forecast_of(tables)
  })
}

test "a borrowed rate is a lower bound if the joint's own work was harder" with scenarios {
  with_joints(["A,elbow", "B,elbow"], () => {
    write_short_cut(20)
    tables = """
      JOINTS, BY LIFE USED AFTER THE PLAN
      Arm  Joint     Now        Plan adds            After  Status   Runs out  Note
      A    elbow  10.00%  at least 24.00%  at least 34.00%  unknown            lower bound: cut harder than on B

      WHAT THE PLAN WOULD USE
      Arm  Joint  Task  Planned    Wear per hour             Adds  Based on  From
      A    elbow  cut   2:00:00  at least 12.00%  at least 24.00%   0:10:00  B
      """
    expect run_plan(["A,cut,2"]) == forecast_of(tables)
  })
}

test "a borrower may have done just as much damage as ten minutes of its rate" with scenarios {
  with_joints(["A,elbow", "B,elbow"], () => {
    write_short_cut(10)
    tables = """
      JOINTS, BY LIFE USED AFTER THE PLAN
      Arm  Joint    Now  Plan adds   After  Status       Runs out  Note
      A    elbow  2.00%     24.00%  26.00%  comfortable

      WHAT THE PLAN WOULD USE
      Arm  Joint  Task  Planned  Wear per hour    Adds  Based on  From
      A    elbow  cut   2:00:00         12.00%  24.00%   0:10:00  B
      """
    expect run_plan(["A,cut,2"]) == forecast_of(tables)
  })
}

test "a task that's above the table isn't also said to be harder than on its lender"
    with scenarios {
  with_joints(["A,elbow", "B,elbow"], () => {
    write_short_cut(30)
    row = run_plan(["A,cut,2"]).stdout.lines()[2]
    expect row.ends_with("lower bound: a range above the table's 20, cut above the table")
  })
}
