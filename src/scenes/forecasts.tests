// Reading a plan, and what a forecast makes of it.

import server/scenarios { run_command, write_file }
import ./helpers {
  forecast_of, log_lines, morning, plan_command, refused, run_plan, steel_and_tin, task_row,
  with_joints, with_site, write_piece, write_rows,
}

// Has A's elbow and wrist cut for ten minutes, and then lift for twenty.
fn write_cut_and_lift() {
  write_rows(:tasks, [task_row("A,cut", 0, 10), task_row("A,lift", 10, 30)])
  write_piece("elbow", log_lines("A,elbow", [0, 10, 0, 10, 10, 10, 0], step: 5m))
  write_piece("wrist", log_lines("A,wrist", [0, 20, 0, 20, 10, 20, 20], step: 5m))
}

test "--plan forecasts each joint of the arms in the plan" with scenarios {
  with_joints(["A,elbow", "A,wrist", "B,elbow"], () => {
    write_cut_and_lift()
    tables = """
      JOINTS, BY LIFE USED AFTER THE PLAN
      Arm  Joint     Now  Plan adds   After  Status       Runs out  Note
      A    wrist  17.00%     72.00%  89.00%  watch
      A    elbow   4.00%     18.00%  22.00%  comfortable

      WHAT THE PLAN WOULD USE
      Arm  Joint  Task  Planned  Wear per hour    Adds  Based on  From
      A    wrist  lift  2:00:00         21.00%  42.00%   0:20:00
      A    wrist  cut   0:30:00         60.00%  30.00%   0:10:00
      A    elbow  lift  2:00:00          6.00%  12.00%   0:20:00
      A    elbow  cut   0:30:00         12.00%   6.00%   0:10:00
      """
    expect run_plan(["A,lift,1.5", "A,cut,0.5", "A,lift,0.5"]) == forecast_of(tables)
  })
}

test "a forecast says when a joint runs out, whatever the plan's columns" with scenarios {
  with_site(() => {
    write_rows(:curves, steel_and_tin)
    write_rows(:joints, ["A,elbow,steel", "A,wrist,steel", "A,grip,tin"])
    write_cut_and_lift()
    write_piece("grip", log_lines("A,grip", [0, 10, 0, 10, 10, 10, 0], step: 5m))
    tables = """
      JOINTS, BY LIFE USED AFTER THE PLAN
      Arm  Joint      Now  Plan adds     After  Status         Runs out             Note
      A    grip   100.00%   2400.00%  2500.00%  WILL NOT LAST  already
      A    wrist   17.00%    390.00%   407.00%  WILL NOT LAST  2:05:42 during lift
      A    elbow    4.00%     96.00%   100.00%  WILL NOT LAST  13:00:00 during cut

      WHAT THE PLAN WOULD USE
      Arm  Joint  Task   Planned  Wear per hour      Adds  Based on  From
      A    grip   cut    3:00:00        300.00%   900.00%   0:10:00
      A    grip   lift  10:00:00        150.00%  1500.00%   0:20:00
      A    wrist  cut    3:00:00         60.00%   180.00%   0:10:00
      A    wrist  lift  10:00:00         21.00%   210.00%   0:20:00
      A    elbow  cut    3:00:00         12.00%    36.00%   0:10:00
      A    elbow  lift  10:00:00          6.00%    60.00%   0:20:00
      """
    expect run_plan(
      ["1,cell 3,cut,A", "10,cell 3,lift,A", "2,cell 4,cut,A"],
      columns: "hours,room,task,arm",
    ) == forecast_of(tables)
  })
}

test "a forecast is a lower bound if the report is, or if a task has no rate" with scenarios {
  with_joints(["A,elbow", "B,wrist", "C,grip"], () => {
    tasks = [task_row("A,cut", 0, 10), task_row("A,swab", 10, 15), task_row("B,cut", 0, 40)]
    write_rows(:tasks, tasks)
    write_piece("a", log_lines("A,elbow", [0, 10, 0, 10], step: 5m))
    write_piece("b", log_lines("B,wrist", [0, 10, 0], step: 5m))
    write_piece("c", log_lines("B,wrist", [20, 0], start: morning + 35m, step: 5m))
    tables = """
      JOINTS, BY LIFE USED AFTER THE PLAN
      Arm  Joint              Now        Plan adds            After  Status   Runs out  Note
      B    wrist  at least 12.00%           28.00%  at least 40.00%  unknown            lower bound: 0:20:00 of work unlogged
      A    elbow            3.00%  at least 12.00%  at least 15.00%  unknown            lower bound: no rate for weld, no rate for swab
      C    grip    at least 0.00%   at least 0.00%   at least 0.00%  unknown            lower bound: no samples, no rate for cut

      WHAT THE PLAN WOULD USE
      Arm  Joint  Task  Planned  Wear per hour     Adds  Based on  From
      B    wrist  cut   1:00:00         28.00%   28.00%   0:15:00
      A    elbow  weld  2:00:00        unknown  unknown   0:00:00
      A    elbow  cut   1:00:00         12.00%   12.00%   0:10:00
      A    elbow  swab  1:00:00        unknown  unknown   0:05:00
      C    grip   cut   1:00:00        unknown  unknown   0:00:00
      """
    expect run_plan(["A,weld,2", "B,cut,1", "A,cut,1", "A,swab,1", "C,cut,1"])
      == forecast_of(tables)
  })
}

test "joints tie arm by arm, lenders row by row, and a twin of a curve is another" with scenarios {
  with_site(() => {
    write_rows(:curves, ["steel,10,50", "steel,20,10", "twin,10,50", "twin,20,10"])
    write_rows(:joints, [
      "D,elbow,twin", "B,grip,steel", "C,elbow,steel", "B,elbow,steel", "A,elbow,steel",
    ])
    write_rows(:tasks, ["B", "C", "D"].map(arm => task_row("{arm},cut", 0, 10)))
    for arm in ["B", "C", "D"] {
      write_piece("{arm}", log_lines("{arm},elbow", [0, 10, 0], step: 5m))
    }

    tables = """
      JOINTS, BY LIFE USED AFTER THE PLAN
      Arm  Joint             Now       Plan adds            After  Status       Runs out  Note
      B    elbow           2.00%          12.00%           14.00%  comfortable
      C    elbow           2.00%          12.00%           14.00%  comfortable
      A    elbow  at least 0.00%          12.00%  at least 12.00%  unknown                lower bound: no samples
      B    grip   at least 0.00%  at least 0.00%   at least 0.00%  unknown                lower bound: no samples, 0:10:00 of work unlogged, no rate for cut

      WHAT THE PLAN WOULD USE
      Arm  Joint  Task  Planned  Wear per hour     Adds  Based on  From
      B    elbow  cut   1:00:00         12.00%   12.00%   0:10:00
      C    elbow  cut   1:00:00         12.00%   12.00%   0:10:00
      A    elbow  cut   1:00:01         12.00%   12.00%   0:10:00  C
      B    grip   cut   1:00:00        unknown  unknown   0:00:00
      """
    expect run_plan(["A,cut,1.00001", "C,cut,1", "B,cut,1"]) == forecast_of(tables)
  })
}

test "a bad plan exits with 1, and the message says where it is" with scenarios {
  with_joints(["A,elbow", "A,wrist", "B,elbow"], () => {
    write_cut_and_lift()
    (rows, message) = each<(List<Text>, Text)>(
      (["A,cut,1", "Z,cut,1"], `: line 3: expected an arm in joints.csv, but found "Z"`),
      (["A,cut,0"], `: line 2: expected a number of hours from 0.01 to 100000, but found "0"`),
      (["", "A,,1"], ": line 3: the task has no name"),
      (["A,cut,1,5"], ": line 2: expected 3 cells, but found 4"),
      ([",,"], " lists no work"),
    )
    expect run_plan(rows) == refused("plan.csv{message}")
  })
}

test "a plan needs a header" with scenarios {
  with_site(() => {
    write_file("plan.csv", each("", "A,cut,1\n"))
    expect run_command(plan_command)
      == refused("plan.csv: line 1: expected a header with the columns arm,task,hours")
  })
}
