// What the report says of each task.

import server/scenarios { run_command }
import ./helpers {
  log_line, log_lines, march_2_at, morning, printed, refused, task_row, with_joints, write_log,
  write_piece, write_rows,
}

test "a step across a changeover gives the new task its damage and only its own time"
    with scenarios {
  with_joints(["A,elbow"], () => {
    write_rows(:tasks, [task_row("A,cut", 0, 10), task_row("A,swab", 10, 20)])
    samples = [("08:00:00", 0), ("08:08:00", 10), ("08:12:00", 0), ("08:20:00", 10)]
    lines = samples.map(((clock, load)) => log_line("A,elbow", march_2_at(clock), load))
    write_log("a.csv", lines)
    tables = """
      JOINTS, BY LIFE USED
      Arm  Joint  Life used  Status       Cycles  Fitted    Note
      A    elbow      3.00%  comfortable     1.5  original

      TASKS, BY WEAR PER HOUR
      Task  Wear per hour   Wear   Logged  Unlogged  Hardest on  Note
      swab         12.00%  2.00%  0:10:00   0:00:00  A elbow
      cut           7.50%  1.00%  0:10:00   0:00:00  A elbow

      WHAT USED EACH JOINT'S LIFE
      Arm  Joint  Task  Life used
      A    elbow  swab      2.00%
      A    elbow  cut       1.00%
      """
    expect run_command("site --max-gap 10m") == printed(tables, max_gap: "600s")
  })
}

test "a task's figures include retired parts, even where their load was stuck" with scenarios {
  with_joints(["A,elbow"], () => {
    tasks = [task_row("A,cut", 0, 10), task_row("A,cut", 60, 80), task_row("A,cut", 180, 190)]
    write_rows(:tasks, tasks)
    write_rows(:replacements, ["A,elbow,2026-03-02T10:00:00Z"])
    lines = log_lines("A,elbow", [0, 10, 0], step: 5m)
      + log_lines("A,elbow", [0, 0, 0, 0, 0], start: morning + 1h, step: 5m)
      + log_lines("A,elbow", [0, 20, 0], start: morning + 3h, step: 5m)
    write_log("a.csv", lines)
    tables = """
      JOINTS, BY LIFE USED
      Arm  Joint  Life used  Status       Cycles  Fitted      Note
      A    elbow     10.00%  comfortable     1.0  2026-03-02

      TASKS, BY WEAR PER HOUR
      Task  Wear per hour    Wear   Logged  Unlogged  Hardest on  Note
      cut          18.00%  12.00%  0:40:00   0:00:00  A elbow

      WHAT USED EACH JOINT'S LIFE
      Arm  Joint  Task  Life used
      A    elbow  cut      10.00%
      """
    expect run_command("site --max-gap 5m") == printed(tables, max_gap: "300s")
  })
}

test "after an overload, a task is only marked if it widens that swing" with scenarios {
  with_joints(["A,elbow"], () => {
    tasks = [task_row("A,cut", 0, 10), task_row("A,swab", 10, 20), task_row("A,lift", 20, 30)]
    write_rows(:tasks, tasks)
    write_piece("a", log_lines("A,elbow", [0, 30, 0, 10, 0, 10, -5], step: 5m))
    tables = """
      JOINTS, BY LIFE USED
      Arm  Joint        Life used  Status   Cycles  Fitted    Note
      A    elbow  at least 14.00%  unknown     3.0  original  lower bound: a range above the table's 20

      TASKS, BY WEAR PER HOUR
      Task    Wear per hour             Wear   Logged  Unlogged  Hardest on  Note
      cut   at least 60.00%  at least 10.00%  0:10:00   0:00:00  A elbow     lower bound: a range above the table of A elbow
      lift  at least 12.00%   at least 2.00%  0:10:00   0:00:00  A elbow     lower bound: a range above the table of A elbow
      swab           12.00%            2.00%  0:10:00   0:00:00  A elbow

      WHAT USED EACH JOINT'S LIFE
      Arm  Joint  Task  Life used
      A    elbow  cut      10.00%
      A    elbow  lift      2.00%
      A    elbow  swab      2.00%
      """
    expect run_command("site --max-gap 5m") == printed(tables, max_gap: "300s")
  })
}

test "a task can't have the name that the report gives to no task" with scenarios {
  with_joints(["A,elbow"], () => {
    name = each("(no task)", " (no task) ", `"(no task)"`)
    write_rows(:tasks, ["A,{name},2026-03-02T08:00:00Z,2026-03-02T08:00:02Z"])
    write_log("a.csv", log_lines("A,elbow", [0, 10, 0, 10]))
    expect run_command(each("site", "site --cycles"))
      == refused("tasks.csv: line 2: a task can't be named (no task)")
  })
}
