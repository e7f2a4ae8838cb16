// Joints that have unlogged work or a stuck load.

import server/scenarios { CommandResult, run_command }
import ./helpers {
  log_line, log_lines, march_2_at, morning, printed, standard_loads, task_row, with_joints,
  with_site, write_log, write_piece, write_rows,
}

test "--max-gap decides whether a sparse log is continuous" with scenarios {
  with_site(() => {
    for joint in ["elbow", "wrist"] {
      lines = log_lines("A,{joint}", standard_loads)
      write_piece("{joint}.csv", [lines[0], lines[8]])
    }

    expect run_command("site").stdout.count("lower bound: 0:00:03 of work unlogged") == 2
    expect not run_command("site").stdout.contains("comfortable")
    expect run_command("site --max-gap 8s").stdout.count("comfortable") == 2
  })
}

test "a log at 60 Hz is whole if --max-gap is its longest step" with scenarios {
  with_site(() => {
    for joint in ["elbow", "wrist"] {
      lines = List.filled_by(481, at => log_line("A,{joint}", morning + at * 1s / 60, 0))
      write_piece("{joint}.csv", lines)
    }

    expect run_command("site --max-gap 16.667ms").stdout.count("comfortable") == 2
    expect run_command("site --max-gap 16.666ms").stdout.count("comfortable") == 0
  })
}

test "swings once a minute outside any task leave neither joint comfortable" with scenarios {
  with_site(() => {
    for joint in ["elbow", "wrist"] { write_piece("{joint}.csv", log_lines("A,{joint}", [0; 9])) }

    expect run_command("site").stdout.count("comfortable") == 2

    swings = log_lines("A,elbow", [0, 10, 0, 10, 0, 10, 0, 10, 0], start: morning + 1h, step: 1m)
    write_piece("sparse.csv", swings)
    expect run_command("site").stdout.lines()[2..4] == [
      "A    elbow  at least 8.00%  unknown     4.0  original  lower bound: 0:07:20 of work unlogged",
      "A    wrist  at least 0.00%  unknown     0.0  original  lower bound: 0:08:00 of work unlogged",
    ]

    // If a minute counts as continuous, the elbow's log is whole, but the wrist is still silent.
    expect run_command("site --max-gap 1m").stdout.lines()[2..4] == [
      "A    elbow           8.00%  comfortable     4.0  original",
      "A    wrist  at least 0.00%  unknown         0.0  original  lower bound: 0:08:00 of work unlogged",
    ]
  })
}

test "a joint whose life is used up says so, even if it's a lower bound" with scenarios {
  with_site(() => {
    write_rows(:tasks, ["A,cut,{morning},{morning + 18s}", task_row("A,lift", 60, 61)])
    write_log("a.csv", log_lines("A,elbow", List.filled_by(21, at => at % 2 * 20)))
    tables = """
      JOINTS, BY LIFE USED
      Arm  Joint         Life used  Status        Cycles  Fitted    Note
      A    elbow  at least 100.00%  LIFE USED UP    10.0  original  lower bound: 0:01:00 of work unlogged
      A    wrist    at least 0.00%  unknown          0.0  original  lower bound: no samples, 0:01:20 of work unlogged

      TASKS, BY WEAR PER HOUR
      Task       Wear per hour    Wear   Logged  Unlogged  Hardest on  Note
      cut   at least 18000.00%  90.00%  0:00:09   0:00:09  A elbow     lower bound: no continuous log of A wrist
      lift             unknown   0.00%  0:00:00   0:01:00

      WHAT USED EACH JOINT'S LIFE
      Arm  Joint  Task       Life used
      A    elbow  cut           90.00%
      A    elbow  (no task)     10.00%
      """
    expect run_command("site") == printed(tables)
  })
}

test "--cycles marks each lower bound, and has a row for a joint with no cycles" with scenarios {
  with_joints(["north,elbow", "north,wrist", "south,elbow", "south,wrist", "south,grip"], () => {
    write_rows(:tasks, [
      "north,cut,2026-03-02T08:00:00+09:00,2026-03-02T08:00:59+09:00",
      "south,swab,2026-03-02T08:00:00+09:00,2026-03-02T08:00:04+09:00",
    ])
    write_rows(:replacements, ["south,elbow,2026-03-02T06:00:00+09:00"])
    start = morning - 9h
    lines = log_lines("north,elbow", [0, 10, 0, 10, 0], start, zone: :japan)
      + log_lines("south,elbow", [0, 20, 5, 15, 0], start, zone: :japan)
      + log_lines("south,wrist", [3, 3, 3, 3, 3], start, zone: :japan)
      + log_lines("south,grip", [0, 0, 30, 30, 30], start, zone: :japan)
    write_log("a.csv", lines)
    expect run_command("site --cycles") == CommandResult {
      stdout: """
        arm,joint,range,cycles,lower_bound
        north,elbow,10,2.0,yes
        north,wrist,0,0.0,yes
        south,elbow,20,1.0,no
        south,elbow,10,1.0,no
        south,wrist,0,0.0,no
        south,grip,30,0.5,yes

        """,
    }
  })
}

test "a joint whose load was stuck for ten minutes of a task is a lower bound" with scenarios {
  with_joints(["north,elbow", "north,wrist"], () => {
    write_rows(:tasks, [task_row("north,cut", 0, 10)])
    lines =
      log_lines("north,elbow", [0, 10, 0], step: 5m) + log_lines("north,wrist", [7, 7, 7], step: 5m)
    write_log("a.csv", lines)
    tables = """
      JOINTS, BY LIFE USED
      Arm    Joint       Life used  Status       Cycles  Fitted    Note
      north  elbow           2.00%  comfortable     1.0  original
      north  wrist  at least 0.00%  unknown         0.0  original  lower bound: load stuck during cut

      TASKS, BY WEAR PER HOUR
      Task  Wear per hour   Wear   Logged  Unlogged  Hardest on   Note
      cut          12.00%  2.00%  0:10:00   0:00:00  north elbow

      WHAT USED EACH JOINT'S LIFE
      Arm    Joint  Task  Life used
      north  elbow  cut       2.00%
      """
    expect run_command("site --max-gap 5m") == printed(tables, max_gap: "300s")
  })
}

test "a load isn't stuck if it's brief, an old part's, or moves at the task's end" with scenarios {
  with_joints(["north,elbow", "north,wrist", "north,grip"], () => {
    write_rows(:tasks, [task_row("north,cut", 0, 10)])
    write_rows(:replacements, ["north,wrist,2026-03-03"])
    lines = log_lines("north,elbow", [7, 7], step: 5m)
      + [log_line("north,elbow", march_2_at("08:09:59"), 7)]
      + log_lines("north,wrist", [7, 7, 7], step: 5m)
      + log_lines("north,grip", [7, 7, 17], step: 5m)
    write_log("a.csv", lines)
    tables = """
      JOINTS, BY LIFE USED
      Arm    Joint  Life used  Status       Cycles  Fitted      Note
      north  grip       1.00%  comfortable     0.5  original
      north  elbow      0.00%  comfortable     0.0  original
      north  wrist      0.00%  comfortable     0.0  2026-03-03

      TASKS, BY WEAR PER HOUR
      Task  Wear per hour   Wear   Logged  Unlogged  Hardest on  Note
      cut           6.00%  1.00%  0:10:00   0:00:00  north grip

      WHAT USED EACH JOINT'S LIFE
      Arm    Joint  Task  Life used
      north  grip   cut       1.00%
      """
    expect run_command("site --max-gap 5m") == printed(tables, max_gap: "300s")
  })
}

test "a stuck load is the note's last reason, and names the earliest task" with scenarios {
  with_joints(["north,elbow"], () => {
    write_rows(:tasks, [
      "north,cut,2026-03-02T08:20:00Z,2026-03-02T08:33:30Z",
      "north,swab,2026-03-02T08:10:00Z,2026-03-02T08:20:00Z",
      "north,lift,2026-03-02T08:00:00Z,2026-03-02T08:10:00Z",
    ])
    write_log("a.csv", log_lines("north,elbow", [0, 10, 0, 0, 0, 0, 0], step: 5m))
    tables = """
      JOINTS, BY LIFE USED
      Arm    Joint       Life used  Status   Cycles  Fitted    Note
      north  elbow  at least 2.00%  unknown     1.0  original  lower bound: 0:01:00 of work unlogged, load stuck during swab

      TASKS, BY WEAR PER HOUR
      Task  Wear per hour   Wear   Logged  Unlogged  Hardest on   Note
      lift         12.00%  2.00%  0:10:00   0:00:00  north elbow
      cut           0.00%  0.00%  0:12:30   0:01:00
      swab          0.00%  0.00%  0:10:00   0:00:00

      WHAT USED EACH JOINT'S LIFE
      Arm    Joint  Task  Life used
      north  elbow  lift      2.00%
      """
    expect run_command("site --max-gap 5m") == printed(tables, max_gap: "300s")
  })
}
