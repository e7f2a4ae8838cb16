// Options and exit codes. The other tests that run main are in scenes/, a file for each subject.

import server/scenarios { CommandResult, run_command, write_file }
import ./scenes/helpers {
  forecast_of, log_header, log_lines, refused, task_row, with_joints, with_site, write_log,
  write_piece, write_plan, write_rows,
}

test "bad input stops the run, and the message says where it is" with scenarios {
  with_site(() => {
    write_file("site/logs/a.csv", log_header + "\n2026-03-02T08:00:00Z,A,elbow,?\n")
    expect run_command("site")
      == refused("logs/a.csv: line 3: expected a load from -1e12 to 1e12, but found \"?\"")

    write_file("site/logs/a.csv", log_header + "2026-03-02T08:00:00Z,A,elbow,1")
    expect run_command("site")
      == refused("logs/a.csv: line 2: the line has no ending, so the log may have been cut short")

    write_piece("a.csv", log_lines("A,elbow", [1]))
    write_piece("b.csv", log_lines("A,elbow", [2]))
    expect run_command("site")
      == refused("the logs give A elbow two different loads at 2026-03-02T08:00:00.000Z")

    write_file("site/tasks.csv", "")
    expect run_command("site")
      == refused("tasks.csv: line 1: expected a header with the columns arm,task,start,end")
  })
}

test "a missing file or a bad option exits with 2" with scenarios {
  with_site(() => {
    expect run_command("none") == CommandResult {
      exit_code: 2,
      stderr: "fatigue: none/curves.csv: no such file or folder\n",
    }

    expect run_command("").exit_code == 2
    expect run_command("site --max-gap 0s").exit_code == 2
    expect run_command("--help").stdout.contains("--max-gap")
  })
}

test "an unreadable plan, or one with --cycles, exits with 2" with scenarios {
  with_site(() => {
    expect run_command("site --plan plan.csv")
      == CommandResult { exit_code: 2, stderr: "fatigue: plan.csv: no such file or folder\n" }

    write_plan(["A,cut,1"])
    both = run_command("site --plan plan.csv --cycles")
    expect both.exit_code == 2 and both.stdout == ""
    expect both.stderr.contains("--plan can't be used with --cycles")
  })
}

test "a second --max-gap replaces the first, and a plan needs no last line ending" with scenarios {
  with_joints(["A,elbow"], () => {
    write_rows(:tasks, [task_row("A,cut", 0, 20)])
    write_log("a.csv", log_lines("A,elbow", [0, 20, 10, 20, 20], step: 5m))
    write_file("plan.csv", "arm,task,hours\nA,cut,5.00001")
    tables = """
      JOINTS, BY LIFE USED AFTER THE PLAN
      Arm  Joint    Now  Plan adds    After  Status         Runs out            Note
      A    elbow  7.00%    105.00%  112.00%  WILL NOT LAST  4:25:42 during cut

      WHAT THE PLAN WOULD USE
      Arm  Joint  Task  Planned  Wear per hour     Adds  Based on  From
      A    elbow  cut   5:00:01         21.00%  105.00%   0:20:00
      """
    expect run_command("site --max-gap 1s --plan=plan.csv --max-gap 5m") == forecast_of(tables)
  })
}

test "a second --plan is refused" with scenarios {
  with_joints(["A,elbow"], () => {
    write_rows(:tasks, [task_row("A,cut", 0, 10)])
    write_log("a.csv", log_lines("A,elbow", [0, 10, 0], step: 5m))
    write_plan(["A,cut,12"])
    write_plan(["A,cut,1"], name: "more.csv")
    run = run_command("site --plan plan.csv --plan more.csv --max-gap 5m")
    expect run.exit_code == 2 and run.stdout == "" and run.stderr.contains("--plan")
  })
}

table Argument | words: Str        | is_plan: Bool {
  plan         | "--plan plan.csv" | true
  joined_plan  | "--plan=plan.csv" | true
  other_plan   | "--plan more.csv" | true
  missing_plan | "--plan gone.csv" | true
  max_gap      | "--max-gap 5m"    | false
}

type Arguments = List<Argument> where it.size <= 3

test "however its options are written, a run never leaves out a plan that it was given" (
  before: Arguments,
  after: Arguments,
) with scenarios {
  with_site(() => {
    write_plan(["A,cut,12"])
    write_plan(["A,cut,1"], name: "more.csv")
    words = before.map(each => each.words) + ["site"] + after.map(each => each.words)
    run = run_command(words.join(" "))
    plans = (before + after).filter(each => each.is_plan)
    if plans.size > 1 {
      expect run.exit_code == 2 and run.stdout == "" and run.stderr.contains("--plan")
    } else if plans == [:missing_plan] {
      expect run.exit_code == 2 and run.stderr.contains("gone.csv")
    } else {
      expect run.exit_code == 0 and run.stdout.contains("THE PLAN") == (plans.size == 1)
    }
  })
}
