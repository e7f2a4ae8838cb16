// How a log is split into files never changes an answer.

import server/scenarios { CommandResult, run_command, write_file }
import ./helpers {
  Level, Piece, cycles_header, log_line, log_lines, morning, refused, run_plan, standard_cycles,
  standard_loads, standard_rows, task_row, with_joints, with_site, write_log, write_piece,
  write_rows,
}

// Deals the lines into logs/0, logs/1 and logs/2. Each goes into its two pieces, which may be one.
fn deal(lines: [Text], pieces: [[Piece; 2]], has_headers: Bool) {
  for piece in 0..3 {
    var dealt = List<Text>()
    for at, line in lines {
      if pieces[at].has(piece) { dealt.push(line) }
    }

    if has_headers { write_log("{piece}", dealt) } else { write_piece("{piece}", dealt) }
  }
}

test "the example in ASTM E1049 has the same cycles wherever it's split" with scenarios {
  with_site(() => {
    lines = log_lines("A,elbow", standard_loads)
    for cut in 0..=lines.size {
      write_log("z.csv", lines[..cut])
      write_piece("a", lines[cut..])
      expect run_command("site --cycles") == CommandResult { stdout: standard_cycles }
    }
  })
}

test "a log has the same cycles wherever it's split, whatever its columns" with scenarios {
  with_site(() => {
    columns = each(
      "time,joint,arm,load",
      "load,joint,arm,time",
      "time,arm,joint,load,heat",
      "heat,time,arm,joint,load",
      "time,arm,joint,heat,load",
    )
    lines = ["{columns}\n"] + log_lines("A,elbow", standard_loads, columns: columns)
    for cut in 0..=lines.size {
      write_piece("z/z.csv", lines[..cut])
      write_piece("a", lines[cut..])
      expect run_command("site --cycles") == CommandResult { stdout: standard_cycles }
    }
  })
}

test "several logs with their own columns may be split at once" with scenarios {
  with_site(() => {
    write_rows(:joints, ["A,elbow,steel", "A,wrist,steel", "B,elbow,steel"])
    logs = [
      ("joint,arm,time,load", "A,elbow"),
      ("time,arm,joint,load,heat", "A,wrist"),
      ("load,heat,time,arm,joint", "B,elbow"),
    ]
    var expected = Text(cycles_header)
    for at, (columns, joint) in logs {
      lines = log_lines(joint, standard_loads, columns: columns)
      write_file("site/logs/{at}-start", "\n,,,\n{columns}\n{lines[..4].join("")}")
      write_piece("{at}-end", lines[4..])
      expected.add(standard_rows(joint))
    }

    expect run_command("site --cycles") == CommandResult { stdout: expected }
  })
}

test "a piece whose row fits two joints needs a header" with scenarios {
  with_joints(["1,2", "2,1"], () => {
    columns = "time,joint,arm,load"
    lines = log_lines("1,2", [0, 10], columns: columns)
    write_log("a.csv", lines[..1], columns)
    write_piece("b", lines[1..])
    expect run_command("site") == refused(
      "logs/b: line 1: this log needs a header, since its columns fit more than one order"
    )
  })
}

test "where arms and joints share names, a piece never goes to another joint" with scenarios {
  with_site(() => {
    write_rows(:joints, ["1,1,steel", "1,2,steel", "2,1,steel", "2,2,steel"])
    write_rows(:tasks, [])
    columns = "time,joint,arm,load"
    lines = log_lines("1,2", standard_loads, columns: columns)
    for cut in 0..lines.size {
      write_log("a", lines[..cut], columns)
      write_piece("b", lines[cut..])
      expect run_command("site --cycles") == refused(
        "logs/b: line 1: this log needs a header, since its columns fit more than one order"
      )

      write_log("b", lines[cut..], columns)
      expect run_command("site --cycles") == CommandResult {
        stdout: "{cycles_header}1,1,0,0.0,yes\n{standard_rows("1,2")}2,1,0,0.0,yes\n2,2,0,0.0,yes\n",
      }
    }
  })
}

test "pieces may overlap or be in a folder, and a hidden file isn't one" with scenarios {
  with_joints(["A,elbow"], () => {
    columns = "load,heat,joint,arm,time"
    lines = log_lines("A,elbow", standard_loads, columns: columns)
    write_log("z.csv", lines[..3], columns)
    write_piece("old/b", lines[2..7])
    write_piece("a.csv", lines[6..])
    write_file("site/logs/.notes", "not a log")
    expect run_command("site --cycles")
      == CommandResult { stdout: cycles_header + standard_rows("A,elbow") }
  })
}

test "a hidden folder holds no logs" with scenarios {
  with_site(() => {
    write_file("site/logs/.old/a.csv", "load,arm,joint,time\nnot a sample")
    write_piece("a.csv", log_lines("A,elbow", standard_loads))
    expect run_command("site --cycles") == CommandResult { stdout: standard_cycles }
  })
}

test "a log that's cut inside its last line is refused" with scenarios {
  with_joints(["A,elbow"], () => {
    write_log("a.csv", log_lines("A,elbow", [0, 10]) + ["2026-03-02T08:00:02Z,A,elbow,12"])
    expect run_command("site")
      == refused("logs/a.csv: line 4: the line has no ending, so the log may have been cut short")
  })
}

test "a log that's cut inside a quoted cell is refused" with scenarios {
  with_site(() => {
    write_file("site/logs/a", "time,arm,joint,load,note\n2026-03-02T08:00:00Z,A,elbow,1,\"two\n")
    write_file("site/logs/b", "lines\"\n2026-03-02T08:00:01Z,A,elbow,2,\n")
    expect run_command("site") == refused("logs/b: line 1: an unquoted cell contains a quote")
  })
}

test "a load is stuck or not, wherever its log is split" with scenarios {
  with_joints(["north,wrist"], () => {
    write_rows(:tasks, [task_row("north,cut", 0, 10)])
    (loads, row) = each(([7, 7, 7], "0,0.0,yes"), ([7, 7, 8], "1,0.5,no"))
    lines = log_lines("north,wrist", loads, step: 5m)
    for cut in 0..=lines.size {
      write_log("z.csv", lines[..cut])
      write_piece("a", lines[cut..])
      expect run_command("site --cycles --max-gap 5m")
        == CommandResult { stdout: "{cycles_header}north,wrist,{row}\n" }
    }
  })
}

test "however a log's lines are dealt into files, the output is the same" (
  samples: List<(Level, [Piece; 2])>,
) with scenarios {
  with_site(() => {
    lines = log_lines("A,elbow", samples.map(sample => Int(sample.0)))
    write_log("0", lines)
    command = each("site", "site --cycles")
    whole = run_command(command)
    expect whole.exit_code == 0

    deal(lines, samples.map(sample => sample.1), has_headers: true)
    expect run_command(command) == whole
  })
}

type ThreeLevels = Int where 0 <= it < 3

test "however logs are dealt into files, a forecast is the same" (
  samples: List<(Bool, ThreeLevels, [Piece; 2])>,
) with scenarios {
  with_joints(["A,elbow", "B,elbow"], () => {
    write_rows(:tasks, [
      task_row("A,cut", 0, 10),
      task_row("A,lift", 10, 60),
      task_row("B,cut", 0, 60),
    ])
    write_rows(:replacements, ["A,elbow,2026-03-02T08:25:00Z"])

    // With only three loads, some rows are stuck, and some go above the table.
    var lines = List<Text>()
    for at, (is_a, level, _) in samples {
      taken = morning + samples[..at].count(sample => sample.0 == is_a) * 5m
      lines.push(log_line(if is_a { "A,elbow" } else { "B,elbow" }, taken, level * 11))
    }

    plan: List<Text> = ["A,cut,1", "B,lift,2", "A,lift,3", "B,cut,0.5"]
    write_log("0", lines)
    whole = run_plan(plan)
    expect whole.exit_code == 0

    deal(lines, samples.map(sample => sample.2), has_headers: false)
    expect run_plan(plan) == whole
  })
}
