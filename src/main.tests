// These tests run the real main on a simulated machine.
import server/scenarios { CommandResult, run_command, write_file }

// Runs a test's commands beside a site with one arm, which has no logs yet.
fn with_site(scene: fn()) {
  files: [(Str, [u8])] = [
    ("site/curves.csv", "curve,range,cycles\nsteel,10,50\nsteel,20,10\n"),
    ("site/joints.csv", "arm,joint,curve\nA,elbow,steel\nA,wrist,steel\n"),
    ("site/tasks.csv", "arm,task,start,end\nA,cut,2020-01-06T08:00:00Z,2020-01-06T08:00:08Z\n"),
    ("site/replacements.csv", "arm,joint,date\n"),
    ("site/logs/.keep", "A hidden file isn't a log."),
  ]
  scenarios.run(main, autostart: false, files: files, scene)
}

const log_header = "time,arm,joint,load\n"

// Returns a log's lines, with a sample for each second from the start of the site's task.
fn log_lines(joint: Str, loads: [Int]) -> List<Text> {
  start = Moment.from_seconds(1_578_297_600)
  List.filled_by(loads.size, at => "{start + at * 1s},A,{joint},{loads[at]}\n")
}

const standard_loads = [-2, 1, -3, 5, -1, 3, -4, 4, -2]
const standard_cycles = """
  arm,joint,range,cycles
  A,elbow,9,0.5
  A,elbow,8,1.0
  A,elbow,6,0.5
  A,elbow,4,1.5
  A,elbow,3,0.5

  """

test "the example in ASTM E1049 has the same cycles wherever it's split" with scenarios {
  with_site(() => {
    lines = log_lines("elbow", standard_loads)
    for cut in 0..=lines.size {
      write_file("site/logs/z.csv", log_header + lines[..cut].join(""))
      write_file("site/logs/a", lines[cut..].join(""))
      expect run_command("site --cycles") == CommandResult { stdout: standard_cycles }
    }
  })
}

type Level = Int where -9 <= it <= 9
type Piece = Int where 0 <= it < 3

test "however a log's lines are dealt into files, the output is the same" (
  samples: List<(Level, Piece, Piece)>,
) with scenarios {
  with_site(() => {
    lines = log_lines("elbow", samples.map(sample => Int(sample.0)))
    write_file("site/logs/0.csv", log_header + lines.join(""))
    command = each("site", "site --cycles")
    whole = run_command(command)
    expect whole.exit_code == 0

    // A line goes into one file or two.
    for piece in 0..3 {
      var text = Text(log_header)
      for at, (_, first, second) in samples {
        if piece == first or piece == second { text.add(lines[at]) }
      }

      write_file("site/logs/{piece}.csv", text)
    }

    expect run_command(command) == whole
  })
}

test "--max-gap decides whether a sparse log is continuous" with scenarios {
  with_site(() => {
    for joint in ["elbow", "wrist"] {
      lines = log_lines(joint, standard_loads)
      write_file("site/logs/{joint}.csv", lines[0] + lines[8])
    }

    expect run_command("site").stdout.count("lower bound: 0:00:03 of work unlogged") == 2
    expect not run_command("site").stdout.contains("comfortable")
    expect run_command("site --max-gap 8s").stdout.count("comfortable") == 2
  })
}

test "bad input stops the run, and the message says where it is" with scenarios {
  with_site(() => {
    write_file("site/logs/a.csv", log_header + "\n2020-01-06T08:00:00Z,A,elbow,?\n")
    expect run_command("site") == CommandResult {
      exit_code: 1,
      stderr: "fatigue: logs/a.csv: line 3: expected a load from -1e12 to 1e12, but found \"?\"\n",
    }

    write_file("site/logs/a.csv", log_header + "2020-01-06T08:00:00Z,A,elbow,1")
    expect run_command("site") == CommandResult {
      exit_code: 1,
      stderr: "fatigue: logs/a.csv: line 2: the line has no ending, so the log may have been cut short\n",
    }

    write_file("site/logs/a.csv", log_lines("elbow", [1])[0])
    write_file("site/logs/b.csv", log_lines("elbow", [2])[0])
    expect run_command("site") == CommandResult {
      exit_code: 1,
      stderr: "fatigue: the logs give A elbow two different loads at 2020-01-06T08:00:00.000Z\n",
    }

    write_file("site/tasks.csv", "")
    expect run_command("site") == CommandResult {
      exit_code: 1,
      stderr: "fatigue: tasks.csv: line 1: expected a header with the columns arm,task,start,end\n",
    }
  })
}

test "a missing file or a bad option exits with 2" with scenarios {
  with_site(() => {
    expect run_command("none") == CommandResult {
      exit_code: 2,
      stderr: "fatigue: none/curves.csv: no such file or folder\n",
    }

    expect run_command("").exit_code == 2
    expect run_command("site --max-gap 0s").exit_code == 2
    expect run_command("--help").stdout.contains("--max-gap")
  })
}
