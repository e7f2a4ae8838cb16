// Time zones, replacements that have only a date, and clocks that are ahead.

import time
import server/scenarios { run_command }
import ./helpers {
  Piece, Zone, log_line, log_lines, march_2_at, morning, needs_timestamp, printed, printed_life,
  refused, with_joints, with_site, write_log, write_piece, write_rows,
}

// This is 08:00 in Japan, and still the day before in UTC.
const japan_morning = morning - 9h

const six_cycles = [0, 20, 0, 20, 0, 20, 0, 20, 0, 20, 0, 20, 0]

test "if a log is written east of UTC, a replacement needs a timestamp" with scenarios {
  with_joints(["north,elbow"], () => {
    write_log("a.csv", log_lines("north,elbow", six_cycles, japan_morning, zone: :japan))
    write_rows(:replacements, ["north,elbow,2026-03-02"])
    expect run_command("site") == needs_timestamp("north elbow", "2026-03-02")

    write_rows(:replacements, ["north,elbow,2026-03-02T06:00:00+09:00"])
    expect printed_life("north", "elbow") == "60.00%"
  })
}

test "if a task is written east of UTC, a replacement needs a timestamp" with scenarios {
  with_joints(["north,elbow"], () => {
    lines = log_lines("north,elbow", six_cycles, japan_morning)
    write_log("a.csv", lines)
    write_rows(:tasks, ["north,cut,2026-03-02T08:00:00+09:00,2026-03-02T08:00:12+09:00"])
    write_rows(:replacements, ["north,elbow,2026-03-02"])
    expect run_command("site --cycles") == needs_timestamp("north elbow", "2026-03-02")
  })
}

test "if just a task's end is east of UTC, a replacement needs a timestamp" with scenarios {
  with_joints(["A,elbow"], () => {
    write_log("a.csv", log_lines("A,elbow", [0, 10, 0]))
    write_rows(:tasks, ["A,cut,2026-03-02T08:00:00Z,2026-03-02T09:00:02+01:00"])
    write_rows(:replacements, ["A,elbow,2026-03-02"])
    expect run_command("site") == needs_timestamp("A elbow", "2026-03-02")
  })
}

test "at UTC and west of it, a replacement may have only a date" with scenarios {
  with_joints(["north,elbow"], () => {
    write_log("a.csv", log_lines("north,elbow", six_cycles, zone: :plus_zero))
    write_rows(:tasks, ["north,cut,2026-03-02T03:00:00-05:00,2026-03-02T03:00:12-05:00"])
    write_rows(:replacements, ["north,elbow,2026-03-02"])
    tables = """
      JOINTS, BY LIFE USED
      Arm    Joint  Life used  Status  Cycles  Fitted      Note
      north  elbow     60.00%  watch      6.0  2026-03-02

      TASKS, BY WEAR PER HOUR
      Task  Wear per hour    Wear   Logged  Unlogged  Hardest on   Note
      cut       18000.00%  60.00%  0:00:12   0:00:00  north elbow

      WHAT USED EACH JOINT'S LIFE
      Arm    Joint  Task  Life used
      north  elbow  cut      60.00%
      """
    expect run_command("site") == printed(tables)
  })
}

type MinuteOfDay = Int where 0 <= it < 1440

test "in no zone does a report leave out work from the day that a part was fitted" (
  zone: Zone,
  minute: MinuteOfDay,
) with scenarios {
  with_joints(["A,elbow", "A,wrist"], () => {
    start = march_2_at("00:00:00") + (minute - zone.minutes_east) * 1m
    write_piece("a", log_lines("A,elbow", [0, 20], start, zone: zone))
    write_rows(:replacements, ["A,elbow,2026-03-02"])
    if run_command("site") != needs_timestamp("A elbow", "2026-03-02") {
      expect printed_life("A", "elbow") == "5.00%"
    }
  })
}

// A sample may be in the logs twice, written in two zones.
type ZonedSamples = List<(Piece, Zone, Piece)> where it.size <= 4

// Writes a task for arm A, and samples of its elbow, each given as its second, its zone and its
// file. Only one of the files has a header.
fn write_zoned_work(task: (Zone, Zone), samples: ZonedSamples) {
  (start, columns) = (march_2_at("00:00:00"), "joint,arm,time,load")
  write_rows(:tasks, ["A,cut,{task.0.stamp(start)},{task.1.stamp(start + 2s)}"])
  for piece in 0..3 {
    lines = samples.filter(sample => sample.2 == piece).map(((second, zone, _)) => {
      log_line("A,elbow", start + second * 1s, second * 5, columns, zone)
    })

    if piece == 1 { write_log("{piece}", lines, columns) } else { write_piece("{piece}", lines) }
  }
}

test "zones only matter if one is east of UTC and a replacement has just a date" (
  task: (Zone, Zone),
  samples: ZonedSamples,
  has_bare_date: Bool,
) with scenarios {
  with_joints(["A,elbow", "B,wrist"], () => {
    // Neither another arm nor a later replacement excuses a bare date.
    earlier = if has_bare_date { "2026-02-01" } else { "2026-02-01T00:00:00Z" }
    write_rows(:replacements, ["B,wrist,{earlier}", "B,wrist,2026-03-01T09:00:00+09:00"])
    write_zoned_work((:utc, :utc), samples.map(((second, _, piece)) => (second, Zone.utc, piece)))
    in_utc = run_command("site")
    expect in_utc.exit_code == 0

    write_zoned_work(task, samples)
    zones = samples.map(sample => sample.1) + [task.0, task.1]
    is_refused = has_bare_date and zones.any(zone => zone.minutes_east > 0)
    expect run_command("site")
      == if is_refused { needs_timestamp("B wrist", "2026-02-01") } else { in_utc }
  })
}

test "a sample from a clock that's years ahead stops the run" with scenarios {
  with_joints(["north,elbow"], () => {
    write_rows(:tasks, ["north,cut,2026-03-02T08:00:00Z,2026-03-02T08:00:04Z"])
    write_rows(:replacements, ["north,elbow,2026-04-01"])
    right = log_lines("north,elbow", [0, 10, 0, 10, 0])
    start = time.parse("2062-03-02T08:00:00Z") else panic("that's a timestamp")
    wrong = log_lines("north,elbow", [0, 20, 0], start)
    write_log("a.csv", right + wrong)
    expect run_command("site") == refused(
      "logs/a.csv: line 7: the sample at 2062-03-02T08:00:00.000Z is more than 24 hours in the future"
    )
  })
}

type HoursAhead = Int where 22 <= it <= 26

test "a sample is refused just if it's over a day ahead, in any zone and any piece of a log" (
  samples: List<(HoursAhead, Zone, Bool)>,
) with scenarios {
  with_site(() => {
    // The runs take a moment, so each sample is a minute short of its hour.
    start = Clock.now().round_down(1s) - 1m
    write_rows(:tasks, ["A,cut,{start + 1h},{start + 1000h}"])
    pieces = [samples.filter(sample => sample.2), samples.filter(sample => not sample.2)]
    columns = "load,time,arm,joint"
    var expected = ""
    for number, piece in pieces {
      var lines: List<Text> = if number == 1 { ["{columns}\n"] } else { [] }
      for (hours, zone, _) in piece {
        taken = start + hours * 1h
        lines.push(log_line("A,elbow", taken, 0, columns, zone))
        if hours > 24 and expected.is_empty() {
          expected = "fatigue: logs/{number}: line {lines.size}: the sample at {taken} is more than 24 hours in the future\n"
        }
      }

      write_piece("{number}", lines)
    }

    run = run_command("site")
    expect run.stderr == expected and run.exit_code == if expected.is_empty() { 0 } else { 1 }
  })
}
