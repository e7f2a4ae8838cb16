// Logs that change during a run.

import sim
import server/scenarios {
  CommandResult, read_file, remove_file, run_command, start_command, wait, write_file,
}
import ./helpers { log_header, log_lines, standard_cycles, standard_loads, with_site, write_piece }

const last_operation = 90

// Runs `site --cycles`, and changes the logs just before one of its file operations. A test that
// calls this is run for each of them.
fn run_during(change: concurrent fn()) -> CommandResult {
  operation = each(1..=last_operation)
  (run, changed) =
    sim.pause_at_file_operation(operation, 1m, () => run_command("site --cycles"), _ => change())
  if operation == last_operation { expect changed is none }  // So none was left out.
  run
}

// Whether the run stopped as it should if one of these logs changed.
fn is_stopped_by(run: CommandResult, logs: [Str]) -> Bool {
  run.exit_code == 2 and run.stdout == "" and logs.any(name => run.stderr.contains("logs/{name}:"))
}

test "a log that's rotated during a run is counted, or else the run stops" with scenarios {
  with_site(() => {
    lines = log_lines("A,elbow", standard_loads)
    write_piece("z", lines)
    is_renamed = each(true, false)
    run = run_during(() => {
      write_piece("z.1", lines)
      if is_renamed { remove_file("site/logs/z") }
      write_piece("z", [])
    })

    expect run == CommandResult { stdout: standard_cycles } or is_stopped_by(run, ["z"])
  })
}

test "wherever a log's lines go during a run, they're counted, or the run stops" with scenarios {
  set_time_limit(120s)
  with_site(() => {
    // The piece in logs/b can only be read with the header that moves.
    columns = "load,joint,arm,time"
    lines = log_lines("A,elbow", standard_loads, columns: columns)
    moved = ["{columns}\n"] + lines[..6]
    write_piece("a", [])
    write_piece("b", lines[6..])
    write_piece("m", moved)

    // They may go to a new log, to a new folder, or to the end of a log that has been read.
    target = each("m.1", "old/m", "a")

    // The old log may be gone, or be emptied or replaced, and then grow back to its size or more.
    refill = ["{columns}\n"] + [0, 1, 0, 1, 0, 1].map(at => copy lines[at])
    (is_removed, next) = each<(Bool, List<Text>?)>(
      (true, none),
      (true, []),
      (false, []),
      (false, refill),
      (true, refill + [lines[0]]),
    )
    expect refill.join("").size == moved.join("").size

    run = run_during(() => {
      write_piece("{target}", moved)
      if is_removed { remove_file("site/logs/m") }
      if next is some(refilled) { write_piece("m", refilled) }
    })

    expect run == CommandResult { stdout: standard_cycles } or is_stopped_by(run, ["m"])
  })
}

test "a log that's added to or begun during a run doesn't stop it" with scenarios {
  with_site(() => {
    lines = log_lines("A,elbow", standard_loads)
    write_piece("a", [])
    write_piece("m", lines)
    path = "site/logs/{each("a", "m", "new")}"
    longer = "{read_file(path) else log_header}{lines[8]}"
    run = run_during(() => write_file(path, longer))
    expect run == CommandResult { stdout: standard_cycles }
  })
}

// A reader can see part of a write that's under way, even if it's of whole lines.
test "a run waits for the rest of a row that's being written" with scenarios {
  with_site(() => {
    columns = "time,arm,joint,load,note"
    rows = log_lines("A,elbow", standard_loads, columns: columns)
    log = "{columns}\n{rows.join("")}"
    write_file("site/logs/a", log[..each(3, log.size - 12, log.size - 6, log.size - 1)])
    run = start_command("site --cycles")
    wait(200ms)
    write_file("site/logs/a", log)
    expect run.wait_for_exit(1m) == 0 and run.stdout() == standard_cycles
  })
}
