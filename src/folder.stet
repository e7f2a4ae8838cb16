// Reads a site's folder, and a plan. No other module touches files.

part live_logs

import io
import streams
import system
import tasks
import xxh { Xxh64 }
import ./accounts { Arm, is_never_parked_in_a_task }
import ./log_parser { LogParser, header_in }
import ./plan { Step, step_in }
import ./rows { BadRow, Header, Layout, Reader, Row, Table }
import ./site { Contradiction, Site, SiteTable }

pub data BadLine { file: Text, line: Int, message: Text }

pub fn read_arms(folder: Path, now: Moment) -> List<Arm> {
  // No part is charged for a sample from more than a day after the run.
  claim if succeeds {
    every arm in result { arm.has_no_sample_after(now + 24h) }
  }

  claim if succeeds {
    every arm in result { is_never_parked_in_a_task(arm.schedule, arm.parked) }
  }

  var site = Site(now)
  for kind in SiteTable.all {
    name = "{kind.name}.csv"
    path: Path = "{folder}/{name}"
    if kind.is_optional and not io.exists(path) { continue }

    read_table(path, name, kind.layout, row => site.add_row(kind, row))
  }

  logs = find_logs("{folder}/logs")
  read_logs(logs, edit site) catch BadLine(bad) {
    // A rotation can cut a line in two, or take away the header that another log needs.
    for log in logs { log.refuse_change() }
    fail bad
  }

  site.into_arms()
}

fn read_logs(logs: [FoundLog], edit site: Site) {
  // A piece of a log may sort before the one that has its header, so the headers are read first.
  var headers = List<Header>()
  for log in logs {
    log.read_first_row(cells => {
      if header_in(cells) is some(header) { headers.push_unique(header) }
    })
  }

  for log in logs {
    var file = LogParser(headers)
    log.read_all_rows(cells => file.add(cells, edit site))
  }
}

// `name` is what messages call the file.
pub fn read_plan(path: Path, name: Str, arms: [Arm]) -> List<Step> {
  var steps = List<Step>()
  read_table(path, name, :plan, row => steps.push(step_in(row, arms)))
  if steps.is_empty() { fail Contradiction { message: "{name} lists no work" } }
  steps
}

fn read_table(path: Path, name: Str, layout: Layout, handle: fn(Row) fails BadRow) {
  file = io.open(path)
  var rows = Table { layout }
  read_rows(
    name,
    layout,
    cells => rows.add(cells, handle),
    (edit lines, _) => file.next_line(edit lines),
  )
}

// `next_line` is given the rows so far, and returns false if no more lines are to be read.
fn read_rows(
  name: Str,
  layout: Layout,
  handle: fn([Text]) fails BadRow,
  next_line: fn(edit streams.LineReader, Reader) -> Bool fails io.Error,
) {
  var lines = streams.LineReader.new(system.no_limit), rows = Reader(layout)
  {
    while next_line(edit lines, rows) { rows.add_line(lines.line_with_ending(), handle) }
    rows.finish()
  } catch BadRow(bad) {
    fail BadLine { file: name, line: rows.line_number(), message: bad.message }
  }
}
