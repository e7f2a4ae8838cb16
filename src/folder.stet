// Reads a site's folder, and a plan. No other module touches files. The logs are read in
// live_logs.stet.

part live_logs

import io
import streams
import system
import tasks
import xxh { Xxh64 }
import ./accounts { Arm, is_never_parked_in_a_task }
import ./log_parser { LogParser, header_in }
import ./plan { Step, step_in }
import ./rows { BadRow, Header, Layout, Reader, Row, Table }
import ./site { Contradiction, Site, SiteTable }

pub data BadLine { file: Text, line: Int, message: Text }

pub fn read_arms(folder: Path, now: Moment) -> List<Arm> {
  // No part is charged for a sample from more than a day after the run.
  claim if succeeds {
    every arm in result { arm.has_no_sample_after(now + 24h) }
  }

  claim if succeeds {
    every arm in result { is_never_parked_in_a_task(arm.schedule, arm.parked) }
  }

  var site = Site(now)
  for kind in SiteTable.all {
    name = "{kind.name}.csv"
    path: Path = "{folder}/{name}"
    if kind.is_optional and not io.exists(path) { continue }

    read_table(path, name, kind.layout, row => site.add_row(kind, row))
  }

  read_logs("{folder}/logs", edit site)
  site.into_arms()
}

// `name` is what messages call the file.
pub fn read_plan(path: Path, name: Str, arms: [Arm]) -> List<Step> {
  var steps = List<Step>()
  read_table(path, name, :plan, row => steps.push(step_in(row, arms)))
  if steps.is_empty() { fail Contradiction { message: "{name} lists no work" } }
  steps
}

fn read_table(path: Path, name: Str, layout: Layout, handle: fn(Row) fails BadRow) {
  file = io.open(path)
  var rows = Table { layout }
  read_rows(
    name,
    layout,
    cells => rows.add(cells, handle),
    (edit lines, _) => file.next_line(edit lines),
  )
}

// `next_line` is given the rows so far, and returns false if no more lines are to be read.
fn read_rows(
  name: Str,
  layout: Layout,
  handle: fn([Text]) fails BadRow,
  next_line: fn(edit streams.LineReader, Reader) -> Bool fails io.Error,
) {
  var lines = streams.LineReader.new(system.no_limit), rows = Reader(layout)
  {
    while next_line(edit lines, rows) { rows.add_line(lines.line_with_ending(), handle) }
    rows.finish()
  } catch BadRow(bad) {
    fail BadLine { file: name, line: rows.line_number(), message: bad.message }
  }
}
