// Reads a site's folder, and a plan. No other module touches files.

import io
import streams
import system
import ./accounts { Arm, is_never_parked_in_a_task }
import ./log_file { LogFile, header_in }
import ./plan { Step, step_in }
import ./rows { BadRow, Header, Layout, Reader, Table }
import ./site { Contradiction, Site }

pub data BadLine { file: Text, line: Int, message: Text }

pub fn read_arms(folder: Path, now: Moment) -> List<Arm> {
  // No part is charged for a sample from more than a day after the run.
  claim if succeeds {
    every arm in result { arm.has_no_sample_after(now + 24h) }
  }

  claim if succeeds {
    every arm in result { is_never_parked_in_a_task(arm.schedule, arm.parked) }
  }

  var site = Site(now)
  for layout in [Layout.curves, :joints, :tasks, :parked, :replacements] {
    name = "{layout.name}.csv"
    path: Path = "{folder}/{name}"
    if layout is :parked and not io.exists(path) { continue }

    var rows = Table { layout }
    read_rows(path, name, layout, :all_rows, cells => {
      rows.add(cells, row => site.add(layout, row))
    })
  }

  // Every file is a log, whatever its extension, since the pieces of a split one often have none.
  logs = io
    .walk("{folder}/logs", below => not is_hidden(below))
    .filter(entry => entry.stat.kind is not :folder and not is_hidden(entry.name))

  // A piece of a log may sort before the one that has its header, so the headers are read first.
  var headers = List<Header>()
  for entry in logs {
    read_rows(entry.path, "logs/{entry.name}", :log, :first_row, cells => {
      if header_in(cells) is some(header) { headers.push_unique(header) }
    })
  }

  for entry in logs {
    var log = LogFile(headers)
    read_rows(entry.path, "logs/{entry.name}", :log, :all_rows, cells => log.add(cells, edit site))
  }

  site.into_arms()
}

fn is_hidden(path: Str) -> Bool { path.split('/').any(name => name.starts_with(".")) }

// `name` is what messages call the file.
pub fn read_plan(path: Path, name: Str, arms: [Arm]) -> List<Step> {
  var rows = Table { layout: :plan }, steps = List<Step>()
  read_rows(path, name, :plan, :all_rows, cells => {
    rows.add(cells, row => steps.push(step_in(row, arms)))
  })

  if steps.is_empty() { fail Contradiction { message: "{name} lists no work" } }
  steps
}

type Extent = first_row | all_rows

fn read_rows(
  path: Path,
  name: Str,
  layout: Layout,
  extent: Extent,
  handle: fn([Text]) fails BadRow,
) {
  file = io.open(path)
  var lines = streams.LineReader.new(system.no_limit), rows = Reader(layout)
  {
    while file.next_line(edit lines) {
      rows.add_line(lines.line_with_ending(), handle)
      if extent is :first_row and rows.has_rows { return }
    }

    rows.finish()
  } catch BadRow(bad) {
    fail BadLine { file: name, line: rows.line_number(), message: bad.message }
  }
}
