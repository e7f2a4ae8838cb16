// Reads a site's folder. No other module touches files.

import io
import streams
import system
import ./accounts { Arm }
import ./log_file { LogFile }
import ./rows { BadRow, Layout, Reader, Table }
import ./site { Site }

pub data BadLine { file: Text, line: Int, message: Text }

pub fn read_arms(folder: Path, now: Moment) -> List<Arm> {
  var site = Site(now)
  for layout in [Layout.curves, :joints, :tasks, :replacements] {
    name = "{layout.name}.csv"
    var rows = Table { layout }
    read_rows(
      "{folder}/{name}",
      name,
      layout,
      cells => rows.add(cells, row => site.add(layout, row)),
    )
  }

  // Every file is a log, whatever its extension, since the pieces of a split one often have none.
  for entry in io.walk("{folder}/logs", below => not is_hidden(below)) {
    if entry.stat.kind is :folder or is_hidden(entry.name) { continue }
    var log = LogFile()
    read_rows(entry.path, "logs/{entry.name}", :log, cells => log.add(cells, edit site))
  }

  site.into_arms()
}

fn is_hidden(path: Str) -> Bool { path.split('/').any(name => name.starts_with(".")) }

fn read_rows(path: Path, name: Str, layout: Layout, handle: fn([Text]) fails BadRow) {
  file = io.open(path)
  var lines = streams.LineReader.new(system.no_limit), rows = Reader(layout)
  {
    while file.next_line(edit lines) { rows.add_line(lines.line_with_ending(), handle) }

    rows.finish()
  } catch BadRow(bad) {
    fail BadLine { file: name, line: rows.line_number(), message: bad.message }
  }
}
