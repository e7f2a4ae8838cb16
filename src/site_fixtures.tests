// Builds a Site for tests, by the calls that the program makes for each row of its files.

import time
import ./log_parser { LogParser }
import ./rows { Header }
import ./site { Site, SiteTable }

pub const today = "2026-06-01T12:00:00Z"

pub fn moment(text: Str) -> Moment { time.parse(text) else panic("that's a timestamp") }

fn cells_of(line: Str) -> List<Text> { line.split(',').map(cell => Text(cell)) }

// Returns a site with these joints, each written as "arm,joint".
pub fn site_with(joints: [Str], now: Str = today) -> Site {
  var site = Site(moment(now))
  add_rows(edit site, :curves, "steel,100,8e3\nsteel,200,1000.9\nsteel,10,inf")
  for joint in joints { add_rows(edit site, :joints, "{joint},steel") }
  site
}

pub fn add_rows(edit site: Site, kind: SiteTable, text: Str) {
  header = Header.find(kind.layout, cells_of(kind.layout.columns))
  for line in text.lines() {
    cells = cells_of(line)
    site.add_row(kind, header.row(cells))
  }
}

// Adds a log, beside others that have these headers.
pub fn add_log(edit site: Site, lines: [Str], beside: [Str] = []) {
  var parser = LogParser(beside.map(line => Header.find(:log, cells_of(line))))
  for line in lines { parser.add(cells_of(line), edit site) }
}
