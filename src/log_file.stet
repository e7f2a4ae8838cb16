// Reads the rows of one log file, which may have no header.

import time
import ./rows { BadRow, Header, Layout }
import ./site { Reading, Site, reading_in }

pub type LogFile { header: Header, is_started: Bool = false }

pub fn LogFile.new() -> LogFile { LogFile { header: usual_header() } }

fn usual_header() -> Header {
  names = Layout.log.columns.split(',').map(name => Text(name))
  Header.find(:log, names) catch _ { panic("a layout names each of its columns once") }
}

// Returns the header in a log's first row, or none if that row is a sample. A log that was split by
// lines has no header after its first piece.
fn header_in(cells: [Text]) -> Header? {
  if time.parse(cells[0].trim()) is not none { return none }
  Header.find(:log, cells)
}

// Takes the file's next row, and adds its sample to the site.
pub fn LogFile.add(edit self, cells: [Text], edit site: Site) {
  is_first = not replace(edit @is_started, true)
  if is_first and header_in(cells) is some(header) {
    @header = header
  } else {
    site.add_reading(reading_in(@header.row(cells)))
  }
}
