// Turns the rows of one log file, which may have no header, into a site's samples.
//
// A log that was split by lines has no header after its first piece, and nothing says which file
// that piece is. So a file without one may have the header of any log of the site, or the usual
// columns. Its rows rule out those that are far from fitting, and what's left has to agree.

import time
import ./rows { BadRow, Header, Layout }
import ./site { Reading, Site }

// `headers` are those that the file may have, going by its rows so far.
pub type LogParser { headers: List<Header>, is_started: Bool = false }
  claim @headers.size > 0

// Takes the headers of all of the site's logs.
pub fn LogParser.new(take headers: List<Header>) -> LogParser {
  claim every header in old headers { result.headers.has(header) }

  headers.push_unique(usual_header())
  LogParser { headers }
}

fn usual_header() -> Header {
  names = Layout.log.columns.split(',').map(name => Text(name))
  Header.find(:log, names) catch _ { panic("a layout names each of its columns once") }
}

// Returns the header in a log's first row, or none if that row is a sample.
pub fn header_in(cells: [Text]) -> Header? {
  Header.find(:log, cells) catch problem {
    if cells.any(cell => time.parse(cell.trim()) is not none) { return none }
    fail problem
  }
}

// Takes the file's next row, and adds its sample to the site.
pub fn LogParser.add(edit self, cells: [Text], edit site: Site) {
  // Whichever header the row was written under, it's never read as any other sample, and that
  // header is kept for the rows that follow.
  claim before Site.add_reading(_, added) {
    every header in old @headers {
      if reading_under(header, cells, old site) is some(own) { added == own }
    }
  }

  claim every header in old @headers {
    if succeeds and Site.add_reading called and reading_under(header, cells, old site) is not none {
      @headers.has(header)
    }
  }

  // Only a header in the first row adds no sample, and then it's the file's only one.
  claim Site.add_reading.calls.size <= 1
  claim if succeeds and Site.add_reading never called {
    not old @is_started and header_in(cells) is some(header) and @headers == [header]
  }

  is_first = not replace(edit @is_started, true)
  if is_first and header_in(cells) is some(header) {
    @headers = [header]
    return
  }

  if @headers.size > 1 { @headers = possible_headers(@headers, cells, site) }
  site.add_reading(site.reading_in(@headers[0].row(cells)))
}

// Returns the headers that the row may have, and fails unless they all read it alike.
fn possible_headers(headers: [Header], cells: [Text], site: Site) -> List<Header> {
  claim if succeeds { result.size > 0 }
  claim every header in headers {
    if succeeds and reading_under(header, cells, site) is some(own) {
      result.has(header) and reading_under(result[0], cells, site) == own
    }
  }

  // Nor is a row read at all if it may be a damaged one under any of the headers.
  claim every header in headers {
    if succeeds and may_have(header, cells, site) {
      reading_under(result[0], cells, site) == reading_under(header, cells, site)
    }
  }

  // A row is only refused here if two headers that it may have disagree about it.
  claim if fails {
    any a in headers {
      any b in headers {
        may_have(a, cells, site)
          and may_have(b, cells, site)
          and reading_under(a, cells, site) != reading_under(b, cells, site)
      }
    }
  }

  fitting = headers.filter(header => may_have(header, cells, site))
  first = fitting.first() else {
    // The row is bad under any header, so keep the one that can best say why.
    return [headers.first_where(header => header.width == cells.size) else headers[0]]
  }

  reading = reading_under(first, cells, site)
  if fitting.any(header => reading_under(header, cells, site) != reading) {
    fail BadRow { message: "this log needs a header, since its columns fit more than one order" }
  }

  fitting
}

// One bad cell doesn't rule a header out. It may be damage, such as a broken sensor's NaN, and then
// the whole file could be read under another header, with a temperature for its load.
fn may_have(header: Header, cells: [Text], site: Site) -> Bool {
  claim if reading_under(header, cells, site) is not none { result }

  row = header.row(cells) catch _ { return false }
  site.bad_cells_in_log(row) <= 1
}

// Returns what the row says under this header, or none if that isn't a sample of the site's joints.
fn reading_under(header: Header, cells: [Text], site: Site) -> Reading? {
  reading = site.reading_in(header.row(cells)) catch _ { return none }
  if site.has_joint(reading.arm, reading.joint) { reading } else { none }
}
