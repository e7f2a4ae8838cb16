// Reads the site's CSV files a line at a time, and finds their columns by name.

import csv

pub table Layout | columns: Str {
  curves         | "curve,range,cycles"
  joints         | "arm,joint,curve"
  tasks          | "arm,task,start,end"
  parked         | "arm,start,end"
  replacements   | "arm,joint,date"
  log            | "time,arm,joint,load"
  plan           | "arm,task,hours"
}

// What's wrong with the row that was just read.
pub data BadRow { message: Text }

pub type Row { cells: [Text], header: read Header }

// `positions` says where each of the layout's columns is, among a row's `width` cells.
pub type Header { positions: List<Size>, pub readonly width: Size }

pub unique type Reader {
  layout: Layout,
  lines: csv.LineReader,
  pub readonly has_rows: Bool = false,
}

pub fn Reader.new(layout: Layout) -> Reader { Reader { layout, lines: csv.line_reader(',') } }

// The line on which the latest row began. An empty file is missing its line 1.
pub fn Reader.line_number(self) -> Int { max(@lines.line, 1) }

// Whether the latest line ended inside a quoted cell.
pub fn Reader.is_mid_row(self) -> Bool { @lines.is_mid_row() }

// Takes a line with its ending, and calls `handle` with a row's cells if that completes one.
pub fn Reader.add_line(edit self, line: [u8], handle: fn([Text]) fails BadRow) {
  outcome = @lines.add_line(line)

  // A load of 125 that was cut to 12 would pass for a real swing.
  if @layout is :log and not line.ends_with("\n") {
    fail BadRow { message: "the line has no ending, so the log may have been cut short" }
  }

  match outcome {
    :row => {}
    :need_input => return
    :invalid(kind) => fail BadRow { message: "{kind.message()}" }
  }

  if @lines.row.all(cell => cell.is_blank()) { return }  // Spreadsheets write such rows.
  @has_rows = true
  handle(@lines.row)
}

// Call this after the last line.
pub fn Reader.finish(edit self) {
  if @lines.end() is :invalid(kind) { fail BadRow { message: "{kind.message()}" } }
  if not @has_rows and @layout is not :log {
    fail BadRow { message: "expected a header with the columns {@layout.columns}" }
  }
}

// A file whose first row has to be its header.
pub data Table { layout: Layout, header: Header? = none }

pub fn Table.add(edit self, cells: [Text], handle: fn(Row) fails BadRow) {
  if @header is some(header) {
    handle(header.row(cells))
  } else {
    @header = Header.find(@layout, cells)
  }
}

pub fn Header.find(layout: Layout, names: [Text]) -> Header {
  var positions = List<Size>()
  for column in layout.columns.split(',') {
    position = names.find_where(name => name.trim().equals_no_case_ascii(column))
      else fail BadRow { message: "expected a header with the columns {layout.columns}" }
    if names[position + 1..].any(name => name.trim().equals_no_case_ascii(column)) {
      fail BadRow { message: "the header has two columns named {column}" }
    }

    positions.push(position)
  }

  Header { positions, width: names.size }
}

pub fn Header.row(self, cells: [Text]) -> Row {
  if cells.size != @width {
    fail BadRow { message: "expected {@width} cells, but found {cells.size}" }
  }

  Row { cells, header: self }
}

// Returns the cell in one of the layout's columns, which are numbered from 0.
pub fn Row.cell(self, column: Size) -> Str { @cells[@header.positions[column]].trim() }
