// Reads the site's CSV files a line at a time, and finds their columns by name.

import csv
import time

pub table Layout | columns: Str {
  curves         | "curve,range,cycles"
  joints         | "arm,joint,curve"
  tasks          | "arm,task,start,end"
  replacements   | "arm,joint,date"
  log            | "time,arm,joint,load"
}

// What's wrong with the row that was just read.
pub data BadRow { message: Text }

pub type Row { cells: [Text], header: read Header }

// `positions` says where each of the layout's columns is, among a row's `width` cells.
type Header { positions: List<Size>, width: Size }

pub unique type Reader { layout: Layout, lines: csv.LineReader, header: Header? = none }

pub fn Reader.new(layout: Layout) -> Reader { Reader { layout, lines: csv.line_reader(',') } }

// The line on which the latest row began. An empty file is missing its line 1.
pub fn Reader.line_number(self) -> Int { max(@lines.line, 1) }

// Takes a line with its ending, and calls `handle` if that completes a row.
pub fn Reader.add_line(edit self, line: [u8], handle: fn(Row) fails BadRow) {
  outcome = @lines.add_line(line)

  // A load of 125 that was cut to 12 would pass for a real swing.
  if @layout is :log and not line.ends_with("\n") {
    fail BadRow { message: "the line has no ending, so the log may have been cut short" }
  }

  match outcome {
    :row => {}
    :need_input => return
    :invalid(kind) => fail BadRow { message: "{kind.message()}" }
  }

  cells = @lines.row[..]
  if cells.all(cell => cell.is_blank()) { return }  // Spreadsheets write such rows.

  // A log that was split by lines has no header after its first piece.
  if @header is none and @layout is :log and time.parse(cells[0].trim()) is not none {
    @header = Header.find(@layout, @layout.columns.split(',').map(name => Text(name)))
  }

  header = @header else {
    @header = Header.find(@layout, cells)
    return
  }

  if cells.size != header.width {
    fail BadRow { message: "expected {header.width} cells, but found {cells.size}" }
  }

  handle(Row { cells, header })
}

// Call this after the last line.
pub fn Reader.finish(edit self) {
  if @lines.end() is :invalid(kind) { fail BadRow { message: "{kind.message()}" } }
  if @header is none and @layout is not :log {
    fail BadRow { message: "expected a header with the columns {@layout.columns}" }
  }
}

fn Header.find(layout: Layout, names: [Text]) -> Header {
  var positions = List<Size>()
  for column in layout.columns.split(',') {
    position = names.find_where(name => name.trim().equals_no_case_ascii(column))
      else fail BadRow { message: "expected a header with the columns {layout.columns}" }
    if names[position + 1..].any(name => name.trim().equals_no_case_ascii(column)) {
      fail BadRow { message: "the header has two columns named {column}" }
    }

    positions.push(position)
  }

  Header { positions, width: names.size }
}

// Returns the cell in one of the layout's columns, which are numbered from 0.
pub fn Row.cell(self, column: Size) -> Str { @cells[@header.positions[column]].trim() }
