// Reads the value in one cell of a table, a log or a plan, or says what's wrong with it.

import time
import ./curve { Cycles }
import ./rows { BadRow }
import ./units { Load, Range, parse_load }

pub fn bad_cell(cell: Str, expected: Str) -> BadRow {
  BadRow { message: "expected {expected}, but found \"{cell}\"" }
}

pub fn name_in(cell: Str, column: Str) -> Str {
  if cell.is_empty() { fail BadRow { message: "the {column} has no name" } }
  cell
}

// A time, and whether it was written with an offset above +00:00.
pub data Stamp { time: Moment, is_east: Bool }

pub fn stamp_in(cell: Str) -> Stamp {
  (written, offset) = time.Timestamp.parse_zoned(cell) catch _ {
    fail bad_cell(cell, "a timestamp such as 2026-03-01T08:00:00Z")
  }

  Stamp { time: written.moment(), is_east: offset > 0 }
}

pub fn load_in(cell: Str) -> Load {
  parse_load(cell) else fail bad_cell(cell, "a load from -1e12 to 1e12")
}

pub fn range_in(cell: Str) -> Range {
  range = parse_load(cell) else fail bad_cell(cell, "a range from 0.000001 to 1e12")
  if range <= 0 { fail bad_cell(cell, "a range from 0.000001 to 1e12") }
  range
}

// A fraction of a cycle is dropped, which errs toward a shorter life.
pub fn cycles_in(cell: Str) -> Cycles? {
  if cell.equals_no_case_ascii("inf") { return none }
  if cell.to_float()?.floor().to_int() is some(number) and Cycles.of(number) is some(cycles) {
    return cycles
  }

  fail bad_cell(cell, "a number of cycles from 1 to 1e18, or inf")
}

pub fn hours_in(cell: Str) -> Duration {
  if cell.to_float() is some(hours) and 0.01 <= hours <= 100_000.0 {
    return Duration.from_float_seconds(hours * 3600.0) else panic("these hours fit in a Duration")
  }

  fail bad_cell(cell, "a number of hours from 0.01 to 100000")
}
