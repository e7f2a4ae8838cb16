// The work that's planned for the arms.

import ./accounts { Arm }
import ./rows { Row }
import ./site { bad_cell, name_in }

// One row of a plan. Each arm does its steps in order.
pub data Step { arm: Text, task: Text, length: Duration } where length > 0s

pub fn step_in(row: Row, arms: [Arm]) -> Step {
  arm = row.cell(0)
  if not arms.any(each => each.name == arm) { fail bad_cell(arm, "an arm in joints.csv") }
  Step { arm, task: name_in(row.cell(1), "task"), length: hours_in(row.cell(2)) }
}

fn hours_in(cell: Str) -> Duration {
  if cell.to_float() is some(hours) and 0.01 <= hours <= 100_000.0 {
    return Duration.from_float_seconds(hours * 3600.0) else panic("these hours fit in a Duration")
  }

  fail bad_cell(cell, "a number of hours from 0.01 to 100000")
}
