// The work that's planned for the arms.

import ./accounts { Arm }
import ./cells { bad_cell, hours_in, name_in }
import ./rows { Row }

// One row of a plan. Each arm does its steps in order.
pub data Step { arm: Text, task: Text, length: Duration } where length > 0s

pub fn step_in(row: Row, arms: [Arm]) -> Step {
  arm = row.cell(0)
  if not arms.any(each => each.name == arm) { fail bad_cell(arm, "an arm in joints.csv") }
  Step { arm, task: name_in(row.cell(1), "task"), length: hours_in(row.cell(2)) }
}
