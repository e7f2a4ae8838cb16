// The tasks that one arm worked on, and when.

import ./spans { Span }

// What the report calls wear that no task pays for.
pub const no_task = "(no task)"

// One stretch of work on a task. Many shifts may have the same task.
pub data Shift { task: Text, span: Span } where task != no_task

pub type Schedule { pub readonly shifts: List<Shift> }
  claim every at in 1..@shifts.size { @shifts[at - 1].span.end <= @shifts[at].span.start }

// An arm does one task at a time, or its wear could belong to either.
pub data Overlap { earlier: Shift, later: Shift }

// The shifts may come in any order.
pub fn Schedule.new(take shifts: List<Shift>) -> Schedule {
  claim if succeeds { is_permutation(result.shifts, old shifts) }

  shifts.sort_by(shift => shift.span.start)
  for at in 1..shifts.size {
    if shifts[at].span.start < shifts[at - 1].span.end {
      fail Overlap { earlier: shifts[at - 1], later: shifts[at] }
    }
  }

  Schedule { shifts }
}

// Returns the shift that was under way just before this time. A sample shows the movement that led
// up to it, so one that's taken at a changeover belongs to the task that's ending.
pub fn Schedule.shift_leading_to(self, time: Moment) -> read Shift? {
  shift = try @shifts.get(@shifts.partition_point(each => each.span.end < time))
  if shift.span.start < time { shift } else { none }
}

// Returns the earliest shift that overlaps this span. One that only touches it doesn't.
pub fn Schedule.first_shift_during(self, span: Span) -> read Shift? {
  claim (result is not none)
    == any each in @shifts { span.start < each.span.end and each.span.start < span.end }

  shift = try @shifts.get(@shifts.partition_point(each => each.span.end <= span.start))
  if shift.span.start < span.end { shift } else { none }
}
