// Checks the rows of a site's files, and gathers them into arms and joints.

import time
import ./accounts { Arm, Joint, Listing, is_never_parked_in_a_task }
import ./bare_dates { BareDate, BareDates }
import ./cells { bad_cell, cycles_in, load_in, name_in, range_in, stamp_in }
import ./curve { Curve }
import ./history { History, Sample }
import ./rows { BadRow, Layout, Row }
import ./schedule { Schedule, Shift, no_task }
import ./spans { Span, union }
import ./units { parse_load }

// A site's tables, in the order that they have to be added. A row can only name what has been
// declared, so curves are first, and then joints. Replacements follow the tables that may be east
// of UTC.
pub table SiteTable | layout: Layout | is_optional: Bool {
  curves            | :curves        | false
  joints            | :joints        | false
  tasks             | :tasks         | false
  parked            | :parked        | true
  replacements      | :replacements  | false
}

// The rows so far. The tables' are added by `add_row`, and after them the logs', by `add_reading`.
pub type Site {
  now: Moment,
  curves: Map<Text, List<curve.Row>> = Map(),
  arms: Map<Text, ArmRows> = Map(),
  joint_count: Int = 0,
  bare_dates: BareDates = BareDates(),
}
  claim every _, arm in @arms { arm.has_no_sample_after(@now + max_clock_lead) }

// How far a logger's clock may be ahead of the one that runs the report.
const max_clock_lead = 24h

type ArmRows {
  shifts: List<Shift> = [],
  parked: List<Span> = [],
  joints: Map<Text, JointRows> = Map(),
}

type JointRows { listing: Listing, replacements: List<Moment> = [], samples: List<Sample> = [] }

spec fn ArmRows.has_no_sample_after(self, time: Moment) -> Bool {
  every _, joint in @joints {
    every sample in joint.samples { sample.time <= time }
  }
}

// Rows that are each valid, but don't make sense together.
pub data Contradiction { message: Text }

pub fn Site.new(now: Moment) -> Site { Site { now } }

pub fn Site.add_row(edit self, kind: SiteTable, row: Row) {
  match kind {
    :curves => @add_curve_row(name_in(row.cell(0), "curve"), row.cell(1), row.cell(2))
    :joints => @add_joint(name_in(row.cell(0), "arm"), name_in(row.cell(1), "joint"), row.cell(2))
    :tasks => @add_shift(row.cell(0), name_in(row.cell(1), "task"), row.cell(2), row.cell(3))
    :parked => @add_parked(row.cell(0), row.cell(1), row.cell(2))
    :replacements => @add_replacement(row.cell(0), row.cell(1), row.cell(2))
  }
}

fn Site.add_curve_row(edit self, name: Str, range: Str, cycles: Str) {
  row = curve.Row { range: range_in(range), cycles: cycles_in(cycles) }
  @curves.get_or_insert(name, []).push(row)
}

fn Site.add_joint(edit self, arm: Str, joint: Str, curve_name: Str) {
  if not @curves.has(curve_name) { fail bad_cell(curve_name, "a curve in curves.csv") }

  edit joints = @arms.get_or_insert(arm, ArmRows {}).joints
  if joints.has(joint) { fail BadRow { message: "{arm} {joint} is listed twice" } }
  joints[joint] = JointRows { listing: Listing { position: @joint_count, curve: curve_name } }
  @joint_count += 1
}

fn Site.add_shift(edit self, arm: Str, task: Str, start_cell: Str, end_cell: Str) {
  if task == no_task { fail BadRow { message: "a task can't be named {no_task}" } }

  span = @read_span("a task", start_cell, end_cell)
  @arm(arm).shifts.push(Shift { task, span })
}

fn Site.add_parked(edit self, arm: Str, start_cell: Str, end_cell: Str) {
  span = @read_span("parked time", start_cell, end_cell)
  @arm(arm).parked.push(span)
}

// An end that's east of UTC rules out bare dates. `what` is what a message calls the span.
fn Site.read_span(edit self, what: Str, start_cell: Str, end_cell: Str) -> Span {
  start = stamp_in(start_cell)
  end = stamp_in(end_cell)
  if end.time <= start.time { fail BadRow { message: "{what} has to end after it starts" } }
  if start.is_east or end.is_east { @bare_dates.rule_out() }
  Span { start: start.time, end: end.time }
}

fn Site.add_replacement(edit self, arm: Str, joint: Str, date: Str) {
  day = time.Date.parse(date)
  is_bare = day is not none
  replaced = day?.start_of_day()
    else time.parse(date)
    else fail bad_cell(date, "a date such as 2026-03-01, or a timestamp")

  // A plan or a mistyped year would clear the damage of a part that's still in the arm. But east
  // of UTC a bare date may be today's, so that's left to `into_arms`, which asks for a timestamp.
  if replaced > @now and not (is_bare and @bare_dates.are_ruled_out) {
    fail BadRow { message: "the replacement on {date} hasn't happened yet" }
  }

  @joint(arm, joint).replacements.push(replaced)
  if is_bare { @bare_dates.add(BareDate { arm, joint, date }) }
}

// What a row of a log says. It leaves out the time's zone, so that two headers which read a row's
// time in different zones agree about it, unless only one of those clashes with a bare date.
pub data Reading { arm: Str, joint: Str, sample: Sample, clashes_with_bare_date: Bool }

pub inline fn Site.reading_in(self, row: Row) -> Reading {
  from row

  stamp = stamp_in(row.cell(0))
  sample = Sample { time: stamp.time, load: load_in(row.cell(3)) }
  clashes_with_bare_date = @bare_dates.clash_with(stamp)
  Reading { arm: row.cell(1), joint: row.cell(2), sample, clashes_with_bare_date }
}

pub fn Site.add_reading(edit self, reading: Reading) {
  // A sample from a wrong clock would be charged to each new part until its date came.
  if reading.sample.time > @now + max_clock_lead {
    fail BadRow {
      message: "the sample at {reading.sample.time} is more than 24 hours in the future",
    }
  }

  @joint(reading.arm, reading.joint).samples.push(reading.sample)
  if reading.clashes_with_bare_date { @bare_dates.rule_out() }
}

pub fn Site.has_joint(self, arm: Str, name: Str) -> Bool {
  @arms.get(arm) is some(rows) and rows.joints.has(name)
}

// Returns how many cells of a log's row would have to change for it to be accepted.
pub fn Site.bad_cells_in_log(self, row: Row) -> Int {
  claim if @reading_in(row) returns reading and @has_joint(reading.arm, reading.joint) {
    result == 0
  }

  (arm, joint) = (row.cell(1), row.cell(2))
  is_either_listed = @arms.has(arm) or @arms.any((_, rows) => rows.joints.has(joint))
  are_good = [
    time.parse(row.cell(0)) is not none,
    parse_load(row.cell(3)) is not none,
    is_either_listed,
    @has_joint(arm, joint),
  ]
  are_good.count(is_good => not is_good)
}

fn Site.arm(self, name: Str) -> edit ArmRows fails BadRow {
  @arms.get(name) else fail bad_cell(name, "an arm in joints.csv")
}

fn Site.joint(self, arm: Str, name: Str) -> edit JointRows fails BadRow {
  @arm(arm).joints.get(name) else fail bad_cell(name, "a joint of {arm} in joints.csv")
}

// Returns the arms and their joints in the order of joints.csv.
pub fn Site.into_arms(take self) -> List<Arm> {
  claim if succeeds {
    every arm in result { arm.has_no_sample_after(old @now + max_clock_lead) }
  }

  claim if succeeds {
    every arm in result { is_never_parked_in_a_task(arm.schedule, arm.parked) }
  }

  if @arms.is_empty() { fail Contradiction { message: "joints.csv lists no joints" } }
  if @bare_dates.refusal() is some(message) { fail Contradiction { message } }

  var curves = Map<Text, Frozen<Curve>>()
  for name, rows in @curves {
    curves[name] = Frozen.of(Curve(rows) catch problem {
      fail Contradiction { message: "curves.csv: {name} {problem.message}" }
    })
  }

  var arms = List<Arm>()
  for name, arm in take @arms { arms.push(arm.into_arm(name, curves)) }

  arms
}

fn ArmRows.into_arm(take self, arm: Str, curves: Map<Text, Frozen<Curve>>) -> Arm {
  claim every time: Moment {
    if succeeds and (old self).has_no_sample_after(time) { result.has_no_sample_after(time) }
  }

  claim if succeeds { is_never_parked_in_a_task(result.schedule, result.parked) }

  schedule = Schedule(take @shifts) catch e {
    fail Contradiction {
      message: "tasks.csv: {arm} starts {e.later.task} at {e.later.span.start}, during {e.earlier.task}",
    }
  }

  refuse_parked_work(arm, schedule, @parked)

  var joints = List<Joint>()
  for name, joint in take @joints {
    history = History(take joint.samples) catch e {
      fail Contradiction { message: "the logs give {arm} {name} two different loads at {e.time}" }
    }

    curve = curves.get(joint.listing.curve) else panic("add_joint checks that the curve exists")
    joints.push(Joint {
      name,
      listing: joint.listing,
      curve,
      replacements: joint.replacements,
      history,
    })
  }

  Arm { name: arm, schedule, parked: @parked, joints }
}

// One of the two tables is wrong, and believing parked.csv could hide a task that has no log.
fn refuse_parked_work(arm: Str, schedule: Schedule, parked: [Span]) {
  claim if succeeds { is_never_parked_in_a_task(schedule, parked) }

  for stop in union(parked) {
    shift = schedule.first_shift_during(stop) else continue
    time = max(stop.start, shift.span.start)
    fail Contradiction {
      message: "parked.csv: {arm} is parked at {time}, during {shift.task} in tasks.csv",
    }
  }
}
