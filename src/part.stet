// The damage that one physical part has taken, from when it was fitted to a joint.

part proofs/part

import ./coverage { MaxGap }
import ./curve { Curve }
import ./history { Sample, is_in_order, loads_of }
import ./pace { Pace }
import ./rainflow { Counter, Growth, half_cycles_are_swings }
import ./schedule { Schedule, Shift, no_task }
import ./spans { Span }
import ./stuck { StuckJudge }
import ./swings { makes_a_swing_above, swing_count }
import ./units { Load, Range }
import ./wear { Wear }

// Damage is counted in units of which `units.whole_life` wear a part out.
pub type Part {
  pub readonly curve: Frozen<Curve>,
  pub readonly counter: Counter = Counter(),
  pub readonly damage: i128 = 0,
  pub readonly unassigned_damage: i128 = 0,
  wear_by_task: Map<Text, Wear> = Map(),
}
  claim @damage == @counter.damage(@curve)
  // No damage is lost or charged twice.
  claim @damage == @wear_by_task.values().sum(wear => wear.damage) + @unassigned_damage
  claim @unassigned_damage >= 0 and every _, wear in @wear_by_task { wear.damage >= 0 }
  // Only a new part has less damage.
  claim every method { @damage >= old @damage }

// Returns a new part once it has been through these samples, which are in order of time.
//
// Counting goes on across a gap in the log. The load did get from one side of the gap to the other,
// and whatever else it did there could only have added damage.
pub fn Part.after(
  samples: [Sample],
  curve: Frozen<Curve>,
  schedule: Schedule,
  max_gap: MaxGap,
) -> Part {
  proved require is_in_order(samples)
  claim result.counter.loads == loads_of(samples) and result.curve == curve

  // A task's pace never has more time than its rows do, from the first sample to the last.
  claim every task: Text {
    result.paced_micros(task) <= task_micros(schedule.shifts, task, samples)
  }

  // A task is marked exactly if it made a swing above the table, or widened one.
  claim every task: Text {
    result.wear_from(task).is_above_table == has_overloaded(task, samples, curve, schedule, max_gap)
  }

  var part = Part { curve }, judge = StuckJudge(samples)
  for at, sample in samples {
    // No sample is skipped, even one that follows a gap or belongs to no task.
    invariant part.counter.loads == loads_of(samples[..at]) and part.curve == curve
    invariant every task: Text {
      part.paced_micros(task) <= task_micros(schedule.shifts, task, samples[..at])
    }

    invariant every task: Text {
      part.wear_from(task).is_above_table
        == has_overloaded(task, samples[..at], curve, schedule, max_gap)
    }

    proof each_step_adds_its_overlap(schedule.shifts, samples[..at + 1])
    part.bear(sample.load, charge_for(step_to(samples, at), schedule, max_gap, edit judge))
  }

  part
}

// Returns the time from the sample before this one. A part's first sample only says where its load
// starts, so its step is empty, and gives no task any damage or time.
fn step_to(samples: [Sample], at: Size) -> Span {
  end = samples[at].time
  Span { start: if at == 0 { end } else { samples[at - 1].time }, end }
}

// The task that pays for a step, the step's `paced_time`, and whether its shift's load was stuck.
type Charge { task: Str, time: Duration?, is_stuck: Bool }

// Returns none for a step that no task pays for.
fn charge_for(step: Span, schedule: Schedule, max_gap: MaxGap, edit judge: StuckJudge) -> Charge? {
  from schedule

  shift = try shift_behind(step, schedule, max_gap)
  Charge {
    task: shift.task,
    time: paced_time(step, shift, max_gap),
    is_stuck: judge.is_stuck(shift.span),
  }
}

// Returns the shift that pays for the movement from one sample to the next. Nobody saw when the
// load moved in a gap, so a task only pays for one that's wholly within its shift.
fn shift_behind(step: Span, schedule: Schedule, max_gap: MaxGap) -> read Shift? {
  shift = try schedule.shift_leading_to(step.end)
  if step.length() <= max_gap or shift.span.start <= step.start { shift } else { none }
}

// Returns the time that a step adds to its task's pace, or none for a gap in the log.
//
// A step may begin before its shift does. The task pays for all of its damage, since the load may
// only have moved once the task began. But the time before that wasn't spent on the task, and
// would make it look gentler than it is.
fn paced_time(step: Span, shift: Shift, max_gap: MaxGap) -> Duration? {
  if step.length() <= max_gap { step.since(shift.span.start).length() } else { none }
}

fn Charge.wear(self, growth: Growth, curve: Curve) -> Wear {
  var wear = Wear { damage: growth.damage, is_above_table: growth.widest > curve.top_range() }
  if @time is some(time) {
    pace = Pace { damage: growth.damage, time }
    if @is_stuck { wear.stuck_pace = pace } else { wear.sound_pace = pace }
  }

  wear
}

// Counts the next load, and charges what it adds to a task, or else to none.
fn Part.bear(edit self, load: Load, charge: Charge?) {
  claim @counter.loads == old @counter.loads + [load] and @curve == old @curve

  growth = count(edit @counter, load, @curve)
  @damage += growth.damage
  if charge is some(paid) {
    @wear_by_task.get_or_insert(paid.task, Wear {}).add(paid.wear(growth, @curve))
  } else {
    @unassigned_damage += growth.damage
  }
}

// This is `Counter.add`, with its widest swing stated on the loads themselves.
fn count(edit counter: Counter, load: Load, curve: Curve) -> Growth {
  claim every top: Range {
    (result.widest > top) == makes_a_swing_above(old counter.loads, load, top)
  }

  spec before = counter
  growth = counter.add(load, curve)
  proof growth_is_a_swing(before, counter, load, growth.widest)
  growth
}

pub fn Part.wear_from(self, task: Str) -> Wear { @wear_by_task.get(task) else Wear {} }

// Returns each task that did any damage, with how much. The rest goes by the name for no task.
pub fn Part.shares(self) -> List<(Text, i128)> {
  claim result.sum(share => share.1) == @damage
  claim every share in result { share.1 > 0 }

  shares = @wear_by_task.map((task, wear) => (copy task, wear.damage))
  (shares + [(Text(no_task), @unassigned_damage)]).filter(share => share.1 > 0)
}

// Whether a cycle was larger than any in the engineers' table, and so may have cost more than it
// was charged.
pub fn Part.is_above_table(self) -> Bool {
  top = @curve.top_range()
  @counter.open.any(range => range > top) or @counter.closed.any(range => range > top)
}
