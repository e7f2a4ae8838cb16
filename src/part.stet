// The damage that one physical part has taken, from when it was fitted to a joint.

part proofs/part

import ./coverage { MaxGap }
import ./curve { Curve }
import ./history { Sample, is_in_order, loads_of }
import ./pace { Pace }
import ./rainflow { Counter, Growth, half_cycles_are_swings }
import ./schedule { Schedule, Shift }
import ./spans { Span }
import ./stuck { is_stuck }
import ./swings { makes_a_swing_above, swing_count }
import ./units { Load, Range }

// Damage is counted in units of which `units.whole_life` wear a part out. A task's pace is kept in
// two halves: `stuck` from the shifts in which this part's load was stuck, and `sound` from the
// rest.
pub type Part {
  pub readonly curve: Frozen<Curve>,
  pub readonly counter: Counter = Counter(),
  pub readonly damage: i128 = 0,
  pub readonly damage_by_task: Map<Text, i128> = Map(),
  pub readonly unassigned_damage: i128 = 0,
  pub readonly sound_pace_by_task: Map<Text, Pace> = Map(),
  pub readonly stuck_pace_by_task: Map<Text, Pace> = Map(),
  pub readonly tasks_above_table: Set<Text> = Set(),
}
  claim @damage == @counter.damage(@curve)
  // No damage is lost or charged twice.
  claim @damage == @damage_by_task.values().sum() + @unassigned_damage
  claim @unassigned_damage >= 0 and every _, share in @damage_by_task { share > 0 }
  // Only a new part has less damage.
  claim every method { @damage >= old @damage }

// Returns a new part once it has been through these samples, which are in order of time.
//
// Counting goes on across a gap in the log. The load did get from one side of the gap to the other,
// and whatever else it did there could only have added damage.
pub fn Part.after(
  samples: [Sample],
  curve: Frozen<Curve>,
  schedule: Schedule,
  max_gap: MaxGap,
) -> Part {
  proved require is_in_order(samples)
  claim result.counter.loads == loads_of(samples) and result.curve == curve

  // A task's pace never has more time than its rows do, from the first sample to the last.
  claim every task: Text {
    result.paced_micros(task) <= task_micros(schedule.shifts, task, samples)
  }

  // A task is marked exactly if it made a swing above the table, or widened one.
  claim every task: Text {
    result.tasks_above_table.has(task) == has_overloaded(task, samples, curve, schedule, max_gap)
  }

  var part = Part { curve }
  var judged: Span? = none, is_shift_stuck = false  // Each shift is judged just once.
  for at, sample in samples {
    // No sample is skipped, even one that follows a gap or belongs to no task.
    invariant part.counter.loads == loads_of(samples[..at]) and part.curve == curve
    invariant every task: Text {
      part.paced_micros(task) <= task_micros(schedule.shifts, task, samples[..at])
    }

    invariant every task: Text {
      part.tasks_above_table.has(task)
        == has_overloaded(task, samples[..at], curve, schedule, max_gap)
    }

    previous = samples[max(at - 1, 0)]
    step = Span { start: previous.time, end: sample.time }
    payer = shift_behind(step, schedule, max_gap)
    proof each_step_adds_its_overlap(schedule.shifts, samples[..at + 1])
    growth = part.bear(sample.load, payer?.task)
    shift = payer else continue
    if judged != shift.span {
      judged = shift.span
      is_shift_stuck = is_stuck(samples, shift.span)
    }

    if step.length() <= max_gap {
      edit paces = if is_shift_stuck { part.stuck_pace_by_task } else { part.sound_pace_by_task }
      time = step.since(shift.span.start).length()
      paces.get_or_insert(shift.task, Pace {}).add(Pace { damage: growth.damage, time })
    }

    if growth.widest > curve.top_range() { part.tasks_above_table.add(shift.task) }
  }

  part
}

// Returns the shift that pays for the movement from one sample to the next. Nobody saw when the
// load moved in a gap, so a task only pays for one that's wholly within its shift.
fn shift_behind(step: Span, schedule: Schedule, max_gap: MaxGap) -> read Shift? {
  shift = try schedule.shift_leading_to(step.end)
  if step.length() <= max_gap or shift.span.start <= step.start { shift } else { none }
}

// Returns what this load adds.
fn Part.bear(edit self, load: Load, task: Str?) -> Growth {
  claim @counter.loads == old @counter.loads + [load] and @curve == old @curve
  claim every top: Range {
    (result.widest > top) == makes_a_swing_above(old @counter.loads, load, top)
  }

  spec before = @counter
  growth = @counter.add(load, @curve)
  proof growth_is_a_swing(before, @counter, load, growth.widest)
  added = growth.damage
  if added == 0 { return growth }

  @damage += added
  if task is some(name) {
    @damage_by_task.get_or_insert(name, 0) += added
  } else {
    @unassigned_damage += added
  }

  growth
}

// Whether a cycle was larger than any in the engineers' table, and so may have cost more than it
// was charged.
pub fn Part.is_above_table(self) -> Bool {
  top = @curve.top_range()
  @counter.open.any(range => range > top) or @counter.closed.any(range => range > top)
}
