// What a part's figures for a task are held to.

part of part

// The time in a task's pace, stuck or not.
spec fn Part.paced_micros(self, task: Text) -> Int {
  wear = @wear_from(task)
  wear.sound_pace.time.micros() + wear.stuck_pace.time.micros()
}

// The time in a task's rows, from the first of these samples to the last.
spec fn task_micros(shifts: [Shift], task: Text, samples: [Sample]) -> Int {
  if samples.is_empty() { return 0 }
  shifts.sum(shift => overlap(shift, task, samples[0].time, samples[samples.size - 1].time))
}

spec fn overlap(shift: Shift, task: Text, from: Moment, to: Moment) -> Int {
  if shift.task != task { return 0 }
  max(min(shift.span.end, to).micros() - max(shift.span.start, from).micros(), 0)
}

proof fn each_step_adds_its_overlap(shifts: [Shift], samples: [Sample]) {
  require samples.size > 0 and is_in_order(samples)

  spec earlier = samples[..samples.size - 1]
  spec from = samples[max(samples.size - 2, 0)].time
  spec to = samples[samples.size - 1].time
  claim every task: Text {
    task_micros(shifts, task, earlier) <= task_micros(shifts, task, samples)
  }

  claim every shift in shifts {
    task_micros(shifts, shift.task, earlier) + overlap(shift, shift.task, from, to)
      <= task_micros(shifts, shift.task, samples)
  }

  if shifts.size > 0 {
    each_step_adds_its_overlap(shifts[..shifts.size - 1], samples)
  }
}

// Whether a step that this task pays for made a swing above the table, or widened one.
spec fn has_overloaded(
  task: Text,
  samples: [Sample],
  curve: Curve,
  schedule: Schedule,
  max_gap: MaxGap,
) -> Bool {
  last = samples.last() else return false
  earlier = samples[..samples.size - 1]
  previous = earlier.last() else return false
  has_overloaded(task, earlier, curve, schedule, max_gap)
    or (previous.time <= last.time
      and shift_behind(Span { start: previous.time, end: last.time }, schedule, max_gap)?.task
        == task
      and makes_a_swing_above(loads_of(earlier), last.load, curve.top_range()))
}

proof fn growth_is_a_swing(before: Counter, after: Counter, load: Load, widest: Range) {
  require after.loads == before.loads + [load] and after.has_grown_to(widest, before)
  claim every top: Range {
    (widest > top) == makes_a_swing_above(before.loads, load, top)
  }

  // Both counters agree with the swings of their loads, so what grew in one grew in the other.
  prove every size: Int {
    if size > 0 {
      before.half_cycles_from(size) == swing_count(before.loads, size)
        and after.half_cycles_from(size) == swing_count(after.loads, size)
    }
  } by {
    half_cycles_are_swings(before, size)
    half_cycles_are_swings(after, size)  // This is the same fact, with the new load.
  }
}
