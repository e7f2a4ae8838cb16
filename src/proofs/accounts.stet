// What must never happen to a joint's account, stated on the samples themselves.

part of accounts

// From one run to the next, a joint's damage never falls, if it keeps its table and its samples and
// has no newer replacement. New samples may be from any time, and the tasks, the other joints and
// the longest gap may all change.
pub proof fn damage_never_falls(
  earlier: Arm,
  later: Arm,
  was_at: Size,
  now_at: Size,
  earlier_gap: MaxGap,
  later_gap: MaxGap,
) {
  require was_at < earlier.joints.size and now_at < later.joints.size

  spec was = earlier.joints[was_at]
  spec now = later.joints[now_at]

  require now.curve == was.curve
  require every sample in was.history.samples { now.history.samples.has(sample) }
  require every replaced in now.replacements {
    any known in was.replacements { replaced <= known }
  }

  claim if earlier.accounts(earlier_gap) returns before
      and later.accounts(later_gap) returns after {
    before[was_at].part.damage <= after[now_at].part.damage
  }

  more_samples_keep_the_loads(was.samples_since_fitted(), now.samples_since_fitted())
  if earlier.accounts(earlier_gap) returns before and later.accounts(later_gap) returns after {
    thinning_adds_no_damage(before[was_at].part.counter, after[now_at].part.counter, was.curve)
  }
}

// A joint that was silent when another of its arm took a sample is never called comfortable, unless
// the arm was parked then, or until then.
pub proof fn silence_is_never_comfortable(
  arm: Arm,
  silent: Size,
  other: Size,
  at: Size,
  max_gap: MaxGap,
) {
  require silent < arm.joints.size and other < arm.joints.size
  require at < arm.joints[other].history.samples.size

  spec time = arm.joints[other].history.samples[at].time

  require time < time + 1us  // This only leaves out the last Moment, in 18,000 years.
  require not covers(arm.parked, time) and not covers(arm.parked, time - 1us)
  require every replaced in arm.joints[silent].replacements { replaced < time }
  require every sample in arm.joints[silent].history.samples {
    (sample.time.micros() - time.micros()).abs() > max_gap.micros().ceil_div(2)
  }

  claim if arm.accounts(max_gap) returns accounts { accounts[silent].status() is not :comfortable }

  history = arm.joints[other].history

  // A sample shows work in its own microsecond or in the one before, so neither may be parked.
  prove shows_work(history, at, time, max_gap) or shows_work(history, at, time - 1us, max_gap)
  prove arm.has_unlogged_work(arm.joints[silent], max_gap)
}

// Nor is a joint whose load changed between a lone sample and the one before or after it, if its
// arm wasn't parked between them.
pub proof fn sparse_swings_are_never_comfortable(arm: Arm, own: Size, at: Size, max_gap: MaxGap) {
  require own < arm.joints.size and 0 < at < arm.joints[own].history.samples.size

  spec history = arm.joints[own].history
  spec earlier = history.samples[at - 1]
  spec later = history.samples[at]

  require every replaced in arm.joints[own].replacements { replaced <= earlier.time }
  require every stop in arm.parked { stop.end <= earlier.time or later.time <= stop.start }
  require earlier.load != later.load
  require stands_alone(history, earlier, max_gap) or stands_alone(history, later, max_gap)

  claim if arm.accounts(max_gap) returns accounts { accounts[own].status() is not :comfortable }

  unseen = earlier.time + (max_gap - max_gap / 2)
  prove shows_work(history, at, unseen, max_gap) and not is_logged(history, unseen, max_gap)
}

// Nor is a joint whose present part logged just one load in a shift, over ten minutes or more,
// whatever it logged before or since.
pub proof fn stuck_load_is_never_comfortable(
  arm: Arm,
  own: Size,
  shift: Shift,
  first: Sample,
  last: Sample,
  max_gap: MaxGap,
) {
  require own < arm.joints.size and arm.schedule.shifts.has(shift)

  spec joint = arm.joints[own]

  require joint.history.samples.has(first) and joint.history.samples.has(last)
  require every replaced in joint.replacements { replaced <= first.time }
  require shift.span.start <= first.time and last.time <= shift.span.end
  require last.time - first.time >= 10m
  require every sample in joint.history.samples {
    if shift.span.start <= sample.time <= shift.span.end and joint.is_present_part_at(sample.time) {
      sample.load == first.load
    }
  }

  claim if arm.accounts(max_gap) returns accounts {
    accounts[own].is_lower_bound() and accounts[own].status() is not :comfortable
  }
}

// Whatever parked time `read_arms` accepts, it never hides a moment of a task that has no log.
pub proof fn parking_hides_no_unlogged_task(
  arm: Arm,
  own: Size,
  shift: Shift,
  time: Moment,
  max_gap: MaxGap,
) {
  require is_never_parked_in_a_task(arm.schedule, arm.parked)
  require own < arm.joints.size and arm.schedule.shifts.has(shift) and shift.span.has(time)
  require arm.joints[own].is_present_part_at(time)
  require not is_logged(arm.joints[own].history, time, max_gap)

  claim if arm.accounts(max_gap) returns accounts {
    accounts[own].is_lower_bound() and accounts[own].status() is not :comfortable
  }
}

// Saying that an arm was parked never changes a joint's cycles, of any size, or its damage.
pub proof fn parking_changes_no_wear(a: Arm, b: Arm, own: Size, size: Range, max_gap: MaxGap) {
  require identical(a.joints, b.joints) and own < a.joints.size and size > 0

  claim if a.accounts(max_gap) returns one and b.accounts(max_gap) returns other {
    one[own].part.counter.half_cycles_from(size) == other[own].part.counter.half_cycles_from(size)
      and one[own].part.damage == other[own].part.damage
  }

  damage_never_falls(a, b, own, own, max_gap, max_gap)
  damage_never_falls(b, a, own, own, max_gap, max_gap)
  if a.accounts(max_gap) returns one and b.accounts(max_gap) returns other {
    half_cycles_are_swings(one[own].part.counter, size)
    half_cycles_are_swings(other[own].part.counter, size)
  }
}

// However the same parked time is divided into rows, the same joints have unlogged work.
pub proof fn dividing_parked_time_marks_the_same_joints(
  a: Arm,
  b: Arm,
  own: Size,
  max_gap: MaxGap,
) {
  require identical(a.joints, b.joints) and identical(a.schedule, b.schedule)
  require own < a.joints.size
  require every time: Moment { covers(a.parked, time) == covers(b.parked, time) }

  claim if a.accounts(max_gap) returns one and b.accounts(max_gap) returns other {
    (one[own].unlogged > 0s) == (other[own].unlogged > 0s)
  }
}
