// Each joint's account: the life that it has used, and how far that figure can be trusted.

part proofs/accounts

import ./coverage { MaxGap, is_logged, shows_work, stands_alone, unlogged_time, work_shown }
import ./curve { Curve }
import ./history { History, Sample, is_in_order, loads_of, more_samples_keep_the_loads }
import ./part { Part }
import ./rainflow { half_cycles_are_swings, thinning_adds_no_damage }
import ./schedule { Schedule, Shift }
import ./spans { Span, covers, union, without }
import ./stuck { first_stuck_task, was_stuck }
import ./units { Range, whole_life }

// The spans in `parked` may be in any order, and may overlap one another.
pub data Arm { name: Text, schedule: Schedule, parked: List<Span> = [], joints: List<Joint> }
  where joints.size > 0

// How joints.csv lists a joint: the position of its row, from 0, and its curve's name.
pub data Listing { position: Int, curve: Text }

pub data Joint {
  name: Text,
  listing: Listing,
  curve: Frozen<Curve>,
  replacements: List<Moment>,
  history: History,
}

// `part` is the one that's in the joint now, and `fitted` is none if that's the original.
// `unlogged` is the working time since then that the joint's log doesn't account for, and
// `stuck_during` is the first task since then in which its load was stuck.
pub data Account {
  arm: Text,
  joint: Text,
  listing: Listing,
  part: Part,
  fitted: Moment?,
  retired_parts: List<Part>,
  unlogged: Duration,
  has_samples: Bool,
  stuck_during: Text?,
}

pub table Status | label: Literal {
  used_up        | "LIFE USED UP"
  watch          | "watch"
  unknown        | "unknown"
  comfortable    | "comfortable"
}

// A part is watched once it has used this much of its life.
pub const watch_percent = 50

// Whether the real damage may be more than was counted.
pub fn Account.is_lower_bound(self) -> Bool {
  @unlogged > 0s or not @has_samples or @part.is_above_table() or @stuck_during is not none
}

pub fn Account.status(self) -> Status {
  claim (result is :used_up) == (@part.damage >= whole_life)
  claim (result is :comfortable) == (2 * @part.damage < whole_life and not @is_lower_bound())

  status_at(@part.damage, is_lower_bound: @is_lower_bound())
}

pub fn status_at(damage: i128, is_lower_bound: Bool) -> Status {
  if damage >= whole_life { return :used_up }
  if damage >= whole_life / 100 * watch_percent { return :watch }
  if is_lower_bound { :unknown } else { :comfortable }
}

// Whether the joint's log accounts for every moment of these spans since its last replacement.
spec fn is_all_logged(joint: Joint, work: [Span], max_gap: MaxGap) -> Bool {
  every time: Moment {
    if covers(work, time) and joint.is_present_part_at(time) {
      is_logged(joint.history, time, max_gap)
    }
  }
}

// Whether the part that's in the joint now had been fitted by this time.
pub spec fn Joint.is_present_part_at(self, time: Moment) -> Bool {
  every replaced in @replacements { replaced <= time }
}

pub spec fn Joint.samples_since_fitted(self) -> [Sample] {
  @history.samples.filter(sample => @is_present_part_at(sample.time))
}

// Whether this account is the joint's, and its part has borne each sample since the last
// replacement, once and in order, and no other.
pub spec fn Account.is_kept_for(self, joint: Joint) -> Bool {
  @joint == joint.name
    and @part.curve == joint.curve
    and @part.counter.loads == loads_of(joint.samples_since_fitted())
}

pub spec fn Arm.has_no_sample_after(self, time: Moment) -> Bool {
  every joint in @joints {
    every sample in joint.history.samples { sample.time <= time }
  }
}

pub spec fn is_never_parked_in_a_task(schedule: Schedule, parked: [Span]) -> Bool {
  every shift in schedule.shifts {
    every time: Moment { not (shift.span.has(time) and covers(parked, time)) }
  }
}

// An arm is at work during its tasks, and also whenever a joint's log shows it to be, since someone
// may have forgotten to label the task. But it's never at work while it's parked.
pub spec fn Arm.is_at_work(self, time: Moment, max_gap: MaxGap) -> Bool {
  if covers(@parked, time) { return false }
  (any shift in @schedule.shifts { shift.span.has(time) }) or any joint in @joints {
    any at in 0..joint.history.samples.size { shows_work(joint.history, at, time, max_gap) }
  }
}

pub spec fn Arm.has_unlogged_work(self, joint: Joint, max_gap: MaxGap) -> Bool {
  any time: Moment {
    @is_at_work(time, max_gap)
      and joint.is_present_part_at(time)
      and not is_logged(joint.history, time, max_gap)
  }
}

pub spec fn Arm.has_stuck_load(self, joint: Joint) -> Bool {
  any shift in @schedule.shifts { was_stuck(joint.samples_since_fitted(), shift.span) }
}

// Returns an account for each of the arm's joints, in their order.
pub fn Arm.accounts(self, max_gap: MaxGap) -> List<Account> {
  claim result.size == @joints.size
  claim every at, account in result { account.arm == @name and account.is_kept_for(@joints[at]) }

  // A joint with unlogged work is a lower bound, and is never called comfortable.
  claim every at, account in result {
    if @has_unlogged_work(@joints[at], max_gap) {
      account.is_lower_bound() and account.status() is not :comfortable
    }
  }

  // No other joint is said to have unlogged work.
  claim every at, account in result {
    (account.unlogged > 0s) == @has_unlogged_work(@joints[at], max_gap)
  }

  // A load is said to be stuck exactly if it was, since the last replacement.
  claim every at, account in result {
    (account.stuck_during is not none) == @has_stuck_load(@joints[at])
  }

  work = @working_time(max_gap)
  @joints.map(joint => @account_of(joint, work, max_gap))
}

fn Arm.task_spans(self) -> List<Span> { @schedule.shifts.map(shift => shift.span) }

fn Arm.working_time(self, max_gap: MaxGap) -> List<Span> {
  claim every time: Moment { covers(result, time) == @is_at_work(time, max_gap) }

  shown = @joints.flat_map(joint => work_shown(joint.history, max_gap))
  without(union(@task_spans() + shown), @parked)
}

fn Arm.account_of(self, joint: Joint, work: [Span], max_gap: MaxGap) -> Account {
  claim result.arm == @name and result.is_kept_for(joint)
  claim (result.unlogged > 0s) != is_all_logged(joint, work, max_gap)
  claim (result.stuck_during is not none) == @has_stuck_load(joint)

  // A sample that's taken at the time of a replacement belongs to the new part.
  samples = joint.history.samples[..]
  var retired_parts = List<Part>(), first = 0
  for replaced in joint.replacements.sorted() {
    end = samples.partition_point(sample => sample.time < replaced)
    retired_parts.push(Part.after(samples[first..end], joint.curve, @schedule, max_gap))
    first = end
  }

  prove joint.samples_since_fitted() == samples[first..] by {
    filter_none(samples[..first], sample => joint.is_present_part_at(sample.time))
    filter_all(samples[first..], sample => joint.is_present_part_at(sample.time))
  }

  Account {
    arm: @name,
    joint: joint.name,
    listing: joint.listing,
    part: Part.after(samples[first..], joint.curve, @schedule, max_gap),
    fitted: joint.fitted(),
    retired_parts,
    unlogged: joint.unlogged_work(work, max_gap),
    has_samples: not samples.is_empty(),
    stuck_during: first_stuck_task(samples[first..], @schedule),
  }
}

fn Joint.fitted(self) -> Moment? { @replacements.max() }

// Returns how much of this work the part that's fitted now did without being logged.
fn Joint.unlogged_work(self, work: [Span], max_gap: MaxGap) -> Duration {
  claim (result > 0s) != is_all_logged(self, work, max_gap)

  fitted = @fitted()
  var total = 0s
  for at, span in work {
    invariant total >= 0s and (total == 0s) == is_all_logged(self, work[..at], max_gap)

    total += unlogged_time(
      @history,
      if fitted is some(time) { span.since(time) } else { span },
      max_gap,
    )
  }

  total
}
