// How fast each task wears the arms out.

import ./accounts { Account, Arm }
import ./coverage { MaxGap, unlogged_time }
import ./spans { Span }
import ./wear { Wear }

// A task's wear and hours. `joints` has each joint of the arms that did the task, arm by arm.
pub data TaskWear {
  task: Text,
  joints: List<JointWear> = [],
  logged: Duration = 0s,
  unlogged: Duration = 0s,
}

pub data JointWear { arm: Text, name: Text, wear: Wear }

fn JointWear.label(self) -> Text { "{@arm} {@name}" }

pub fn TaskWear.damage(self) -> i128 { @joints.sum(joint => joint.wear.damage) }

// Each joint's rate goes by its own log, since the one that wears may be the one that dropped out.
// An arm wears at the sum of its joints' rates, and counts for as long as it was seen to. This is
// none for a task that no continuous log shows.
pub fn TaskWear.damage_per_hour(self) -> i128? {
  var weighted: i128 = 0, total_seconds = 0
  for arm in @joints.chunks_by(joint => joint.arm[..]) {
    seconds = time_seen(arm).round_up(1s).seconds()
    weighted += arm.filter_map(joint => joint.wear.whole_pace().per_hour()).sum() * seconds
    total_seconds += seconds
  }

  if total_seconds > 0 { weighted / total_seconds } else { none }
}

fn time_seen(arm: [JointWear]) -> Duration {
  arm.map(joint => joint.wear.whole_pace().time).max() else panic("an arm has a joint")
}

// Returns the joints whose wear is missing from the rate, though the rest of their arm's is in it.
pub fn TaskWear.unseen_joints(self) -> List<Text> {
  @joints
    .chunks_by(joint => joint.arm[..])
    .filter(arm => time_seen(arm) > 0s)
    .flat_map(
      arm => arm.filter(joint => joint.wear.whole_pace().time == 0s).map(joint => joint.label())
    )
}

pub fn TaskWear.joints_above_table(self) -> List<Text> {
  @joints.filter(joint => joint.wear.is_above_table).map(joint => joint.label())
}

// Whether the task's real damage may be more than was counted.
pub fn TaskWear.is_lower_bound(self) -> Bool { @joints.any(joint => joint.wear.is_above_table) }

pub fn TaskWear.has_unseen_joints(self) -> Bool { not @unseen_joints().is_empty() }

pub fn TaskWear.is_rate_lower_bound(self) -> Bool { @is_lower_bound() or @has_unseen_joints() }

pub fn TaskWear.worst_joint(self) -> Text? {
  worst = try @joints.max_by(joint => joint.wear.damage)
  if worst.wear.damage > 0 { worst.label() } else { none }
}

// Returns every task, with the most wear per hour first, and those whose rate is unknown last.
pub fn rank_tasks(arms: [Arm], accounts: [Account], max_gap: MaxGap) -> List<TaskWear> {
  var tasks = Map<Text, TaskWear>()
  for arm in arms {
    for shift in arm.schedule.shifts {
      logged = logged_time(arm, shift.span, max_gap)
      edit wear = tasks.get_or_insert(shift.task, TaskWear { task: shift.task })
      wear.logged += logged
      wear.unlogged += shift.span.length() - logged

      // An account covers all of its arm's shifts, so it's added at the first of them.
      if wear.joints.last()?.arm != arm.name { wear.add_joints(arm, accounts) }
    }
  }

  var ranked = tasks.values()
  ranked.sort_by(
    wear => (wear.damage_per_hour() is none, -(wear.damage_per_hour() else 0), wear.task[..])
  )
  ranked
}

fn TaskWear.add_joints(edit self, arm: Arm, accounts: [Account]) {
  for account in accounts {
    if account.arm == arm.name {
      wear = joint_wear(account, @task)
      @joints.push(JointWear { arm: account.arm, name: account.joint, wear })
    }
  }
}

// Returns what a task did to one joint. A replacement doesn't undo that, so it includes the parts
// which have since been retired.
pub fn joint_wear(account: Account, task: Str) -> Wear {
  var wear = account.part.wear_from(task)
  for part in account.retired_parts { wear.add(part.wear_from(task)) }
  wear
}

// Returns the average over the arm's joints, so an hour in which half of them logged is half an
// hour.
fn logged_time(arm: Arm, span: Span, max_gap: MaxGap) -> Duration {
  total = arm.joints.sum(joint => span.length() - unlogged_time(joint.history, span, max_gap))
  total / arm.joints.size
}
