// How fast each task wears the arms out.

import ./accounts { Account, Arm }
import ./coverage { MaxGap, unlogged_time }
import ./pace { Pace }
import ./part { Part }
import ./spans { Span }

// A task's wear and hours on all arms. A replacement doesn't undo what a task did, so the damage
// includes that to parts which have since been retired. `paces_by_arm` has each joint of the arms
// that did the task.
pub data TaskWear {
  task: Text,
  damage_by_joint: Map<Text, i128> = Map(),
  paces_by_arm: Map<Text, Map<Text, Pace>> = Map(),
  joints_beyond_table: Set<Text> = Set(),
  logged: Duration = 0s,
  unlogged: Duration = 0s,
}

pub fn TaskWear.damage(self) -> i128 { @damage_by_joint.values().sum() }

// Each joint's rate goes by its own log, since the one that wears may be the one that dropped out.
// An arm wears at the sum of its joints' rates, and counts for as long as it was seen to. This is
// none for a task that no continuous log shows.
pub fn TaskWear.damage_per_hour(self) -> i128? {
  var weighted: i128 = 0, total_seconds = 0
  for _, paces in @paces_by_arm {
    seconds = longest_time(paces).round_up(1s).seconds()
    weighted += paces.filter_map((_, pace) => pace.per_hour()).sum() * seconds
    total_seconds += seconds
  }

  if total_seconds > 0 { weighted / total_seconds } else { none }
}

fn longest_time(paces: Map<Text, Pace>) -> Duration {
  paces.map((_, pace) => pace.time).max() else panic("an arm has a joint")
}

// Returns the joints whose wear is missing from the rate, though the rest of their arm's is in it.
pub fn TaskWear.unseen_joints(self) -> List<Text> {
  var unseen = List<Text>()
  for arm, paces in @paces_by_arm {
    if longest_time(paces) == 0s { continue }
    for joint, pace in paces {
      if pace.time == 0s { unseen.push("{arm} {joint}") }
    }
  }

  unseen
}

pub fn TaskWear.worst_joint(self) -> Text? {
  @damage_by_joint.entry_list().max_by(entry => entry.value)?.key
}

// Returns every task, with the most wear per hour first, and those whose rate is unknown last.
pub fn rank_tasks(arms: [Arm], accounts: [Account], max_gap: MaxGap) -> List<TaskWear> {
  var tasks = Map<Text, TaskWear>()
  for arm in arms {
    for shift in arm.schedule.shifts {
      logged = logged_time(arm, shift.span, max_gap)
      edit wear = tasks.get_or_insert(shift.task, TaskWear { task: shift.task })
      wear.logged += logged
      wear.unlogged += shift.span.length() - logged
      _ = wear.paces_by_arm.get_or_insert_by(
        arm.name,
        () => Map.of(arm.joints, joint => (joint.name, Pace {})),
      )
    }
  }

  for account in accounts {
    for part in account.retired_parts { charge(edit tasks, account, part) }
    charge(edit tasks, account, account.part)
  }

  var ranked = tasks.values()
  ranked.sort_by(
    wear => (wear.damage_per_hour() is none, -(wear.damage_per_hour() else 0), wear.task[..])
  )
  ranked
}

fn charge(edit tasks: Map<Text, TaskWear>, account: Account, part: Part) {
  for task, damage in part.damage_by_task {
    edit wear = tasks.get(task) else panic("damage is only charged to a task in a schedule")
    wear.damage_by_joint.get_or_insert("{account.arm} {account.joint}", 0) += damage
  }

  for task, pace in part.pace_by_task {
    edit wear = tasks.get(task) else panic("a pace is only kept for a task in a schedule")
    edit paces = wear.paces_by_arm.get(account.arm) else panic("that's this arm's schedule")
    edit total = paces.get(account.joint) else panic("each of the arm's joints has a pace")
    total.add(pace)
  }

  for task in part.tasks_beyond_table {
    edit wear = tasks.get(task) else panic("only a task in a schedule is marked")
    wear.joints_beyond_table.add("{account.arm} {account.joint}")
  }
}

// Returns the average over the arm's joints, so an hour in which half of them logged is half an
// hour.
fn logged_time(arm: Arm, span: Span, max_gap: MaxGap) -> Duration {
  total = arm.joints.sum(joint => span.length() - unlogged_time(joint.history, span, max_gap))
  total / arm.joints.size
}
