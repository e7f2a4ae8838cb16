// How fast each task wears the arms out.

import ./accounts { Account, Arm }
import ./coverage { MaxGap, unlogged_time }
import ./spans { Span }

// A task's wear and hours on all arms. A replacement doesn't undo what a task did, so the damage
// includes that to parts which have since been retired.
pub data TaskWear {
  task: Text,
  damage_by_joint: Map<Text, i128> = Map(),
  logged: Duration = 0s,
  unlogged: Duration = 0s,
}

pub fn TaskWear.damage(self) -> i128 { @damage_by_joint.values().sum() }

// Wear is only seen in logged hours, so dividing by the others too would make a badly logged task
// look gentle. This is none for a task that was never logged.
pub fn TaskWear.damage_per_hour(self) -> i128? {
  if @logged <= 0s { return none }
  @damage() * 1h.micros() / @logged.micros()
}

pub fn TaskWear.worst_joint(self) -> Text? {
  @damage_by_joint.entry_list().max_by(entry => entry.value)?.key
}

// Returns every task, with the most wear per hour first, and those whose rate is unknown last.
pub fn rank_tasks(arms: [Arm], accounts: [Account], max_gap: MaxGap) -> List<TaskWear> {
  var tasks = Map<Text, TaskWear>()
  for arm in arms {
    for shift in arm.schedule.shifts {
      logged = logged_time(arm, shift.span, max_gap)
      edit wear = tasks.get_or_insert(shift.task, TaskWear { task: shift.task })
      wear.logged += logged
      wear.unlogged += shift.span.length() - logged
    }
  }

  for account in accounts {
    for part in account.retired_parts { charge(edit tasks, account, part.damage_by_task) }
    charge(edit tasks, account, account.part.damage_by_task)
  }

  var ranked = tasks.values()
  ranked.sort_by(
    wear => (wear.damage_per_hour() is none, -(wear.damage_per_hour() else 0), wear.task[..])
  )
  ranked
}

fn charge(edit tasks: Map<Text, TaskWear>, account: Account, damage_by_task: Map<Text, i128>) {
  for task, damage in damage_by_task {
    edit wear = tasks.get(task) else panic("damage is only charged to a task in a schedule")
    wear.damage_by_joint.get_or_insert("{account.arm} {account.joint}", 0) += damage
  }
}

// Returns the average over the arm's joints, so an hour in which half of them logged is half an
// hour.
fn logged_time(arm: Arm, span: Span, max_gap: MaxGap) -> Duration {
  total = arm.joints.sum(joint => span.length() - unlogged_time(joint.history, span, max_gap))
  total / arm.joints.size
}
