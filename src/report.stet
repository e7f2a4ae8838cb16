// The report that people read.

import time
import unicode
import ./accounts { Account }
import ./coverage { MaxGap }
import ./task_wear { TaskWear }
import ./units { format_half_cycles, format_percent }
import ./wording { figure, format_hours, legend, life_used, lower_bound_reasons, note_of }

// Puts the joints that have used the most life first.
pub fn rank_joints(take accounts: List<Account>) -> List<Account> {
  claim is_permutation(result, old accounts)
  claim every at in 1..result.size { result[at - 1].part.damage >= result[at].part.damage }

  accounts.sort_with((a, b) => a.part.damage > b.part.damage)
  accounts
}

pub fn render(take accounts: List<Account>, tasks: [TaskWear], max_gap: MaxGap) -> Text {
  joints = rank_joints(accounts)
  [
    "JOINTS, BY LIFE USED\n{joint_table(joints)}",
    "TASKS, BY WEAR PER HOUR\n{task_table(tasks)}",
    "WHAT USED EACH JOINT'S LIFE\n{share_table(joints)}",
    legend(max_gap),
  ].join("\n")
}

fn joint_table(joints: [Account]) -> Text {
  var rows: List<List<Text>> = [["Arm", "Joint", "Life used", "Status", "Cycles", "Fitted", "Note"]]
  for account in joints {
    rows.push([
      account.arm,
      account.joint,
      life_used(account),
      account.status().label,
      format_half_cycles(account.part.counter.half_cycles()),
      if account.fitted is some(fitted) { "{time.date(fitted)}" } else { "original" },
      note_of(lower_bound_reasons(account)),
    ])
  }

  unicode.format_table(rows, [:left, :left, :right, :left, :right])
}

fn task_table(tasks: [TaskWear]) -> Text {
  var rows: List<List<Text>> = [
    ["Task", "Wear per hour", "Wear", "Logged", "Unlogged", "Hardest on", "Note"],
  ]
  for wear in tasks {
    rows.push([
      wear.task,
      wear_per_hour(wear),
      figure(wear.damage(), is_lower_bound: wear.is_lower_bound()),
      format_hours(wear.logged),
      format_hours(wear.unlogged),
      wear.worst_joint() else "",
      task_note(wear),
    ])
  }

  unicode.format_table(rows, [:left, :right, :right, :right, :right])
}

fn wear_per_hour(wear: TaskWear) -> Text {
  rate = wear.damage_per_hour() else return "unknown"
  figure(rate, is_lower_bound: wear.is_rate_lower_bound())
}

fn task_note(wear: TaskWear) -> Text {
  var reasons = List<Text>()
  if wear.has_unseen_joints() {
    reasons.push("no continuous log of {wear.unseen_joints().join(" or ")}")
  }

  if wear.is_lower_bound() {
    reasons.push("a range above the table of {wear.joints_above_table().join(" and ")}")
  }

  note_of(reasons)
}

fn share_table(joints: [Account]) -> Text {
  var rows: List<List<Text>> = [["Arm", "Joint", "Task", "Life used"]]
  for account in joints {
    for (task, damage) in account.part.shares().sorted_by(share => (-share.1, share.0[..])) {
      rows.push([account.arm, account.joint, task, format_percent(damage)])
    }
  }

  unicode.format_table(rows, [:left, :left, :left, :right])
}
