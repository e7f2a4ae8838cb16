// The forecast that people read.

import unicode
import ./coverage { MaxGap }
import ./forecast { Forecast, RunsOut }
import ./fraction { Fraction }
import ./rates { Basis }
import ./wording {
  figure, format_hours, format_micros, format_seconds, legend, life_used, lower_bound_reasons,
  note_of,
}

pub fn render(joints: [Forecast], max_gap: MaxGap) -> Text {
  [
    "JOINTS, BY LIFE USED AFTER THE PLAN\n{joint_table(joints)}",
    "WHAT THE PLAN WOULD USE\n{basis_table(joints)}",
    legend(max_gap),
  ].join("\n")
}

fn joint_table(joints: [Forecast]) -> Text {
  var rows: List<List<Text>> = [
    ["Arm", "Joint", "Now", "Plan adds", "After", "Status", "Runs out", "Note"],
  ]
  for joint in joints {
    account = joint.account
    status = joint.status()
    rows.push([
      account.arm,
      account.joint,
      life_used(account),
      figure(joint.adds().floor(), is_lower_bound: joint.may_add_more()),
      figure(joint.after.floor(), is_lower_bound: joint.is_lower_bound()),
      if status is :used_up { "WILL NOT LAST" } else { status.label },
      if joint.runs_out is some(runs_out) { format_runs_out(runs_out) } else { "" },
      note(joint),
    ])
  }

  unicode.format_table(rows, [:left, :left, :right, :right, :right])
}

// It rounds down, so that a joint never seems to last longer than it will.
fn format_runs_out(runs_out: RunsOut) -> Text {
  match runs_out {
    :already => "already"
    :during(task, micros) => "{format_seconds(micros / 1s.micros())} during {task}"
  }
}

fn note(joint: Forecast) -> Text {
  var reasons = lower_bound_reasons(joint.account)
  for name, task in joint.tasks {
    if not task.basis.has_rate() {
      reasons.push("no rate for {name}")
    } else if task.basis.is_above_table {
      reasons.push("{name} above the table")
    } else if task.basis.is_harder_than_lender {
      lender = task.basis.lender else panic("only a borrowed rate is compared with a lender's")
      reasons.push("{name} harder than on {lender}")
    }
  }

  note_of(reasons)
}

fn basis_table(joints: [Forecast]) -> Text {
  var rows: List<List<Text>> = [
    ["Arm", "Joint", "Task", "Planned", "Wear per hour", "Adds", "Based on", "From"],
  ]
  for joint in joints {
    for name, task in joint.tasks {
      rows.push([
        joint.account.arm,
        joint.account.joint,
        name,
        format_micros(task.micros),
        estimate(task.basis.rate().times(1h.micros()), task.basis),
        estimate(task.adds(), task.basis),
        format_hours(task.basis.pace.time),
        task.basis.lender else "",
      ])
    }
  }

  unicode.format_table(rows, [:left, :left, :left, :right, :right, :right, :right])
}

fn estimate(damage: Fraction, basis: Basis) -> Text {
  if not basis.has_rate() { return "unknown" }
  figure(damage.floor(), is_lower_bound: basis.is_lower_bound())
}
