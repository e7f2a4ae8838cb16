// How much life each joint will have used once its arm has done the planned work.

part proofs/forecast

import ./accounts { Account, Status, status_at }
import ./fraction { Fraction }
import ./plan { Step }
import ./rates { Basis, basis_for }
import ./ratio { Ratio, whole, order_carries_over, adding_keeps_order }
import ./task_wear { joint_wear }
import ./units { whole_life }

// `tasks` is in order of first appearance, and `after` is the damage once they're all done.
pub data Forecast {
  account: read Account,
  tasks: Map<Text, PlannedTask>,
  after: Fraction,
  runs_out: RunsOut?,
}

// Planned time is added up in microseconds, since a Duration would stop at 36,000 years.
pub data PlannedTask { basis: Basis, micros: i128 = 0 }

pub type RunsOut = already | during(task: Text, micros: i128)

pub fn PlannedTask.adds(self) -> Fraction { @basis.rate().times(@micros) }

pub fn Forecast.adds(self) -> Fraction { @after.minus(Fraction(@account.part.damage)) }

pub fn Forecast.may_add_more(self) -> Bool { @tasks.any((_, task) => task.basis.is_lower_bound()) }

pub fn Forecast.is_lower_bound(self) -> Bool { @account.is_lower_bound() or @may_add_more() }

pub fn Forecast.status(self) -> Status {
  status_at(@after.floor(), is_lower_bound: @is_lower_bound())
}

// Returns a forecast for each joint of the arms in the plan, with the most worn after it first.
pub fn rank_forecasts(site: [Account], plan: [Step]) -> List<Forecast> {
  from site
  claim every account in site {
    if plan.any(step => step.arm == account.arm) and Forecast(account, plan, site) returns joint {
      any listed in result { identical(listed, joint) }
    }
  }

  claim every joint in result {
    any account in site { identical(joint, Forecast(account, plan, site)) }
  }

  var forecasts = List<Forecast>()
  for account in site {
    if plan.any(step => step.arm == account.arm) { forecasts.push(Forecast(account, plan, site)) }
  }

  forecasts.sort_with((a, b) => b.after.is_below(a.after))
  forecasts
}

pub fn Forecast.new(account: Account, plan: [Step], site: [Account]) -> Forecast {
  from account
  claim identical(result.account, account)
  claim every step in plan {
    if step.arm == account.arm {
      result.tasks.get(step.task)?.basis == basis_for(account, step.task, site)
    }
  }

  claim result.after.value().equals(damage_after(account, plan, result.tasks))
  claim (result.runs_out is not none) == whole(whole_life).is_at_most(result.after.value())

  tasks = planned_tasks(account, plan, site)
  life = Fraction(whole_life)
  var used = Fraction(account.part.damage), elapsed: i128 = 0
  var runs_out: RunsOut? = if used.is_below(life) { none } else { :already }
  for at, step in plan {
    // Nothing is rounded along the way.
    invariant used.value().equals(damage_after(account, plan[..at], tasks))

    if step.arm != account.arm { continue }

    task = tasks.get(step.task) else panic("each of the arm's steps has a planned task")
    rate = task.basis.rate()
    next = used.plus(rate.times(step.length.micros()))
    if runs_out is none and not next.is_below(life) {
      runs_out = :during(step.task, elapsed + life.minus(used).floor_div(rate))
    }

    spec added = damage_in(step, tasks)
    proof ratio.equals_make_equal_sums(
      used.value(),
      damage_after(account, plan[..at], tasks),
      added,
      next.value(),
    )
    proof ratio.adding_stays_above(life.value(), used.value(), added, next.value())

    used = next
    elapsed += step.length.micros()
  }

  Forecast { account, tasks, after: used, runs_out }
}

fn planned_tasks(account: Account, plan: [Step], site: [Account]) -> Map<Text, PlannedTask> {
  claim every step in plan {
    if step.arm == account.arm {
      result.get(step.task)?.basis == basis_for(account, step.task, site)
    }
  }

  var tasks = Map<Text, PlannedTask>()
  for step in plan {
    if step.arm != account.arm { continue }

    edit task = tasks.get_or_insert_by(step.task, () => {
      PlannedTask { basis: basis_for(account, step.task, site) }
    })

    task.micros += step.length.micros()
  }

  tasks
}
