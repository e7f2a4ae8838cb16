// What a forecast adds up to, and what must never happen to it.

part of forecast

// The joint's damage now, plus rate times time for each of its arm's steps, with no rounding.
pub spec fn damage_after(account: Account, plan: [Step], tasks: Map<Text, PlannedTask>) -> Ratio {
  claim result.bottom > 0

  last = plan.last() else return whole(account.part.damage)
  before = damage_after(account, plan[..plan.size - 1], tasks)
  if last.arm == account.arm { before.plus(damage_in(last, tasks)) } else { before }
}

spec fn damage_in(step: Step, tasks: Map<Text, PlannedTask>) -> Ratio {
  claim result.top >= 0 and result.bottom > 0

  task = tasks.get(step.task) else return whole(0)
  task.basis.exact_rate().times(step.length.micros())
}

// Whether `more` is `less` with steps put in anywhere, or made longer.
pub spec fn has_all_work_of(more: [Step], less: [Step]) -> Bool {
  wanted = less.last() else return true
  last = more.last() else return false
  rest = more[..more.size - 1]
  is_match = last.arm == wanted.arm and last.task == wanted.task and last.length >= wanted.length
  has_all_work_of(rest, less) or (is_match and has_all_work_of(rest, less[..less.size - 1]))
}

pub proof fn after_is_never_below_now(account: Account, plan: [Step], site: [Account]) {
  claim if Forecast(account, plan, site) returns joint {
    whole(account.part.damage).is_at_most(joint.after.value())
  }

  if Forecast(account, plan, site) returns joint {
    more_work_does_more_damage(account, [], plan, joint.tasks, joint.tasks)
    order_carries_over(
      whole(account.part.damage),
      damage_after(account, plan, joint.tasks),
      joint.after.value(),
    )
  }
}

pub proof fn more_work_never_lowers_after(
  account: Account,
  less: [Step],
  more: [Step],
  site: [Account],
) {
  require has_all_work_of(more, less)
  claim if Forecast(account, less, site) returns low
      and Forecast(account, more, site) returns high {
    low.after.value().is_at_most(high.after.value())
  }

  if Forecast(account, less, site) returns low and Forecast(account, more, site) returns high {
    spec from = damage_after(account, less, low.tasks)
    spec to = damage_after(account, more, high.tasks)
    more_work_does_more_damage(account, less, more, low.tasks, high.tasks)
    order_carries_over(low.after.value(), from, to)
  }
}

proof fn more_work_does_more_damage(
  account: Account,
  less: [Step],
  more: [Step],
  less_tasks: Map<Text, PlannedTask>,
  more_tasks: Map<Text, PlannedTask>,
) {
  require has_all_work_of(more, less)
  require every a in less {
    every b in more {
      if a.arm == account.arm and b.arm == account.arm and a.task == b.task {
        less_tasks.get(a.task)?.basis == more_tasks.get(b.task)?.basis
      }
    }
  }

  spec from = damage_after(account, less, less_tasks)
  spec to = damage_after(account, more, more_tasks)

  claim from.is_at_most(to)

  decreases more.size

  if more.last() is some(last) {
    rest = more[..more.size - 1]
    before = damage_after(account, rest, more_tasks)
    if has_all_work_of(rest, less) {
      more_work_does_more_damage(account, less, rest, less_tasks, more_tasks)
      order_carries_over(from, before, to)
    } else {
      earlier = less[..less.size - 1]
      more_work_does_more_damage(account, earlier, rest, less_tasks, more_tasks)
      if last.arm == account.arm {
        added = damage_in(less[less.size - 1], less_tasks)
        adding_keeps_order(damage_after(account, earlier, less_tasks), before, added)
        order_carries_over(from, before.plus(added), to)
      }
    }
  }
}

// A joint that's a lower bound in the report is never comfortable in a forecast.
pub proof fn lower_bound_is_never_comfortable(account: Account, plan: [Step], site: [Account]) {
  require account.is_lower_bound()
  claim if Forecast(account, plan, site) returns joint {
    joint.is_lower_bound() and joint.status() is not :comfortable
  }
}

// Nor is one that has under ten minutes, of its own or borrowed, behind one of its arm's steps.
pub proof fn no_rate_is_never_comfortable(
  account: Account,
  plan: [Step],
  step: Step,
  site: [Account],
) {
  require plan.has(step) and step.arm == account.arm
  claim if Forecast(account, plan, site) returns joint
      and basis_for(account, step.task, site).pace.time < 10m {
    joint.is_lower_bound() and joint.status() is not :comfortable
  }
}

// Nor is one that's planned to do a task which, in ten minutes or less, has already cost it more
// than the forecast allows for ten.
pub proof fn harder_work_is_never_comfortable(
  account: Account,
  plan: [Step],
  step: Step,
  site: [Account],
) {
  require plan.has(step) and step.arm == account.arm
  claim if Forecast(account, plan, site) returns joint
      and joint_wear(account, step.task) returns wear
      and basis_for(account, step.task, site) returns basis
      and wear.sound_pace.time <= 10m
      and not whole(wear.sound_pace.damage).is_at_most(basis.exact_rate().times(10m.micros())) {
    joint.is_lower_bound() and joint.status() is not :comfortable
  }
}

// A joint is said not to last, and to run out, exactly if the plan takes it to the end of its life.
// It's only comfortable if it stays under half.
pub proof fn status_goes_by_exact_damage(account: Account, plan: [Step], site: [Account]) {
  claim if Forecast(account, plan, site) returns joint and joint.status() returns status {
    (status is :used_up) == whole(whole_life).is_at_most(joint.after.value())
      and (joint.runs_out is not none) == (status is :used_up)
      and (status is :comfortable)
        == not (whole(whole_life / 2).is_at_most(joint.after.value()) or joint.is_lower_bound())
  }
}
