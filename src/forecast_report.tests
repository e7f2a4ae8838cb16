// Compares printed forecasts with a slow model, which was written from the owner's words.

import ./accounts { Account }
import ./fixtures { arm, at_seconds, joint, shift, short_lived }
import ./forecast { rank_forecasts }
import ./part { Part }
import ./plan { Step }
import ./schedule { Schedule }
import ./units { format_percent, whole_life }

// Times are in ticks of five minutes. Each arm has one joint, and these rows of tasks.csv.
const tick = 300
const task_rows: List<(Text, Int, Int)> = [("cut", 0, 2), ("lift", 2, 5), ("cut", 5, 7)]

// Each rate is a whole number of these parts of a unit of damage in a second.
const scale = 12 * tick

type Tick = Int where 0 <= it <= 8
type Tenths = Int where 1 <= it <= 30
type Task = cut | lift | weld

table Reading | load: Int? {
  rest        | 0
  light       | 7
  heavy       | 20
  overload    | 21
  missing     | none
}

data Log { readings: [Reading; 8], replaced: Tick }

data Seen {
  damage: i128 = 0,
  seconds: Int = 0,
  is_above: Bool = false,
  is_harder: Bool = false,
  lender: Text = "",
}

fn Log.samples(self, from: Int, through: Int) -> List<(Int, Int)> {
  var pairs = List<(Int, Int)>()
  for at, reading in @readings {
    if from <= at <= through and reading.load is some(load) { pairs.push((at * tick, load)) }
  }

  pairs
}

// Returns a part that has been through these ticks.
fn Log.worn(self, from: Int, through: Int) -> Part {
  Part.after(at_seconds(@samples(from, through)), short_lived(), Schedule([]), 1h)
}

// How far the part's half cycles go above the table in all. Making or widening one raises this.
fn excess(part: Part) -> Int {
  (part.counter.closed + part.counter.closed + part.counter.open).sum(range => max(range - 20, 0))
}

fn Log.seen(self, task: Str) -> Seen {
  var seen = Seen {}
  for (first, last) in [(0, @replaced - 1), (Int(@replaced), 7)] {
    for (name, start, end) in task_rows {
      if name != task { continue }

      within = @samples(max(first, start), min(last, end))
      is_stuck = within.any(sample => sample.0 - within[0].0 >= 600)
        and within.all(sample => sample.1 == within[0].1)
      for at in 1..within.size {
        now = within[at].0 / tick
        (before, part) = (@worn(first, now - 1), @worn(first, now))
        if excess(part) > excess(before) { seen.is_above = true }
        if not is_stuck and within[at].0 - within[at - 1].0 == tick {
          seen.damage += part.damage - before.damage
          seen.seconds += tick
        }
      }
    }
  }

  seen
}

fn Seen.per_second(self) -> i128 {
  if @seconds < 600 { 0 } else { @damage * scale / @seconds }
}

fn model_basis(logs: [Log], own: Size, task: Str) -> Seen {
  mine = logs[own].seen(task)
  if mine.seconds >= 600 { return mine }

  offers = List.filled_by(logs.size, at => Seen { ..logs[at].seen(task), lender: "{at}" })
  ranked = offers.filter(offer => offer.seconds >= 600).sorted_by(offer => -offer.per_second())
  best = ranked.first() else return mine
  is_harder = mine.damage * scale > best.per_second() * 600
  Seen { ..best, is_above: best.is_above or mine.is_above, is_harder }
}

fn shown(scaled: i128, at_least: Bool) -> Text {
  "{if at_least { "at least " } else { "" }}{format_percent(scaled / scale)}"
}

fn squeezed(line: Str) -> Text { line.words().list().join(" ") }

data Modeled { after: i128, joint_row: Text, task_rows: List<Text> }

fn model(logs: [Log], own: Size, account: Account, steps: [Step]) -> Modeled {
  bases = Map.of(steps, step => (copy step.task, model_basis(logs, own, step.task)))
  (now, life) = (account.part.damage * scale, i128(whole_life) * scale)
  var after = now, elapsed = 0s, runs_out = Text(if now >= life { "already" } else { "" })
  for step in steps {
    rate = bases.get(step.task)?.per_second() else panic("each task has a basis")
    for _ in 0..step.length.seconds() {
      if after < life <= after + rate {
        reached = if after + rate == life { elapsed + 1s } else { elapsed }
        runs_out = "{format_hours(reached)} during {step.task}"
      }

      after += rate
      elapsed += 1s
    }
  }

  var reasons = List<Text>(), rows = List<Text>()
  for task, seen in bases {
    planned = steps.filter(step => step.task == task).sum(step => step.length)
    at_least = seen.is_above or seen.is_harder
    var figures = [3600, planned.seconds()].map(time => shown(seen.per_second() * time, at_least))
    if seen.seconds < 600 {
      figures = ["unknown", "unknown"]
      reasons.push("no rate for {task}")
    } else if seen.is_above {
      reasons.push("{task} above the table")
    } else if seen.is_harder {
      reasons.push("{task} harder than on {seen.lender}")
    }

    source = "{format_hours(seen.seconds * 1s)} {seen.lender}"
    rows.push(squeezed("{own} elbow {task} {format_hours(planned)} {figures.join(" ")} {source}"))
  }

  is_bound = account.is_lower_bound() or not reasons.is_empty()
  cells: List<Text> = [
    "{own} elbow",
    shown(now, account.is_lower_bound()),
    shown(after - now, not reasons.is_empty()),
    shown(after, is_bound),
    model_status(Int(after * 100 / life), is_bound),
    runs_out,
    note_of(lower_bound_reasons(account) + reasons),
  ]
  Modeled { after, joint_row: squeezed(cells.join(" ")), task_rows: rows }
}

table model_status(percent: Int, is_bound: Bool) -> Str {
  0..=49  | false => "comfortable"
  0..=49  | true  => "unknown"
  50..=99 | _     => "watch"
  _       | _     => "WILL NOT LAST"
}

type ArmNumber = Int where 0 <= it < 3

test "a forecast agrees with a model that works through the plan a second at a time" (
  logs: [Log; 3],
  work: List<(ArmNumber, Task, Tenths)>,
) {
  shifts = task_rows.map(((task, start, end)) => shift(task, start * tick, end * tick))
  var site = List<Account>()
  for at, log in logs {
    elbow = joint("elbow", at_seconds(log.samples(0, 7)), replaced_at: [log.replaced * tick])
    site.append(arm("{at}", shifts, [elbow]).accounts(5m))
  }

  plan =
    work.map(((own, task, tenths)) => Step { arm: "{own}", task: task.name, length: tenths * 6m })
  var joints = List<Modeled>()
  for own, account in site {
    steps = plan.filter(step => step.arm == account.arm)
    if not steps.is_empty() { joints.push(model(logs, own, account, steps)) }
  }

  joints.sort_by(modeled => -modeled.after)
  printed = render(rank_forecasts(site, plan), 5m)
  expect printed.lines().filter(line => line.contains("elbow")).map(squeezed)
    == joints.map(modeled => copy modeled.joint_row)
      + joints.flat_map(modeled => copy modeled.task_rows)
}
