import ./fixtures { arm, at_seconds, each_second, joint, percent, shift, span }
import ./history { Sample }
import ./schedule { Shift }

// With this gap, a sample accounts for one second on either side of it.
const max_gap = 2s

fn account(shifts: [Shift], samples: [Sample], replaced_at: [Int] = []) -> Account {
  arm("A", shifts, [joint("elbow", samples, replaced_at)]).accounts(max_gap)[0]
}

// Returns samples that use 1% of a part's life for each second.
fn swings(from: Int, seconds: Int) -> List<Sample> {
  each_second(from, List.filled_by(seconds + 1, at => at % 2 * 10))
}

test "a fully logged joint's status goes by the life that it has used" {
  for (used, status) in [(49, Status.comfortable), (50, :watch), (99, :watch), (100, :used_up)] {
    elbow = account([shift("cut", 0, used)], swings(0, used))
    expect elbow.part.damage == used * percent
    expect elbow.status() == status and not elbow.is_lower_bound()
  }
}

test "unlogged work makes a lower bound, which doesn't hide a worn part" {
  for (used, status) in [(1, Status.unknown), (50, :watch), (100, :used_up)] {
    elbow = account([shift("cut", 0, used), shift("lift", 500, 560)], swings(0, used))
    expect elbow.unlogged == 1m
    expect elbow.status() == status and elbow.is_lower_bound()
  }
}

test "a pause between tasks isn't unlogged work" {
  elbow = account([shift("cut", 0, 4), shift("cut", 500, 504)], swings(0, 4) + swings(500, 4))
  expect elbow.status() == :comfortable
}

test "a joint that's silent while another logs has unlogged work, with or without a task" {
  joints = [joint("elbow", swings(0, 4)), joint("wrist", swings(0, 30))]
  accounts = arm("A", each([shift("cut", 0, 4)], [shift("cut", 0, 20)]), joints).accounts(max_gap)
  expect accounts.map(each => each.unlogged) == [25s, 0s]
  expect accounts.map(each => each.status()) == [:unknown, :comfortable]
}

test "a joint that's silent at another's lone sample has unlogged work" {
  joints = [joint("elbow", swings(0, 4)), joint("wrist", swings(0, 4) + each_second(60, [0]))]
  expect arm("A", [], joints).accounts(max_gap).map(each => each.status())
    == [:unknown, :comfortable]
}

test "joints that report a steady load now and then, at about the same time, are at rest" {
  joints = [
    joint("elbow", at_seconds([(0, 5), (60, 5), (120, 5)])),
    joint("wrist", at_seconds([(1, 7), (61, 7), (121, 7)])),
  ]
  expect arm("A", [], joints).accounts(4s).all(each => each.status() == :comfortable)
}

test "noise isn't work while an arm is parked, but the rest of its gap is" {
  noise = at_seconds([(100, 1), (160, 2), (220, 1)])
  joints = [
    joint("elbow", swings(0, 4) + noise + swings(300, 4)),
    joint("wrist", swings(0, 4) + swings(300, 4)),
  ]
  for (parked, elbow, wrist) in [(span(4, 300), 0s, 0s), (span(100, 220), 172s, 174s)] {
    accounts = arm("A", [], joints, [parked]).accounts(max_gap)
    expect accounts.map(each => each.unlogged) == [elbow, wrist]
  }
}

test "parked time includes a lone sample at its start, but not one at its end" {
  joints = [joint("elbow", swings(0, 4)), joint("wrist", swings(0, 4) + each_second(60, [0]))]
  expect arm("A", [], joints, [span(60, 70)]).accounts(max_gap)[0].unlogged == 0s
  expect arm("A", [], joints, [span(50, 60)]).accounts(max_gap)[0].unlogged == 1us
}

test "a sample that ends a run as parked time ends adds no work of its own" {
  joints = [joint("elbow", swings(0, 4)), joint("wrist", swings(0, 4) + swings(56, 4))]
  expect arm("A", [], joints, [span(50, 60)]).accounts(max_gap)[0].unlogged == 0s
}

test "a joint with no samples, or a swing above its table, isn't comfortable" {
  expect account([], []).status() == :unknown
  expect account([], each_second(0, [0, 21])).status() == :unknown
}

test "a replacement starts again from nothing, and forgives earlier gaps" {
  shifts = [shift("cut", 0, 10), shift("lift", 20, 30), shift("cut", 40, 43)]
  elbow = account(shifts, swings(0, 10) + swings(40, 3), replaced_at: [35, 5])
  expect elbow.retired_parts.map(part => part.damage) == [4 * percent, 5 * percent]
  expect elbow.part.damage == 3 * percent
  expect elbow.fitted == Moment.from_seconds(35)
  expect elbow.status() == :comfortable
}

test "a new part answers for the rest of the shift that it was fitted in" {
  expect account([shift("cut", 0, 30)], swings(0, 4), replaced_at: [20]).unlogged == 10s
}

test "replacing one joint leaves the others alone" {
  joints = [joint("elbow", swings(0, 9), replaced_at: [10]), joint("wrist", swings(0, 9))]
  expect arm("A", [], joints).accounts(max_gap).map(each => each.part.damage) == [0, 9 * percent]
}

// Returns a sample of this load at each of these minutes.
fn steady(load: Int, minutes: [Int]) -> List<Sample> {
  at_seconds(minutes.map(minute => (minute * 60, load)))
}

test "a load is only stuck if it's steady for all that one shift logged" {
  samples = steady(7, [0, 5, 10, 15]) + steady(8, [16])
  expect account([shift("cut", 0, 959)], samples).stuck_during == "cut"
  expect account([shift("cut", 0, 960)], samples).stuck_during is none
  expect account([shift("cut", 0, 450), shift("cut", 450, 900)], samples).stuck_during is none
  expect account([], samples).stuck_during is none
}

test "a part that's fitted during a shift is judged by its own samples" {
  shifts = [shift("cut", 0, 900)]
  samples = steady(3, [0]) + steady(7, [5, 15])
  expect account(shifts, samples, replaced_at: [300]).stuck_during == "cut"
  expect account(shifts, samples, replaced_at: [301]).stuck_during is none
}

type Level = Int where -12 <= it <= 12
type Second = Int where 0 <= it < 30

test "as logs arrive, in whatever order, damage never falls" (
  arrivals: List<(Second, Level)>,
  replaced_at: Second?,
) {
  replacements: List<Int> = if replaced_at is some(second) { [second] } else { [] }
  var samples = List<Sample>(), damage: i128 = 0
  for (second, load) in arrivals {
    time = Moment.from_seconds(second)
    if samples.any(sample => sample.time == time) { continue }
    samples.push(Sample { time, load })

    now = account([shift("cut", 0, 20)], samples, replacements).part.damage
    expect now >= damage
    damage = now
  }
}

// Works out a joint's unlogged time from NOTES.md, a second at a time, with samples that may be two
// seconds apart. It leaves out the microsecond of a sample that has no work on either side.
fn model_unlogged(
  logs: [List<(Int, Int)>],
  own: Size,
  task: (Int, Int),
  fitted: Int,
  parked: [(Int, Int)],
) -> Duration {
  var total = 0s
  for second in fitted..30 {
    if parked.any(((start, end)) => start <= second < end) { continue }

    is_work = task.0 <= second < task.1 or logs.any(log => model_shows_work(log, second))
    if is_work and not logs[own].any(((time, _)) => time == second or time == second + 1) {
      total += 1s
    }
  }

  total
}

fn model_shows_work(log: [(Int, Int)], second: Int) -> Bool {
  before = log.filter(((time, _)) => time <= second).max() else return false
  after = log.filter(((time, _)) => time > second).min() else return false
  has_lone_end =
    [before.0, after.0].any(end => log.count(((time, _)) => (time - end).abs() <= 2) == 1)
  after.0 - before.0 <= 2 or (before.1 != after.1 and has_lone_end)
}

type Bit = Int where 0 <= it <= 1

test "unlogged time agrees with a count of the seconds" (
  samples: List<(Bit, Second, Bit)>,
  task: (Second, Second),
  fitted: Second,
  stops: List<(Second, Second)>,
) {
  var logs = List.filled(2, List<(Int, Int)>())
  for (own, second, load) in samples {
    if not logs[own].any(((time, _)) => time == second) { logs[own].push((second, load)) }
  }

  shifts: List<Shift> = if task.0 < task.1 { [shift("cut", task.0, task.1)] } else { [] }
  joints = logs.map(log => joint("any", at_seconds(log), replaced_at: [fitted]))

  // The arm is never parked at first, and then has one more stop each time.
  for count in 0..=stops.size {
    parked = stops[..count].map(((a, b)) => (Int(min(a, b)), Int(max(a, b))))
    spans = parked.map(((start, end)) => span(start, end))
    for own, found in arm("A", shifts, joints, spans).accounts(max_gap) {
      expect found.unlogged.round_down(1s)
        == model_unlogged(logs, own, (task.0, task.1), fitted, parked)
    }
  }
}
