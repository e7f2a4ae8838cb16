import ./fixtures { arm, each_second, joint, percent, shift }
import ./history { Sample }
import ./schedule { Shift }

// With this gap, a sample accounts for one second on either side of it.
const max_gap = 2s

fn account(shifts: [Shift], samples: [Sample], replaced_at: [Int] = []) -> Account {
  arm("A", shifts, [joint("elbow", samples, replaced_at)]).accounts(max_gap)[0]
}

// Returns samples that use 1% of a part's life for each second.
fn swings(from: Int, seconds: Int) -> List<Sample> {
  each_second(from, List.filled_by(seconds + 1, at => at % 2 * 10))
}

test "a fully logged joint's status goes by the life that it has used" {
  for (used, status) in [(49, Status.comfortable), (50, :watch), (99, :watch), (100, :used_up)] {
    elbow = account([shift("cut", 0, used)], swings(0, used))
    expect elbow.part.damage == used * percent
    expect elbow.status() == status and not elbow.is_lower_bound()
  }
}

test "unlogged work makes a lower bound, which doesn't hide a worn part" {
  for (used, status) in [(1, Status.unknown), (50, :watch), (100, :used_up)] {
    elbow = account([shift("cut", 0, used), shift("lift", 500, 560)], swings(0, used))
    expect elbow.unlogged == 1m
    expect elbow.status() == status and elbow.is_lower_bound()
  }
}

test "a pause between tasks isn't unlogged work" {
  elbow = account([shift("cut", 0, 4), shift("cut", 500, 504)], swings(0, 4) + swings(500, 4))
  expect elbow.status() == :comfortable
}

test "a joint that's silent while another logs has unlogged work, with or without a task" {
  joints = [joint("elbow", swings(0, 4)), joint("wrist", swings(0, 30))]
  accounts = arm("A", each([shift("cut", 0, 4)], [shift("cut", 0, 20)]), joints).accounts(max_gap)
  expect accounts.map(each => each.unlogged) == [25s, 0s]
  expect accounts.map(each => each.status()) == [:unknown, :comfortable]
}

test "a joint with no samples, or a swing beyond its table, isn't comfortable" {
  expect account([], []).status() == :unknown
  expect account([], each_second(0, [0, 21])).status() == :unknown
}

test "a replacement starts again from nothing, and forgives earlier gaps" {
  shifts = [shift("cut", 0, 10), shift("lift", 20, 30), shift("cut", 40, 43)]
  elbow = account(shifts, swings(0, 10) + swings(40, 3), replaced_at: [35, 5])
  expect elbow.retired_parts.map(part => part.damage) == [4 * percent, 5 * percent]
  expect elbow.part.damage == 3 * percent
  expect elbow.fitted == Moment.from_seconds(35)
  expect elbow.status() == :comfortable
}

test "a new part answers for the rest of the shift that it was fitted in" {
  expect account([shift("cut", 0, 30)], swings(0, 4), replaced_at: [20]).unlogged == 10s
}

test "replacing one joint leaves the others alone" {
  joints = [joint("elbow", swings(0, 9), replaced_at: [10]), joint("wrist", swings(0, 9))]
  expect arm("A", [], joints).accounts(max_gap).map(each => each.part.damage) == [0, 9 * percent]
}

type Level = Int where -12 <= it <= 12
type Second = Int where 0 <= it < 30

test "as logs arrive, in whatever order, damage never falls" (
  arrivals: List<(Second, Level)>,
  replaced_at: Second?,
) {
  replacements: List<Int> = if replaced_at is some(second) { [second] } else { [] }
  var samples = List<Sample>(), damage: i128 = 0
  for (second, load) in arrivals {
    time = Moment.from_seconds(second)
    if samples.any(sample => sample.time == time) { continue }
    samples.push(Sample { time, load })

    now = account([shift("cut", 0, 20)], samples, replacements).part.damage
    expect now >= damage
    damage = now
  }
}
