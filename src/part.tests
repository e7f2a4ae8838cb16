import ./fixtures { at_seconds, each_second, percent, shift, short_lived }

fn worn_by(samples: [Sample]) -> Part {
  proved require is_in_order(samples)

  Part.after(samples, short_lived(), Schedule([shift("cut", 0, 2), shift("grind", 2, 20)]), 2s)
}

fn tasks_above_table(loads: [Int]) -> List<Text> {
  part = worn_by(each_second(0, loads))
  part.wear_by_task.keys().filter(task => part.wear_from(task).is_above_table)
}

test "each task pays for the swings that it made" {
  part = worn_by(each_second(0, [0, 10, 0, 20, 0]))
  expect part.damage == 12 * percent
  expect part.wear_from("cut").damage == 2 * percent
  expect part.wear_from("grind").damage == 10 * percent
  expect part.unassigned_damage == 0
}

test "a task that widens a swing pays for the difference" {
  part = worn_by(each_second(0, [0, 5, 10, 20]))
  expect part.wear_from("cut").damage == 1 * percent
  expect part.wear_from("grind").damage == 4 * percent
}

test "swings outside any task, or across a gap that began before one, are charged to no task" {
  expect worn_by(each_second(30, [0, 10])).unassigned_damage == 1 * percent
  expect worn_by(each_second(1, [0]) + each_second(4, [20])).unassigned_damage == 5 * percent
  expect worn_by(each_second(1, [0]) + each_second(3, [20])).unassigned_damage == 0
  expect worn_by(each_second(5, [0]) + each_second(8, [20])).unassigned_damage == 0
  expect worn_by(each_second(5, [0]) + each_second(7, [20])).unassigned_damage == 0
}

test "a swing above the table's top row is noticed" {
  expect not worn_by(each_second(0, [0, 20, 0])).is_above_table()
  expect worn_by(each_second(0, [0, 20, -1])).is_above_table()
}

test "a task pays for its swings even if its log is sparse" {
  part = worn_by(at_seconds([(2, 0), (8, 20), (14, 0), (20, 20)]))
  expect part.wear_from("grind").damage == 15 * percent
}

type Second = Int where 0 <= it < 25
type Level = Int where 0 <= it <= 20

test "a task pays for all that happened between its own samples, and nothing from far outside it" (
  drawn: Map<Second, Level>,
) {
  pairs = drawn.map((second, load) => (Int(second), Int(load))).sorted()
  part = worn_by(at_seconds(pairs))
  for (task, start, end) in [("cut", 0, 2), ("grind", 2, 20)] {
    share = part.wear_from(task).damage
    first = pairs.find_where(pair => start <= pair.0 <= end) else {
      expect share == 0
      continue
    }

    // A continuous log also shows the movement that led up to the task's first sample.
    has_lead_in = first > 0 and pairs[first].0 > start and pairs[first].0 - pairs[first - 1].0 <= 2
    before = worn_by(at_seconds(pairs[..if has_lead_in { first } else { first + 1 }]))
    after = worn_by(at_seconds(pairs.filter(pair => pair.0 <= end)))
    expect share == after.damage - before.damage
  }
}

test "only a task that moves a swing above the table is marked for it" {
  expect tasks_above_table([0, 20, 0, 20]).is_empty()
  expect tasks_above_table([0, 0, 30, 30, 25]) == ["cut"]
  expect tasks_above_table([0, 0, 30, 31]) == ["cut", "grind"]
}

type Boundaries = Map<Second, Bool?>

test "a task's pace has each second of its rows that led up to a continuous sample, and no other" (
  logged: Set<Second>,
  boundaries: Boundaries,
) {
  // Each boundary begins a row of one of two tasks, or else idle time.
  starts = boundaries.keys().sorted()
  var shifts = List<Shift>()
  for at in 1..starts.size {
    is_cut = (boundaries.get(starts[at - 1]) else none) else continue
    shifts.push(shift(if is_cut { "cut" } else { "lift" }, starts[at - 1], starts[at]))
  }

  times = logged.keys().sorted()
  samples = at_seconds(times.map(second => (Int(second), second % 3 * 10)))
  part = Part.after(samples, short_lived(), Schedule(shifts), 4s)
  var expected = Map<Text, Int>()
  for row in shifts {
    for second in row.span.start.seconds()..row.span.end.seconds() {
      before = times.last_where(time => time <= second) else continue
      after = times.first_where(time => time > second) else continue
      if after - before <= 4 and after <= row.span.end.seconds() { expected.increment(row.task) }
    }
  }

  for task in ["cut", "lift"] {
    expect part.wear_from(task).sound_pace.time == (expected.get(task) else 0) * 1s
  }
}

type Height = Int where 0 <= it <= 6

test "a step is marked exactly if the half cycles above the table aren't as they were" (
  heights: List<Height>,
) {
  // Each step is a task of its own.
  samples = each_second(0, heights.map(height => height * 5))
  schedule = Schedule(List.filled_by(samples.size, at => shift("{at + 1}", at, at + 1)))
  part = Part.after(samples, short_lived(), schedule, 2s)
  above = List.filled_by(samples.size, at => {
    worn_by(samples[..at + 1]).counter.half_cycles_by_range().filter(((range, _)) => range > 20)
  })

  for at in 1..samples.size {
    expect part.wear_from("{at}").is_above_table == (above[at] != above[at - 1])
  }
}
