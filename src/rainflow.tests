import ./curve { Row }

// With few levels, ties and flat stretches are common.
type Level = Int where -6 <= it <= 6

fn test_curve() -> Curve {
  Curve([
    Row { range: 1, cycles: none },
    Row { range: 3, cycles: 900 },
    Row { range: 10, cycles: 7 },
  ])
}

fn count(loads: [Int]) -> Counter {
  curve = test_curve()
  var counter = Counter()
  for load in loads { _ = counter.add(load, curve) }
  counter
}

fn damage(loads: [Int]) -> i128 {
  curve = test_curve()
  var counter = Counter(), total: i128 = 0
  for load in loads { total += counter.add(load, curve).damage }
  total
}

fn peaks_and_valleys(loads: [Int]) -> List<Int> {
  var distinct = copy loads
  distinct.dedup()
  var turns = List<Int>()
  for at, load in distinct {
    is_end = at == 0 or at == distinct.size - 1
    if is_end or (load > distinct[at - 1]) == (load > distinct[at + 1]) { turns.push(load) }
  }

  turns
}

// The three-point procedure of ASTM E1049, section 5.4.4. Returns the range of each half cycle.
fn standard_half_cycles(loads: [Int]) -> List<Int> {
  var points = List<Int>(), halves = List<Int>()
  for turn in peaks_and_valleys(loads) {
    points.push(turn)
    while points.size >= 3 {
      size = points.size
      x = (points[size - 1] - points[size - 2]).abs()
      y = (points[size - 2] - points[size - 3]).abs()
      if x < y { break }
      if size == 3 {
        halves.push(y)
        _ = points.remove(0)
      } else {
        halves.extend([y, y])
        points.remove_range(size - 3, size - 1)
      }
    }
  }

  for at in 1..points.size { halves.push((points[at] - points[at - 1]).abs()) }

  halves
}

fn agrees_with_the_standard(loads: [Int]) -> Bool {
  counter = count(loads)
  counted =
    counter.half_cycles_by_range().flat_map(((range, halves)) => List.filled(halves, Int(range)))
  counted == standard_half_cycles(loads).sorted().reversed()
    and counted.size == counter.half_cycles()
}

test "the worked example in ASTM E1049" {
  counter = count([-2, 1, -3, 5, -1, 3, -4, 4, -2])
  expect counter.half_cycles_by_range() == [(9, 1), (8, 2), (6, 1), (4, 3), (3, 1)]
}

test "a load that never changes has no cycles" {
  expect count([]).half_cycles() == 0
  expect count([4]).half_cycles() == 0
  expect count([4, 4, 4]).half_cycles() == 0
}

test "the widest swing fits" {
  limit = 1_000_000_000_000_000_000
  expect count([-limit, limit, -limit, limit]).half_cycles_by_range() == [(2 * limit, 3)]
}

test "every history of seven loads on four levels is counted as the standard counts it" {
  for code in 0..4.pow(7) {
    expect agrees_with_the_standard(List.filled_by(7, at => code / 4.pow(at) % 4))
  }
}

test "any history is counted as the standard counts it" (levels: List<Level>) {
  expect agrees_with_the_standard(levels.map(level => Int(level)))
}

test "the damage is that of the standard's half cycles" (levels: List<Level>) {
  loads = levels.map(level => Int(level))
  curve = test_curve()
  expect damage(loads) == standard_half_cycles(loads).sum(range => i128(curve.cost(range)))
}

// This is what makes the damage in a log with gaps a lower bound.
test "leaving loads out never raises the damage" (samples: List<(Level, Bool)>) {
  all = samples.map(((level, _)) => Int(level))
  logged = samples.filter(((_, is_logged)) => is_logged).map(((level, _)) => Int(level))
  expect damage(logged) <= damage(all)
}
