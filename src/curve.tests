import ./units { max_load }

const unit = 1_000_000

fn row(range: Int, cycles: Cycles?) -> Row { Row { range: range * unit, cycles } }

// Whether the curve gives this range these cycles to failure, to within one part in 100,000.
fn Curve.lasts(self, range: Int, cycles: F64) -> Bool {
  (2.0 * F64(@cost(range * unit)) * cycles / F64(whole_life)).is_near(1.0, 0.00001)
}

test "a row's own range costs exactly what the row says" {
  curve = Curve([row(200, 1000), row(100, 8000), row(400, 50)])
  expect curve.cost(100 * unit) * 2 * 8000 == whole_life
  expect curve.cost(200 * unit) * 2 * 1000 == whole_life
  expect curve.cost(400 * unit) * 2 * 50 == whole_life
  expect curve.cost(0) == 0
}

test "between rows and below them, life follows a power law" {
  curve = Curve([row(100, 1_000_000_000), row(1000, 1_000_000), row(10_000, 10)])
  for range in 10..=1000 {
    expect curve.lasts(range, 1e9 * (100.0 / F64(range)).powi(3))
  }

  for range in 1000..=10_000 {
    expect curve.lasts(range, 1e6 * (1000.0 / F64(range)).powi(5))
  }
}

test "ranges up to an endurance limit do no damage" {
  curve = Curve([row(20, none), row(50, none), row(100, 8000), row(200, 1000)])
  expect curve.cost(each(1, 20 * unit, 50 * unit)) == 0
  expect curve.cost(50 * unit + 1) > 0
  expect curve.lasts(80, 15_625.0)
}

test "a range above the table costs what its top row does" {
  curve = Curve([row(100, 8000), row(200, 1000)])
  expect curve.top_range() == 200 * unit
  expect curve.cost(each(200 * unit + 1, 2 * max_load)) == curve.cost(200 * unit)
}

test "a table that makes no sense is refused" {
  expect Curve([]) fails :too_few_rows
  expect Curve([row(50, none), row(100, 8000)]) fails :too_few_rows
  expect Curve([row(0, 9000), row(100, 8000)]) fails :zero_range
  expect Curve([row(100, 8000), row(100, 7000)]) fails :repeated_range
  expect Curve([row(100, 8000), row(200, 8001)]) fails :rising_cycles
  expect Curve([row(100, 8000), row(200, 1000), row(300, none)]) fails :rising_cycles
}

test "any table that's in order is followed at each of its rows" (
  ranges: [Range; 3],
  lives: [Cycles; 3],
) {
  distinct = Set.of(ranges).keys().filter(range => range > 0).sorted()
  if distinct.size < 2 { return }
  falling = lives.sorted().reversed()
  rows = List.filled_by(distinct.size, at => Row { range: distinct[at], cycles: falling[at] })

  curve = Curve(rows)
  for at, range in distinct {
    expect curve.cost(range) == whole_life.ceil_div(2 * falling[at])
  }
}
