// An engineers' table of cycles to failure, and the damage that it gives a swing of any size.

import ./units { Range, whole_life }

pub type Cycles = Int where 1 <= it <= whole_life

// A part is expected to fail after this many cycles of this range. With no cycles, the row is an
// endurance limit: ranges up to it do no damage.
pub data Row { range: Range, cycles: Cycles? }

pub table Problem | message: Literal {
  too_few_rows    | "needs at least two rows with a number of cycles"
  zero_range      | "has a row whose range is 0"
  repeated_range  | "has two rows for one range"
  rising_cycles   | "gives a larger range a longer life than a smaller one"
}

// The damage that half a cycle does.
pub type Cost = Int where 0 <= it <= whole_life

data Point { range: Range, cost: Cost }

// Between its rows, a table follows straight lines on log-log axes. Floats could make such a line
// dip as they round, so it's traced once into closely spaced points that never fall, and every
// lookup is done in whole numbers.
pub type Curve { points: List<Point> }
  claim @points.size > 0 and @points[0] == Point { range: 0, cost: 0 }
  claim every i in 0..@points.size {
    every j in i + 1..@points.size {
      @points[i].range < @points[j].range and @points[i].cost <= @points[j].cost
    }
  }

// Each point's range is one part in this many above the one before it.
const point_spacing = 2000

// The rows may come in any order.
pub fn Curve.new(rows: [Row]) -> Curve {
  sorted = rows.sorted_by(row => row.range)
  check_order(sorted)
  anchors =
    sorted.filter_map(row => row.cycles.map(n => Point { range: row.range, cost: cost_of(n) }))
  if anchors.size < 2 { fail Problem.too_few_rows }

  var curve = Curve { points: [Point { range: 0, cost: 0 }] }
  if sorted.last_where(row => row.cycles is none) is some(limit) {
    curve.extend(Point { range: limit.range, cost: 0 })
  }

  // The lowest slope also serves for the ranges below the table.
  curve.trace(anchors[0], slope(anchors[0], anchors[1]))
  for at in 1..anchors.size {
    curve.trace(anchors[at], slope(anchors[at - 1], anchors[at]))
  }

  curve
}

fn check_order(sorted: [Row]) {
  if sorted.any(row => row.range == 0) { fail Problem.zero_range }
  for at in 1..sorted.size {
    smaller = sorted[at - 1]
    larger = sorted[at]
    if smaller.range == larger.range { fail Problem.repeated_range }
    if smaller.cycles is some(life)
        and (larger.cycles is none or larger.cycles is some(n) and n > life) {
      fail Problem.rising_cycles
    }
  }
}

// Rounds up, so that a part which has been through the table's number of cycles has no life left.
fn cost_of(cycles: Cycles) -> Cost {
  claim 2 * cycles * (result - 1) < whole_life <= 2 * cycles * result

  whole_life.ceil_div(2 * cycles)
}

fn slope(low: Point, high: Point) -> F64 {
  (F64(high.cost) / F64(low.cost)).ln() / (F64(high.range - low.range) / F64(low.range)).log1p()
}

// Extends the curve up to `end`, along the line that has this slope on log-log axes.
fn Curve.trace(edit self, end: Point, slope: F64) {
  var range = @top_range() + 1
  while range < end.range {
    estimate = F64(end.cost) * (F64(range) / F64(end.range)).pow(slope)

    // Rounding may put the estimate just outside the points on either side of it.
    @extend(Point { range, cost: estimate.ceil().to_int_clamped(@top_cost(), end.cost) })
    range += max(range / point_spacing, 1)
  }

  @extend(end)
}

fn Curve.extend(edit self, point: Point) {
  require point.range > @top_range() and point.cost >= @top_cost()

  @points.push(point)
}

// The largest range that the table has a row for.
pub fn Curve.top_range(self) -> Range { @points[@points.size - 1].range }

fn Curve.top_cost(self) -> Cost { @points[@points.size - 1].cost }

// Returns the damage that half a cycle of this range does. Above the table, that's only known to be
// at least the top row's.
pub fn Curve.cost(self, range: Range) -> Cost {
  claim if range == 0 { result == 0 }

  above = @points.partition_point(point => point.range <= range)
  if above == @points.size { return @top_cost() }
  interpolate(@points[above - 1], @points[above], range)
}

fn interpolate(low: Point, high: Point, range: Range) -> Cost {
  require low.range <= range < high.range and low.cost <= high.cost
  claim low.cost <= result <= high.cost

  low.cost + Int(i128(high.cost - low.cost) * (range - low.range) / (high.range - low.range))
}

// A larger swing never does less damage than a smaller one.
pub proof fn cost_never_falls(curve: Curve, smaller: Range, larger: Range) {
  require smaller <= larger
  claim curve.cost(smaller) <= curve.cost(larger)
}
