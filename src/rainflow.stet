// Rainflow counting by the four-point rule, which gives the same counts as ASTM E1049.

part proofs/rainflow

import ./curve { Curve, cost_never_falls }
import ./swings { Watcher, first_look, is_thinned, swing_count, thinning_adds_no_swings, watch }
import ./units { Load, Range, max_load }

// The cycles in the loads so far.
// - `closed` has the range of each whole cycle.
// - `open` has the swings from peak to valley that nothing has paired yet, oldest first. Each is
//   half a cycle. The last one ends at the latest load, and may still grow.
// - `loads` has every load that was counted, for claims to speak of.
pub type Counter {
  pub readonly closed: List<Range> = [],
  pub readonly open: List<Range> = [],
  pub readonly loads: ProofOnly<List<Load>> = proof_only([]),
  latest: Load? = none,
  is_rising: Bool = false,
}
  claim every swing in @open { swing > 0 }
  // No whole cycle is left among the open swings.
  claim every at in 2..@open.size { @open[at - 1] > min(@open[at - 2], @open[at]) }
  claim @latest == @loads.last()
    and (@latest is not none or (@closed.is_empty() and @open.is_empty()))
  claim agrees(@loads, @closed, @open, @is_rising)

pub fn Counter.new() -> Counter {
  claim result.closed.is_empty() and result.open.is_empty() and result.loads.is_empty()

  Counter {}
}

// How many half cycles have at least this range.
pub spec fn Counter.half_cycles_from(self, size: Int) -> Int {
  2 * count_from(@closed, size) + count_from(@open, size)
}

// Whether `widest` is the largest size that more half cycles reach than before, or 0 for none.
pub spec fn Counter.has_grown_to(self, widest: Int, before: Counter) -> Bool {
  (widest == 0 or @half_cycles_from(widest) > before.half_cycles_from(widest)) and every size: Int {
    if size > widest {
      @half_cycles_from(size) == before.half_cycles_from(size)
    } else {
      size <= 0 or @half_cycles_from(size) >= before.half_cycles_from(size)
    }
  }
}

spec fn count_from(ranges: [Int], size: Int) -> Int { ranges.count(range => range >= size) }

// For every size, there's a half cycle of at least that range for each swing of at least that size
// in the loads. That settles how many half cycles there are of each range.
pub proof fn half_cycles_are_swings(counter: Counter, size: Int) {
  require size > 0
  claim counter.half_cycles_from(size) == swing_count(counter.loads, size)

  open_swings_are_counted(counter.open, counter.loads.last() else 0, counter.is_rising, size)
}

// Miner's rule: the damage is the sum of what each half cycle costs.
pub spec fn Counter.damage(self, curve: Curve) -> Int {
  2 * total_cost(@closed, curve) + total_cost(@open, curve)
}

spec fn total_cost(ranges: [Range], curve: Curve) -> Int { ranges.sum(range => curve.cost(range)) }

// Leaving loads out never raises the damage, wherever they were. So a log with gaps gives a lower
// bound, and one that fills a gap later can only raise it.
pub proof fn thinning_adds_no_damage(few: Counter, many: Counter, curve: Curve) {
  require is_thinned(few.loads, many.loads)
  claim few.damage(curve) <= many.damage(curve)

  thinning_adds_no_capped_damage(few, many, curve, 2 * max_load)
}

// What one load adds: its damage, and the range of the widest swing that it made or widened, which
// is 0 if there's none.
pub data Growth { damage: i128 = 0, widest: Range = 0 }

fn Growth.widen(edit self, before: Range, after: Range, curve: Curve) {
  proved require before <= after

  @damage += added_cost(before, after, curve)
  if after > before { @widest = max(@widest, after) }
}

// Counts the next load.
pub fn Counter.add(edit self, load: Load, curve: Curve) -> Growth {
  claim @damage(curve) == (old self).damage(curve) + result.damage
  claim result.damage >= 0
  claim @loads == old @loads + [load]
  claim @has_grown_to(result.widest, old self)

  spec was = self
  @loads = proof_only(@loads + [load])
  previous = replace(edit @latest, load) else return Growth {}

  if load == previous { return Growth {} }

  is_rising = load > previous
  if @open.is_empty() or is_rising != @is_rising {
    proof new_swing_agrees(was.loads, @closed, @open, @is_rising, load)
    @open.push(0)
  } else {
    proof longer_swing_agrees(
      was.loads,
      @closed,
      @open[..@open.size - 1],
      @open[@open.size - 1],
      load,
    )
  }

  @is_rising = is_rising

  // The last swing grows by `left`, and is paid for as it grows. So closing a cycle costs no more.
  var left = (load - previous).abs(), growth = Growth {}
  while closable_range(@open) is some(range) and @open[@open.size - 1] + left >= range {
    invariant @open.size > 0
      and growth.damage >= 0
      and left >= 0
      and @open[@open.size - 1] + left > 0
    invariant @damage(curve) == (old self).damage(curve) + growth.damage
    invariant @has_grown_to(growth.widest, old self)

    // With `left` added to the last swing, the counts are already those of the loads.
    invariant agrees(@loads, @closed, grown(@open, left), is_rising)

    // The swing gets back to where the one before it began, so the two make a cycle. What's left of
    // it carries on the swing that they interrupted.
    swing = @open[@open.size - 1]
    proof closed_cycle_agrees(
      @loads,
      @closed,
      @open[..@open.size - 3],
      @open[@open.size - 3],
      range,
      swing + left,
      is_rising,
    )
    growth.widen(swing, range, curve)
    left -= range - swing
    @open.truncate(@open.size - 2)
    @closed.push(range)
  }

  swing = @open[@open.size - 1]
  @open[@open.size - 1] = swing + left
  growth.widen(swing, swing + left, curve)
  growth
}

// The swing before the last can become a cycle if it lies within the one before that.
fn closable_range(open: [Range]) -> Range? {
  if open.size >= 3 and open[open.size - 2] <= open[open.size - 3] {
    open[open.size - 2]
  } else {
    none
  }
}

fn added_cost(before: Range, after: Range, curve: Curve) -> Int {
  proved require before <= after
  claim result == curve.cost(after) - curve.cost(before) and result >= 0

  // This is why damage never falls: it only changes when a swing grows.
  proof cost_never_falls(curve, before, after)

  curve.cost(after) - curve.cost(before)
}

pub fn Counter.half_cycles(self) -> Int { 2 * @closed.size + @open.size }

// Returns how many half cycles there are of each range, largest range first.
pub fn Counter.half_cycles_by_range(self) -> List<(Range, Int)> {
  claim every (range, count) in result {
    count == 2 * @closed.count_of(range) + @open.count_of(range)
  }

  claim every range in @closed + @open { result.any(row => row.0 == range) }
  claim every at in 1..result.size { result[at - 1].0 > result[at].0 }

  var halves = @closed + @closed + @open
  halves.sort_by_int(range => -range)
  proof runs_count_each_range(halves)
  prove every range in halves {
    halves.count_of(range) == 2 * @closed.count_of(range) + @open.count_of(range)
  }

  halves.chunks_by(range => range).map(same => (same[0], same.size))
}
