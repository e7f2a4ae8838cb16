// Why the counter's half cycles are the swings of its loads.
//
// A watcher who sees only the ends of the open swings is left just as one who saw every load, but
// for two swings for each closed cycle that's large enough.

part of rainflow

// The watcher who has seen only the ends of these swings, of which the last ends at `end`.
spec fn watch_open(open: [Int], end: Int, is_rising: Bool, size: Int) -> Watcher {
  claim if size > 0 { result.has_seen(end, size) }

  last = open.last() else return first_look(end)
  watch_open(open[..open.size - 1], start_of(last, end, is_rising), not is_rising, size)
    .after(end, size)
}

spec fn start_of(swing: Int, end: Int, is_rising: Bool) -> Int {
  if is_rising { end - swing } else { end + swing }
}

spec fn grown(open: [Int], extra: Int) -> [Int] {
  last = open.last() else return []
  open[..open.size - 1] + [last + extra]
}

spec fn agrees_at(loads: [Load], closed: [Int], open: [Int], is_rising: Bool, size: Int) -> Bool {
  watcher = watch_open(open, loads.last() else 0, is_rising, size)
  watch(loads, size) == Watcher { ..watcher, swings: watcher.swings + 2 * count_from(closed, size) }
}

spec fn agrees(loads: [Load], closed: [Int], open: [Int], is_rising: Bool) -> Bool {
  opaque
  every size: Int { size <= 0 or agrees_at(loads, closed, open, is_rising, size) }
}

proof fn new_swing_agrees(loads: [Load], closed: [Int], open: [Int], was_rising: Bool, load: Load) {
  require agrees(loads, closed, open, was_rising) and loads.size > 0

  spec step = load - loads[loads.size - 1]

  require open.is_empty() or (step > 0) != was_rising

  claim agrees(loads + [load], closed, open + [step.abs()], step > 0)
}

proof fn longer_swing_agrees(loads: [Load], closed: [Int], earlier: [Int], swing: Int, load: Load) {
  require loads.size > 0 and swing > 0

  spec step = load - loads[loads.size - 1]

  require agrees(loads, closed, earlier + [swing], step > 0)

  claim agrees(loads + [load], closed, earlier + [swing + step.abs()], step > 0)
}

// The four-point rule: `inner` lies within the swings on either side of it.
proof fn closed_cycle_agrees(
  loads: [Load],
  closed: [Int],
  earlier: [Int],
  outer: Int,
  inner: Int,
  swing: Int,
  is_rising: Bool,
) {
  require 0 < inner <= min(outer, swing)
  require agrees(loads, closed, earlier + [outer, inner, swing], is_rising)
  claim agrees(loads, closed + [inner], earlier + [outer - inner + swing], is_rising)

  d = loads.last() else 0
  c = start_of(swing, d, is_rising)
  b = start_of(inner, c, not is_rising)
  a = start_of(outer, b, is_rising)
  prove every size: Int {
    if size > 0 {
      agrees_at(loads, closed + [inner], earlier + [outer - inner + swing], is_rising, size)
    }
  } by {
    before = watch_open(earlier, a, not is_rising, size)
    direct = before.after(d, size)
    prove agrees_at(loads, closed, earlier + [outer, inner, swing], is_rising, size)
    prove watch_open(earlier + [outer, inner, swing], d, is_rising, size)
      == before.after(b, size).after(c, size).after(d, size)

    // Going by way of b and c makes two more swings if the cycle is large enough, and else none.
    prove before.after(b, size).after(c, size).after(d, size)
      == Watcher { ..direct, swings: direct.swings + if inner >= size { 2 } else { 0 } }
  }
}

// Open swings grow and then shrink, so a watcher counts each one that's large enough, and no more.
proof fn open_swings_are_counted(open: [Int], end: Int, is_rising: Bool, size: Int) {
  require size > 0 and every swing in open { swing > 0 }
  require every at in 2..open.size { open[at - 1] > min(open[at - 2], open[at]) }

  spec watcher = watch_open(open, end, is_rising, size)
  spec last = open.last() else 0
  spec start = start_of(last, end, is_rising)
  claim watcher.swings == count_from(open, size)
  claim if last >= size {
    if is_rising {
      watcher.valley is none and watcher.peak == end
    } else {
      watcher.peak is none and watcher.valley == end
    }
  }

  claim if last < size { watcher.has_seen(start, size) }
  claim if last < size and (open.size < 2 or open[open.size - 2] < last) {
    watcher.valley == min(start, end) and watcher.peak == max(start, end)
  }

  if open.size > 0 {
    open_swings_are_counted(open[..open.size - 1], start, not is_rising, size)
  }
}

// The damage if no range counted for more than `cap`.
spec fn capped_damage(counter: Counter, curve: Curve, cap: Range) -> Int {
  2 * capped_cost(counter.closed, curve, cap) + capped_cost(counter.open, curve, cap)
}

spec fn capped_cost(ranges: [Range], curve: Curve, cap: Range) -> Int {
  ranges.sum(range => curve.cost(min(range, cap)))
}

// Raising the cap by one costs the same for each range that reaches it.
proof fn raising_the_cap(ranges: [Range], curve: Curve, cap: Range) {
  require cap > 0
  claim capped_cost(ranges, curve, cap)
    == capped_cost(ranges, curve, cap - 1)
      + (curve.cost(cap) - curve.cost(cap - 1)) * count_from(ranges, cap)

  if ranges.size > 0 { raising_the_cap(ranges[..ranges.size - 1], curve, cap) }
}

proof fn thinning_adds_no_capped_damage(few: Counter, many: Counter, curve: Curve, cap: Range) {
  require is_thinned(few.loads, many.loads)
  claim capped_damage(few, curve, cap) <= capped_damage(many, curve, cap)
  decreases cap

  if cap > 0 {
    thinning_adds_no_capped_damage(few, many, curve, cap - 1)
    thinning_adds_no_swings(few.loads, many.loads, cap)
    half_cycles_are_swings(few, cap)
    half_cycles_are_swings(many, cap)  // So `many` has at least as many ranges that reach the cap.
    cost_never_falls(curve, cap - 1, cap)
    raising_the_cap(few.closed, curve, cap)
    raising_the_cap(few.open, curve, cap)
    raising_the_cap(many.closed, curve, cap)
    raising_the_cap(many.open, curve, cap)
    step = curve.cost(cap) - curve.cost(cap - 1)
    prove step * few.half_cycles_from(cap) <= step * many.half_cycles_from(cap)
  }
}

// In a sorted list, each range has one run, which holds all of its copies.
proof fn runs_count_each_range(halves: [Range]) {
  require every i in 0..halves.size {
    every j in i..halves.size { halves[i] >= halves[j] }
  }

  spec runs = halves.chunks_by(range => range)
  claim every run in runs { halves.has(run[0]) and run.size == halves.count_of(run[0]) }
  claim every range in halves {
    any run in runs { run[0] == range }
  }

  claim every at in 1..runs.size { runs[at - 1][0] > runs[at][0] }

  decreases halves.size

  if halves.size > 0 {
    end = runs[0].size
    rest = halves[end..]
    prove runs == [halves[..end]] + rest.chunks_by(range => range)
    prove every i in 0..end { halves[i] == halves[0] }
    prove every range in rest { range < halves[0] }
    runs_count_each_range(rest)
    prove halves.count_of(halves[0]) == end by { count_of_concat(halves[..end], rest, halves[0]) }
    prove every range in rest { halves.count_of(range) == rest.count_of(range) } by {
      count_of_concat(halves[..end], rest, range)
    }
  }
}
