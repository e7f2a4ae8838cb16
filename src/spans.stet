// Stretches of time.

// A span includes its start, but not its end.
pub data Span { start: Moment, end: Moment } where start <= end

pub fn Span.length(self) -> Duration { @end - @start }

pub spec fn Span.has(self, time: Moment) -> Bool { @start <= time < @end }

pub spec fn covers(spans: [Span], time: Moment) -> Bool {
  any span in spans { span.has(time) }
}

pub spec fn are_in_order(spans: [Span]) -> Bool {
  every i in 0..spans.size {
    every j in i + 1..spans.size { spans[i].end <= spans[j].start }
  }
}

// Returns the part of this span from `time` on, which may be empty.
pub fn Span.since(self, time: Moment) -> Span {
  Span { start: max(@start, time), end: max(@end, time) }
}

// Returns spans that cover the same time, in order and with no overlaps.
pub fn union(spans: [Span]) -> List<Span> {
  claim every time: Moment { covers(result, time) == covers(spans, time) }
  claim are_in_order(result)

  sorted = spans.sorted_by(span => span.start)
  var joined = List<Span>()
  for at, span in sorted {
    invariant every time: Moment { covers(joined, time) == covers(sorted[..at], time) }

    invariant if joined.last() is some(last) {
      every later in sorted[at..] { last.start <= later.start }
    }

    if joined.last() is some(last) and span.start <= last.end {
      joined[joined.size - 1] = Span { start: last.start, end: max(last.end, span.end) }
    } else {
      joined.push(span)
    }
  }

  joined
}

// Returns what's left of the spans once the holes are cut out. Holes may overlap, in any order.
pub fn without(spans: [Span], holes: [Span]) -> List<Span> {
  claim every time: Moment {
    covers(result, time) == (covers(spans, time) and not covers(holes, time))
  }

  joined = union(holes)
  spans.flat_map(span => span.without(joined))
}

fn Span.without(self, holes: [Span]) -> List<Span> {
  proved require are_in_order(holes)
  claim every time: Moment {
    covers(result, time) == (@has(time) and not covers(holes, time))
  }

  first = holes.partition_point(hole => hole.end <= @start)
  var left = List<Span>(), start = @start
  for at in first..holes.size {
    invariant start == if at == first { @start } else { holes[at - 1].end }
    invariant every time: Moment {
      covers(left, time) == (@has(time) and time < start and not covers(holes, time))
    }

    hole = holes[at]
    if hole.start >= @end { break }
    if start < hole.start { left.push(Span { start, end: hole.start }) }
    start = hole.end
  }

  if start < @end { left.push(Span { start, end: @end }) }
  left
}
