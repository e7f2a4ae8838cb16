// Stretches of time.

// A span includes its start, but not its end.
pub data Span { start: Moment, end: Moment } where start <= end

pub fn Span.length(self) -> Duration { @end - @start }

pub spec fn Span.has(self, time: Moment) -> Bool { @start <= time < @end }

pub spec fn covers(spans: [Span], time: Moment) -> Bool {
  any span in spans { span.has(time) }
}

// Returns the part of this span from `time` on, which may be empty.
pub fn Span.since(self, time: Moment) -> Span {
  Span { start: max(@start, time), end: max(@end, time) }
}

// Returns spans that cover the same time, in order and with no overlaps.
pub fn union(spans: [Span]) -> List<Span> {
  claim every time: Moment { covers(result, time) == covers(spans, time) }

  sorted = spans.sorted_by(span => span.start)
  var joined = List<Span>()
  for at, span in sorted {
    invariant every time: Moment { covers(joined, time) == covers(sorted[..at], time) }

    invariant if joined.last() is some(last) {
      every later in sorted[at..] { last.start <= later.start }
    }

    if joined.last() is some(last) and span.start <= last.end {
      joined[joined.size - 1] = Span { start: last.start, end: max(last.end, span.end) }
    } else {
      joined.push(span)
    }
  }

  joined
}

// Returns what's left of the spans once the holes are cut out. Holes may overlap, in any order.
pub fn without(spans: [Span], holes: [Span]) -> List<Span> {
  joined = union(holes)
  var left = List<Span>()
  for span in spans {
    first = joined.partition_point(hole => hole.end <= span.start)
    var start = span.start
    for hole in joined[first..] {
      if hole.start >= span.end { break }
      if start < hole.start { left.push(Span { start, end: hole.start }) }
      start = hole.end
    }

    if start < span.end { left.push(Span { start, end: span.end }) }
  }

  left
}
