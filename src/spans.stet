// Stretches of time.

// A span includes its start, but not its end.
pub data Span { start: Moment, end: Moment } where start <= end

pub fn Span.length(self) -> Duration { @end - @start }

pub spec fn Span.has(self, time: Moment) -> Bool { @start <= time < @end }

pub spec fn covers(spans: [Span], time: Moment) -> Bool {
  any span in spans { span.has(time) }
}

// Returns the part of this span from `time` on, which may be empty.
pub fn Span.since(self, time: Moment) -> Span {
  Span { start: max(@start, time), end: max(@end, time) }
}

// Returns spans that cover the same time, in order and with no overlaps.
pub fn union(spans: [Span]) -> List<Span> {
  claim every time: Moment { covers(result, time) == covers(spans, time) }

  sorted = spans.sorted_by(span => span.start)
  var joined = List<Span>()
  for at, span in sorted {
    invariant every time: Moment { covers(joined, time) == covers(sorted[..at], time) }

    invariant if joined.last() is some(last) {
      every later in sorted[at..] { last.start <= later.start }
    }

    if joined.last() is some(last) and span.start <= last.end {
      joined[joined.size - 1] = Span { start: last.start, end: max(last.end, span.end) }
    } else {
      joined.push(span)
    }
  }

  joined
}
