// Which times a joint's log accounts for.

import ./history { History }
import ./spans { Span }

// The longest time between two samples of a continuous log.
pub type MaxGap = Duration where it >= 1ms, "has to be at least 1ms"

// A sample accounts for half of the longest gap on either side of it. So a continuous log has no
// holes, and a logger needn't start on the very microsecond that a task does.
pub spec fn is_logged(history: History, time: Moment, max_gap: MaxGap) -> Bool {
  any sample in history.samples {
    2 * (sample.time.micros() - time.micros()).abs() <= max_gap.micros()
  }
}

// Returns how much of the span is unlogged.
pub fn unlogged_time(history: History, span: Span, max_gap: MaxGap) -> Duration {
  claim result >= 0s
  claim if result == 0s {
    every time: Moment {
      if span.has(time) { is_logged(history, time, max_gap) }
    }
  }

  reach = max_gap / 2
  first = history.samples.partition_point(sample => sample.time + reach <= span.start)
  var done = span.start, unlogged = 0s
  for sample in history.samples[first..] {
    invariant unlogged >= 0s
    invariant if unlogged == 0s {
      every time: Moment {
        if span.start <= time < done { is_logged(history, time, max_gap) }
      }
    }

    if done >= span.end or sample.time - reach >= span.end { break }
    unlogged += max(sample.time - reach - done, 0s)
    done = max(done, sample.time + reach)
  }

  unlogged + max(span.end - done, 0s)
}

// Returns each continuous run of the log, from its first sample to its last.
pub fn logged_runs(history: History, max_gap: MaxGap) -> List<Span> {
  var runs = List<Span>()
  for sample in history.samples {
    if edit runs.last() is some(run) and sample.time - run.end <= max_gap {
      run.end = sample.time
    } else {
      runs.push(Span { start: sample.time, end: sample.time })
    }
  }

  runs
}
