// Which times a joint's log accounts for, and which it shows to have been work.

import ./history { History, Sample }
import ./spans { Span }

// The longest time between two samples of a continuous log.
pub type MaxGap = Duration where it >= 1ms, "has to be at least 1ms"

// A sample accounts for half of the longest gap on either side of it. So a continuous log has no
// holes, and a logger needn't start on the very microsecond that a task does.
pub spec fn is_logged(history: History, time: Moment, max_gap: MaxGap) -> Bool {
  any sample in history.samples {
    2 * (sample.time.micros() - time.micros()).abs() <= max_gap.micros()
  }
}

// Returns how much of the span is unlogged.
pub fn unlogged_time(history: History, span: Span, max_gap: MaxGap) -> Duration {
  claim result >= 0s
  claim if result == 0s {
    every time: Moment {
      if span.has(time) { is_logged(history, time, max_gap) }
    }
  }

  reach = max_gap / 2
  first = history.samples.partition_point(sample => sample.time + reach <= span.start)
  var done = span.start, unlogged = 0s
  for sample in history.samples[first..] {
    invariant unlogged >= 0s
    invariant if unlogged == 0s {
      every time: Moment {
        if span.start <= time < done { is_logged(history, time, max_gap) }
      }
    }

    if done >= span.end or sample.time - reach >= span.end { break }
    unlogged += max(sample.time - reach - done, 0s)
    done = max(done, sample.time + reach)
  }

  unlogged + max(span.end - done, 0s)
}

// Returns the times at which this log shows that its arm was at work. Even a single sample is a
// moment at which the arm's other joints should have been logging, so no span is empty.
pub fn work_shown(history: History, max_gap: MaxGap) -> List<Span> {
  var spans = List<Span>()
  for at, sample in history.samples {
    if at > 0 and is_reached_by_work(history.samples, at, max_gap) {
      spans[spans.size - 1].end = sample.time
    } else {
      spans.push(Span { start: sample.time, end: sample.time + 1us })
    }
  }

  spans
}

// Whether the arm was at work between the sample before this one and this one.
//
// A gap between two continuous runs is a pause. But a lone sample doesn't show a logger starting or
// stopping with the work, so if the load changes beside one, the joint moved while nobody looked.
fn is_reached_by_work(samples: [Sample], at: Size, max_gap: MaxGap) -> Bool {
  if samples[at].time - samples[at - 1].time <= max_gap { return true }
  samples[at].load != samples[at - 1].load
    and (is_lone(samples, at - 1, max_gap) or is_lone(samples, at, max_gap))
}

fn is_lone(samples: [Sample], at: Size, max_gap: MaxGap) -> Bool {
  (at == 0 or samples[at].time - samples[at - 1].time > max_gap)
    and (at + 1 == samples.size or samples[at + 1].time - samples[at].time > max_gap)
}
