// Which times a joint's log accounts for, and which it shows to have been work.

import ./history { History, Sample }
import ./spans { Span, covers }

// The longest time between two samples of a continuous log.
pub type MaxGap = Duration where it >= 1ms, "has to be at least 1ms"

// A sample accounts for half of the longest gap on either side of it. So a continuous log has no
// holes, and a logger needn't start on the very microsecond that a task does.
pub spec fn is_logged(history: History, time: Moment, max_gap: MaxGap) -> Bool {
  any sample in history.samples {
    -max_gap.micros() <= 2 * (time.micros() - sample.time.micros()) < max_gap.micros()
  }
}

pub spec fn is_span_logged(history: History, span: Span, max_gap: MaxGap) -> Bool {
  every time: Moment {
    if span.has(time) { is_logged(history, time, max_gap) }
  }
}

// Returns how much of the span is unlogged.
pub fn unlogged_time(history: History, span: Span, max_gap: MaxGap) -> Duration {
  claim result >= 0s
  claim (result == 0s) == is_span_logged(history, span, max_gap)

  // The two halves have to make the whole gap, even if that's an odd number of microseconds.
  behind = max_gap / 2
  ahead = max_gap - behind
  first = history.samples.partition_point(sample => sample.time + ahead <= span.start)
  var done = span.start, unlogged = 0s
  for at in first..history.samples.size {
    invariant unlogged >= 0s
    invariant if unlogged == 0s {
      every time: Moment {
        if span.start <= time < done { is_logged(history, time, max_gap) }
      }
    }

    invariant done >= span.start
    invariant done >= span.end or every i in 0..at {
      history.samples[i].time.micros() + ahead.micros() <= done.micros()
    }

    invariant if unlogged > 0s { not is_span_logged(history, span, max_gap) }

    sample = history.samples[at]
    if done >= span.end or sample.time - behind >= span.end { break }
    unlogged += max(sample.time - behind - done, 0s)
    done = max(done, sample.time + ahead)
  }

  unlogged + max(span.end - done, 0s)
}

// No time is unlogged between two samples that are at most the longest gap apart.
pub proof fn continuous_log_has_no_holes(history: History, a: Sample, b: Sample, max_gap: MaxGap) {
  require history.samples.has(a) and history.samples.has(b)
  require 0 <= b.time.micros() - a.time.micros() <= max_gap.micros()
  claim unlogged_time(history, Span { start: a.time, end: b.time }, max_gap) == 0s
}

// Whether no other sample of the log is within the longest gap of this one.
pub spec fn stands_alone(history: History, sample: Sample, max_gap: MaxGap) -> Bool {
  every other in history.samples {
    other.time == sample.time
      or (other.time.micros() - sample.time.micros()).abs() > max_gap.micros()
  }
}

// Whether the arm was at work between two neighboring samples of a log.
pub spec fn is_work_between(history: History, a: Sample, b: Sample, max_gap: MaxGap) -> Bool {
  b.time - a.time <= max_gap
    or (a.load != b.load
      and (stands_alone(history, a, max_gap) or stands_alone(history, b, max_gap)))
}

// Whether the log's sample at this position shows work at this time: since the sample before it, or
// else in the microsecond when it was taken.
pub spec fn shows_work(history: History, at: Int, time: Moment, max_gap: MaxGap) -> Bool {
  sample = history.samples.get(at) else return false
  if history.samples.get(at - 1) is some(previous)
      and is_work_between(history, previous, sample, max_gap) {
    previous.time <= time < sample.time
  } else {
    sample.time <= time < sample.time + 1us
  }
}

// Returns the times at which this log shows that its arm was at work. Even a single sample is a
// moment at which the arm's other joints should have been logging, so no span is empty.
pub fn work_shown(history: History, max_gap: MaxGap) -> List<Span> {
  claim every time: Moment {
    covers(result, time)
      == any at in 0..history.samples.size { shows_work(history, at, time, max_gap) }
  }

  var spans = List<Span>()
  for at, sample in history.samples {
    invariant if at > 0 {
      spans.last() is some(last)
        and last.start
          <= history.samples[at - 1].time
          <= last.end
          <= history.samples[at - 1].time + 1us
    }

    if at > 0 and is_reached_by_work(history, at, max_gap) {
      spans[spans.size - 1].end = sample.time
    } else {
      spans.push(Span { start: sample.time, end: sample.time + 1us })
    }
  }

  spans
}

// Whether the arm was at work between the sample before this one and this one.
//
// A gap between two continuous runs is a pause. But a lone sample doesn't show a logger starting or
// stopping with the work, so if the load changes beside one, the joint moved while nobody looked.
fn is_reached_by_work(history: History, at: Size, max_gap: MaxGap) -> Bool {
  require 0 < at < history.samples.size
  claim result == is_work_between(history, history.samples[at - 1], history.samples[at], max_gap)

  previous = history.samples[at - 1]
  sample = history.samples[at]
  if sample.time - previous.time <= max_gap { return true }
  sample.load != previous.load
    and (is_lone(history, at - 1, max_gap) or is_lone(history, at, max_gap))
}

fn is_lone(history: History, at: Size, max_gap: MaxGap) -> Bool {
  require at < history.samples.size
  claim result == stands_alone(history, history.samples[at], max_gap)

  samples = history.samples[..]
  (at == 0 or samples[at].time - samples[at - 1].time > max_gap)
    and (at + 1 == samples.size or samples[at + 1].time - samples[at].time > max_gap)
}
