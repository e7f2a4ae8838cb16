// Finds work in which a joint's sensor may have been stuck at one load.

import ./history { Sample, is_in_order }
import ./schedule { Schedule }
import ./spans { Span }

// A load that's steady for less than this is believed.
const shortest_stuck_time = 10m

// Whether the samples from the start of this span to its end, both included, all have one load, and
// two of them are ten minutes or more apart.
pub spec fn was_stuck(samples: [Sample], span: Span) -> Bool {
  any first in samples {
    any last in samples {
      span.start <= first.time
        and last.time <= span.end
        and last.time - first.time >= 10m
        and every sample in samples {
          if span.start <= sample.time <= span.end { sample.load == first.load }
        }
    }
  }
}

// Returns the task of the earliest shift in which the load was stuck.
pub fn first_stuck_task(samples: [Sample], schedule: Schedule) -> Text? {
  proved require is_in_order(samples)
  claim (result is not none) == any shift in schedule.shifts { was_stuck(samples, shift.span) }
  claim if result is some(task) {
    any at, shift in schedule.shifts {
      shift.task == task
        and was_stuck(samples, shift.span)
        and every earlier in schedule.shifts[..at] { not was_stuck(samples, earlier.span) }
    }
  }

  stuck = try schedule.shifts.first_where(shift => is_stuck(samples, shift.span))
  stuck.task
}

fn is_stuck(samples: [Sample], span: Span) -> Bool {
  proved require is_in_order(samples)
  claim result == was_stuck(samples, span)

  start = samples.partition_point(sample => sample.time < span.start)
  end = samples.partition_point(sample => sample.time <= span.end)
  within = samples[start..end]
  first = within.first() else return false
  within[within.size - 1].time - first.time >= shortest_stuck_time
    and within.all(sample => sample.load == first.load)
}

// Judges one part's shifts. It keeps its latest answer, since each of a shift's samples asks again.
pub type StuckJudge { samples: [Sample], latest: Span? = none, is_latest_stuck: Bool = false }
  claim is_in_order(@samples)
  claim if @latest is some(span) { @is_latest_stuck == was_stuck(@samples, span) }

pub fn StuckJudge.new(samples: [Sample]) -> StuckJudge {
  proved require is_in_order(samples)

  StuckJudge { samples }
}

pub fn StuckJudge.is_stuck(edit self, span: Span) -> Bool {
  if @latest != span {
    @is_latest_stuck = is_stuck(@samples, span)
    @latest = span
  }

  @is_latest_stuck
}
