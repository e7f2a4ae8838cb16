// One joint's loads in order of time, put together from any number of log files.

import ./swings { is_thinned }
import ./units { Load }

pub data Sample { time: Moment, load: Load }

pub type History { pub readonly samples: List<Sample> }
  claim every i in 0..@samples.size {
    every j in i + 1..@samples.size { @samples[i].time < @samples[j].time }
  }

// The logs give a joint two different loads at this time. Their order would decide the cycles, and
// could only come from how the files happen to be split and named.
pub data Conflict { time: Moment }

pub spec fn same_samples(a: [Sample], b: [Sample]) -> Bool {
  (every sample in a { b.has(sample) }) and (every sample in b { a.has(sample) })
}

pub spec fn loads_of(samples: [Sample]) -> [Load] { samples.map(sample => sample.load) }

pub spec fn is_in_order(samples: [Sample]) -> Bool {
  every i in 0..samples.size {
    every j in i + 1..samples.size { samples[i].time < samples[j].time }
  }
}

// The samples may be in any order. One that's repeated, as where two files overlap, is kept once.
pub fn History.new(take samples: List<Sample>) -> History {
  claim if succeeds { same_samples(result.samples, old samples) }
  claim succeeds == every a in old samples {
    every b in old samples {
      if a.time == b.time { a.load == b.load }
    }
  }

  samples.sort_by_int(sample => sample.time.micros())
  samples.dedup()
  for at in 1..samples.size {
    invariant every i in 1..at { samples[i - 1].time < samples[i].time }

    if samples[at - 1].time == samples[at].time { fail Conflict { time: samples[at].time } }
  }

  History { samples }
}

// However the same samples are split, ordered or repeated, they make the same history. Cycles are
// counted from the history alone.
pub proof fn splitting_changes_nothing(whole: List<Sample>, pieces: List<Sample>) {
  require same_samples(whole, pieces)
  claim if History.new(whole) returns a { History.new(pieces) returns b and a == b }

  if History.new(whole) returns a and History.new(pieces) returns b {
    same_members_sorted(a.samples, b.samples, (x, y) => x.time < y.time)
  }
}

// More samples leave the loads of the earlier ones in their order, wherever they fall in time.
pub proof fn more_samples_keep_the_loads(few: [Sample], many: [Sample]) {
  require is_in_order(few) and is_in_order(many)
  require every sample in few { many.has(sample) }
  claim is_thinned(loads_of(few), loads_of(many))
  decreases many.size

  if few.last() is some(last) {
    rest = many[..many.size - 1]
    if many.last() == last {
      more_samples_keep_the_loads(few[..few.size - 1], rest)
    } else {
      more_samples_keep_the_loads(few, rest)
    }
  }
}
