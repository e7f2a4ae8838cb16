// Small values for tests, with times in seconds since 1970.

import ./accounts { Arm, Joint, Listing }
import ./curve { Curve, Row }
import ./history { History, Sample }
import ./schedule { Schedule, Shift }
import ./spans { Span }
import ./units { whole_life }

pub const percent = whole_life / 100

// Half a cycle uses 1% of a part's life at a range of 10, and 5% at a range of 20.
pub fn short_lived() -> Frozen<Curve> {
  Frozen.of(Curve([Row { range: 10, cycles: 50 }, Row { range: 20, cycles: 10 }]))
}

pub fn span(from: Int, to: Int) -> Span {
  Span { start: Moment.from_seconds(from), end: Moment.from_seconds(to) }
}

pub fn shift(task: Str, from: Int, to: Int) -> Shift { Shift { task, span: span(from, to) } }

// Returns a sample for each second, starting at `from`.
pub fn each_second(from: Int, loads: [Int]) -> List<Sample> {
  List.filled_by(loads.size, at => Sample { time: Moment.from_seconds(from + at), load: loads[at] })
}

// Returns a sample for every five minutes, starting at 0.
pub fn every_five_minutes(loads: [Int]) -> List<Sample> {
  List.filled_by(loads.size, at => Sample { time: Moment.from_seconds(at * 300), load: loads[at] })
}

// Returns a sample for each pair of a second and a load.
pub fn at_seconds(pairs: [(Int, Int)]) -> List<Sample> {
  pairs.map(((second, load)) => Sample { time: Moment.from_seconds(second), load })
}

pub fn joint(name: Str, samples: [Sample], replaced_at: [Int] = []) -> Joint {
  replacements = replaced_at.map(second => Moment.from_seconds(second))
  listing = Listing { position: 0, curve: "short-lived" }
  Joint { name, listing, curve: short_lived(), replacements, history: History(copy samples) }
}

pub fn arm(name: Str, shifts: [Shift], joints: [Joint], parked: [Span] = []) -> Arm {
  Arm { name, schedule: Schedule(copy shifts), parked: copy parked, joints: copy joints }
}
