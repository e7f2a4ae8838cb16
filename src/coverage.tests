import ./fixtures { at_seconds, span }

type Second = Int where 0 <= it < 40

fn logged_at(seconds: [Int]) -> History {
  History(seconds.map(second => Sample { time: Moment.from_seconds(second), load: 0 }))
}

test "a continuous log has no unlogged time" {
  expect unlogged_time(logged_at([11, 15, 19]), span(10, 20), 4s) == 0s
}

test "time before, between and after the samples is unlogged" {
  expect unlogged_time(logged_at([15, 19]), span(10, 20), 4s) == 3s
  expect unlogged_time(logged_at([11, 19]), span(10, 20), 4s) == 4s
  expect unlogged_time(logged_at([11, 15]), span(10, 20), 4s) == 3s
}

test "work that's shorter than the longest gap still needs a sample" {
  expect unlogged_time(logged_at([]), span(10, 11), 4s) == 1s
  expect unlogged_time(logged_at([0, 30]), span(10, 11), 4s) == 1s
}

fn instant(second: Int) -> Span {
  start = Moment.from_seconds(second)
  Span { start, end: start + 1us }
}

test "a log shows work during its runs, and at a lone sample" {
  expect work_shown(logged_at([0, 4, 9, 20, 21]), 4s) == [span(0, 4), instant(9), span(20, 21)]
}

test "a gap is work if the load changes between a lone sample and its neighbor" {
  history = History(at_seconds([(0, 0), (1, 0), (9, 5), (20, 5), (30, 0), (31, 0)]))
  expect work_shown(history, 4s) == [span(0, 9), span(20, 31)]
}

test "a gap between two runs is a pause, even if the load changes" {
  history = History(at_seconds([(0, 0), (1, 0), (20, 5), (21, 5)]))
  expect work_shown(history, 4s) == [span(0, 1), span(20, 21)]
}

test "unlogged time is the seconds with no sample near them" (
  seconds: List<Second>,
  a: Second,
  b: Second,
) {
  var expected = 0s
  for second in min(a, b)..max(a, b) {
    if not seconds.any(sampled => sampled - 2 <= second < sampled + 2) { expected += 1s }
  }

  history = logged_at(seconds.map(second => Int(second)))
  expect unlogged_time(history, span(min(a, b), max(a, b)), 4s) == expected
}
