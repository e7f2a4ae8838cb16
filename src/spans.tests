import ./fixtures { span }

type Second = Int where 0 <= it < 20

test "spans that touch, overlap or nest are joined" {
  expect union([span(8, 9), span(0, 2), span(2, 6), span(3, 4)]) == [span(0, 6), span(8, 9)]
}

test "a span is cut at a time" {
  expect span(2, 6).since(Moment.from_seconds(0)) == span(2, 6)
  expect span(2, 6).since(Moment.from_seconds(5)) == span(5, 6)
  expect span(2, 6).since(Moment.from_seconds(9)).length() == 0s
}

test "a union has each covered second once, and no other" (ends: List<(Second, Second)>) {
  joined = union(ends.map(((a, b)) => span(min(a, b), max(a, b))))
  for second in 0..20 {
    time = Moment.from_seconds(second)
    is_covered = ends.any(((a, b)) => min(a, b) <= second < max(a, b))
    expect joined.count(part => part.start <= time < part.end) == if is_covered { 1 } else { 0 }
  }
}

test "a hole may split a span, trim it, remove it or only touch it" {
  spans = [span(0, 6), span(8, 9), span(10, 14), span(16, 18)]
  expect without(spans, [span(14, 16), span(7, 11), span(2, 3)])
    == [span(0, 2), span(3, 6), span(11, 14), span(16, 18)]
}

test "cutting out holes leaves each other second once" (
  ends: List<(Second, Second)>,
  hole_ends: List<(Second, Second)>,
) {
  spans = union(ends.map(((a, b)) => span(min(a, b), max(a, b))))
  left = without(spans, hole_ends.map(((a, b)) => span(min(a, b), max(a, b))))
  for second in 0..20 {
    time = Moment.from_seconds(second)
    is_left = ends.any(((a, b)) => min(a, b) <= second < max(a, b))
      and not hole_ends.any(((a, b)) => min(a, b) <= second < max(a, b))
    expect left.count(part => part.start <= time < part.end) == if is_left { 1 } else { 0 }
  }
}
