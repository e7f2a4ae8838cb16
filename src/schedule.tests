import ./fixtures { shift }

test "a time belongs to the task that led up to it" {
  schedule = Schedule([shift("lift", 6, 7), shift("cut", 1, 3), shift("grind", 3, 4)])
  tasks = List.filled_by(
    9,
    second => Text(schedule.shift_leading_to(Moment.from_seconds(second))?.task else "-"),
  )
  expect tasks.join(" ") == "- - cut cut grind - - lift -"
}

test "an arm can't do two tasks at once" {
  expect Schedule([shift("grind", 2, 4), shift("cut", 1, 3)]) fails Overlap {
    earlier: shift("cut", 1, 3),
    later: shift("grind", 2, 4),
  }

  expect Schedule([shift("cut", 1, 9), shift("cut", 1, 9)]) fails Overlap { .. }
}
