test "hours are rounded up to a second" {
  expect format_hours(0s) == "0:00:00"
  expect format_hours(1us) == "0:00:01"
  expect format_hours(100h + 2m + 3s) == "100:02:03"
}

test "a Duration's hours stop at about 36,000 years, but a plan's go on" {
  expect format_hours(Duration.from_seconds(Int.max_value())) == "320255973:30:06"
  expect format_micros(i128(1h.micros()) * 15_000_000_000 + 1) == "15000000000:00:01"
}
