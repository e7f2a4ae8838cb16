test "hours are rounded up to a second" {
  expect format_hours(0s) == "0:00:00"
  expect format_hours(1us) == "0:00:01"
  expect format_hours(100h + 2m + 3s) == "100:02:03"
}
