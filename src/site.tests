import ./site_fixtures { add_log, add_rows, moment, site_with, today }

// Returns the arms of a site that has one joint, and these rows besides.
fn arms_with(kind: SiteTable, text: Str) -> List<Arm> {
  var site = site_with(["A,elbow"])
  add_rows(edit site, kind, text)
  site.into_arms()
}

fn arms_with_log(text: Str) -> List<Arm> {
  var site = site_with(["A,elbow"])
  add_log(edit site, [Layout.log.columns] + text.lines())
  site.into_arms()
}

fn refusal(kind: SiteTable, text: Str) -> Text { outcome(() => arms_with(kind, text)) }

fn log_refusal(text: Str) -> Text { outcome(() => arms_with_log(text)) }

fn outcome(gather: fn() -> List<Arm> fails BadRow | Contradiction) -> Text {
  _ = gather() catch e {
    return match e {
      BadRow(bad) => bad.message
      Contradiction(bad) => bad.message
    }
  }

  "accepted"
}

test "samples go to their joint in order of time, whatever their time zone" {
  arms = arms_with_log("2026-01-05T08:00:00Z,A,elbow,1\n2026-01-05T08:30:00.5+01:00,A,elbow,-2")
  expect arms[0].joints[0].history.samples == [
    Sample { time: moment("2026-01-05T07:30:00.5Z"), load: -2_000_000 },
    Sample { time: moment("2026-01-05T08:00:00Z"), load: 1_000_000 },
  ]
}

test "a replacement's date means the start of that day" {
  arms = arms_with(:replacements, "A,elbow,2026-06-01\nA,elbow,{today}")
  expect arms[0].joints[0].replacements == [moment("2026-06-01T00:00:00Z"), moment(today)]
}

test "a replacement in the future is refused" {
  date = each("2026-06-02", "2026-06-01T12:00:01Z", "9999-12-31")
  expect refusal(:replacements, "A,elbow,{date}") == "the replacement on {date} hasn't happened yet"
}

test "east of UTC, today's date is refused for its form, and not as one in the future" {
  var site = site_with(["A,elbow"], now: "2026-03-02T08:30:00+09:00")
  add_rows(edit site, :tasks, "A,cut,2026-03-02T08:00:00+09:00,2026-03-02T08:10:00+09:00")
  add_rows(edit site, :replacements, "A,elbow,2026-03-02")
  expect site.into_arms() fails Contradiction {
    message: "replacements.csv: A elbow needs a timestamp in place of 2026-03-02, since the site has times east of UTC",
  }
}

test "a sample may be 24 hours ahead of the run and no more, but a task may be any time ahead" {
  expect log_refusal("2026-06-02T12:00:00Z,A,elbow,1") == "accepted"
  late = each("2026-06-02T12:00:00.000001Z", "2026-06-02T07:00:01-05:00", "9999-12-31T23:59:59Z")
  expect log_refusal("{late},A,elbow,1")
    == "the sample at {moment(late)} is more than 24 hours in the future"
  expect refusal(:tasks, "A,cut,2062-03-02T08:00:00Z,2062-03-02T09:00:00Z") == "accepted"
}

test "bad curves and joints are refused" {
  expect refusal(:curves, ",300,10") == "the curve has no name"
  range = each("0", "-5", "1e-9", "big")
  expect refusal(:curves, "steel,{range},10")
    == "expected a range from 0.000001 to 1e12, but found \"{range}\""
  cycles = each("0.5", "", "NaN", "1e19")
  expect refusal(:curves, "steel,300,{cycles}")
    == "expected a number of cycles from 1 to 1e18, or inf, but found \"{cycles}\""
  expect refusal(:curves, "steel,300,1001")
    == "curves.csv: steel gives a larger range a longer life than a smaller one"
  expect refusal(:joints, "A,wrist,tin") == `expected a curve in curves.csv, but found "tin"`
  expect refusal(:joints, "A,elbow,steel") == "A elbow is listed twice"
  expect Site(moment(today)).into_arms() fails Contradiction {
    message: "joints.csv lists no joints",
  }
}

test "bad tasks and replacements are refused" {
  shift = "2026-01-05T08:00:00Z,2026-01-05T09:00:00Z"
  expect refusal(:tasks, "B,cut,{shift}") == `expected an arm in joints.csv, but found "B"`
  expect refusal(:tasks, "A,,{shift}") == "the task has no name"
  expect refusal(:tasks, "A,cut,{today},{today}") == "a task has to end after it starts"
  expect refusal(:tasks, "A,cut,{shift}\nA,lift,2026-01-05T08:30:00Z,{today}")
    == "tasks.csv: A starts lift at 2026-01-05T08:30:00.000Z, during cut"
  expect refusal(:replacements, "A,elbow,2026-02-30")
    == `expected a date such as 2026-03-01, or a timestamp, but found "2026-02-30"`
}

test "bad samples are refused" {
  expect log_refusal("{today},A,knee,1") == `expected a joint of A in joints.csv, but found "knee"`
  expect log_refusal("{today},A,elbow,NaN") == `expected a load from -1e12 to 1e12, but found "NaN"`
  expect log_refusal("2026-01-05T08:00:00,A,elbow,1")
    == `expected a timestamp such as 2026-03-01T08:00:00Z, but found "2026-01-05T08:00:00"`
  expect log_refusal("{today},A,elbow,1\n{today},A,elbow,2")
    == "the logs give A elbow two different loads at 2026-06-01T12:00:00.000Z"
}

type Hour = Int where 0 <= it < 12
type Hours = Int where 1 <= it <= 3

test "a site is refused at the first time that an arm is parked in its own task" (
  stops: List<(Bool, Hour, Hours)>,
) {
  // The last task is in the future.
  start = moment(today) - 8h
  tasks = [("lift", 5, 6), ("pry", 10, 11), ("cut", 3, 5)]
  var site = site_with(["A,elbow", "B,elbow"])
  for (task, from, to) in tasks {
    add_rows(edit site, :tasks, "A,{task},{start + from * 1h},{start + to * 1h}")
  }

  for (is_a, from, hours) in stops {
    arm = if is_a { "A" } else { "B" }
    add_rows(edit site, :parked, "{arm},{start + from * 1h},{start + (from + hours) * 1h}")
  }

  for hour in 0..12 {
    (task, _, _) = tasks.first_where(((_, from, to)) => from <= hour < to) else continue
    if stops.any(((is_a, from, hours)) => is_a and from <= hour < from + hours) {
      expect site.into_arms() fails Contradiction {
        message: "parked.csv: A is parked at {start + hour * 1h}, during {task} in tasks.csv",
      }

      return
    }
  }

  expect site.into_arms().size == 2
}
