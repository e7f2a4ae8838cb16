import ./fixtures { arm, every_five_minutes, joint, percent, shift }

// An elbow that has used 3% of its life: 2% in 15 minutes of cutting, and 1% in as much lifting.
fn one_elbow() -> List<Account> {
  joints = [joint("elbow", every_five_minutes([0, 10, 0, 0, 10, 10, 10]))]
  arm("A", [shift("cut", 0, 900), shift("lift", 900, 1800)], joints).accounts(5m)
}

fn step(task: Str, length: Duration) -> Step { Step { arm: "A", task, length } }

test "steps that add up to exactly a life use it up, though neither adds a whole number of units" {
  site = one_elbow()
  exact = rank_forecasts(site, [step("cut", 1m), step("lift", 24h + 13m)])[0]
  expect exact.adds().floor() == 97 * percent and exact.status() == :used_up
  expect exact.runs_out == RunsOut.during("lift", (24h + 14m).micros())

  short = rank_forecasts(site, [step("cut", 1m), step("lift", 24h + 13m - 1us)])[0]
  expect short.status() == :watch and short.runs_out is none
}

test "a joint is watched from exactly half of its life" {
  site = one_elbow()
  (less, status) = each((0s, Status.watch), (1us, Status.comfortable))
  expect rank_forecasts(site, [step("cut", 1m), step("lift", 11h + 43m - less)])[0].status()
    == status
}

test "a task with no rate takes time, and another arm's task doesn't" {
  site = one_elbow()
  plan = [step("weld", 2h), Step { arm: "B", task: "cut", length: 5h }, step("lift", 30h)]
  expect rank_forecasts(site, plan)[0].runs_out == RunsOut.during("lift", (26h + 15m).micros())
}

test "a plan may be longer than a Duration" {
  site = one_elbow()
  plan = List.filled(30_000, step("weld", 100_000h)) + [step("lift", 100_000h)]
  welding = i128(100_000h.micros()) * 30_000
  elbow = rank_forecasts(site, plan)[0]
  expect elbow.tasks.get("weld")?.micros == welding
  expect elbow.runs_out == RunsOut.during("lift", welding + (24h + 15m).micros())
}
