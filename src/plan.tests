import ./fixtures { arm, joint }
import ./rows { BadRow, Header }

fn step_of(cells: [Text]) -> Step {
  header = Header.find(:plan, ["arm", "task", "hours"])
  step_in(header.row(cells), [arm("A", [], [joint("elbow", [])])])
}

test "a step takes from 0.01 to 100000 hours, and its task may be new" {
  (hours, length) = each(("0.01", 36s), ("1.5", 90m), ("1e5", 100_000h), ("0.33333333333", 20m))
  expect step_of(["A", "weld", hours]) == Step { arm: "A", task: "weld", length }
}

type Hours = Int where 1 <= it < 100_000
type Places = Int where 0 <= it < 100_000_000

test "hours with up to eight decimal places are read exactly" (hours: Hours, places: Places) {
  expect step_of(["A", "cut", "{hours}.{places.zero_pad(8)}"]).length == hours * 1h + places * 36us
}

test "bad hours are refused" {
  hours = each("", "0", "-1", "0.0099999999999", "100000.0000000001", "NaN", "inf", "2h", "1:30")
  expect step_of(["A", "cut", hours]) fails BadRow { .. }
}

test "an unlisted arm and an empty task are refused" {
  expect step_of(["a", "cut", "1"]) fails BadRow {
    message: "expected an arm in joints.csv, but found \"a\"",
  }

  expect step_of(["A", " ", "1"]) fails BadRow { message: "the task has no name" }
}
