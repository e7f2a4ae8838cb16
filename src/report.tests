import ./accounts { Joint }
import ./curve { Curve, Row }
import ./fixtures { arm, at_seconds, each_second, joint, shift }
import ./task_wear { rank_tasks }

test "joints and tasks are ranked, and each lower bound says why it is one" {
  shifts = [shift("cut", 0, 2), shift("grind", 2, 4)]
  joints = [
    joint("wrist", each_second(0, [0, 10, 0, 20, 0, 0, 0, 0, 0, 0])),
    joint("shoulder", each_second(0, [0, 30]) + each_second(9, [0])),
    joint("grip", []),
    joint("elbow", each_second(0, [0, 20, 0, 10, 0, 0, 0, 0, 0, 0]), replaced_at: [2]),
  ]

  arms = [arm("A", shifts, joints)]
  accounts = arms[0].accounts(2s)
  expect render(accounts, rank_tasks(arms, accounts, 2s), 2s) == """
    JOINTS, BY LIFE USED
    Arm  Joint           Life used  Status       Cycles  Fitted      Note
    A    wrist              12.00%  comfortable     2.0  original
    A    shoulder  at least 10.00%  unknown         1.0  original    lower bound: 0:00:06 of work unlogged, a range above the table's 0.00002
    A    elbow               2.00%  comfortable     1.0  1970-01-01
    A    grip       at least 0.00%  unknown         0.0  original    lower bound: no samples, 0:00:09 of work unlogged

    TASKS, BY WEAR PER HOUR
    Task        Wear per hour             Wear   Logged  Unlogged  Hardest on  Note
    cut    at least 39600.00%  at least 12.00%  0:00:02   0:00:01  A shoulder  lower bound: no continuous log of A grip, a range above the table of A shoulder
    grind  at least 21600.00%           12.00%  0:00:01   0:00:01  A wrist     lower bound: no continuous log of A shoulder or A grip

    WHAT USED EACH JOINT'S LIFE
    Arm  Joint     Task       Life used
    A    wrist     grind         10.00%
    A    wrist     cut            2.00%
    A    shoulder  (no task)      5.00%
    A    shoulder  cut            5.00%
    A    elbow     grind          2.00%

    A joint is watched once it has used 50% of its life.
    A log counts as continuous if its samples are at most 2s apart.

    """
}

test "a task that overloaded a part is a lower bound, even once that part is replaced" {
  samples = each_second(0, [0, 2000, 0]) + each_second(10, [0, 20, 0])
  shifts = [shift("pry", 0, 2), shift("cut", 10, 12)]
  arms = [arm("A", shifts, [joint("elbow", samples, replaced_at: [5])])]
  expect task_table(rank_tasks(arms, arms[0].accounts(2s), 2s)) == """
    Task       Wear per hour             Wear   Logged  Unlogged  Hardest on  Note
    cut            18000.00%           10.00%  0:00:02   0:00:00  A elbow
    pry   at least 18000.00%  at least 10.00%  0:00:02   0:00:00  A elbow     lower bound: a range above the table of A elbow

    """
}

type Level = Int where 0 <= it <= 30

// Returns the report's rows for the tasks, in order of name, as their cells' words.
fn task_rows(elbow: Joint) -> List<List<Text>> {
  arms = [arm("A", [shift("cut", 0, 3), shift("pry", 3, 30)], [elbow])]
  rows = task_table(rank_tasks(arms, arms[0].accounts(2s), 2s)).lines()[1..].sorted()
  rows.map(row => row.words().map(word => Text(word)))
}

test "a task's figure is only printed as exact if a longer table would leave it the same" (
  samples: List<(Level, Bool)>,
  replaced_at: Level,
) {
  // A sample may come after a gap.
  var pairs = List<(Int, Int)>()
  for (load, is_late) in samples {
    pairs.push(((pairs.last()?.0 else -1) + (if is_late { 3 } else { 1 }), load))
  }

  elbow = joint("elbow", at_seconds(pairs), replaced_at: [replaced_at])
  rows = [
    Row { range: 10, cycles: 50 },
    Row { range: 20, cycles: 10 },
    Row { range: 30, cycles: 1 },
  ]
  in_full = task_rows(Joint { ..elbow, curve: Frozen.of(Curve(rows)) })
  for at, row in task_rows(elbow) {
    expect not in_full[at].has("least")
    expect row.has("least") or row == in_full[at]
  }
}
