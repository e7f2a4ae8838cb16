import ./fixtures { arm, at_seconds, joint, shift }
import ./report

type Level = Int where 0 <= it <= 25

// The loads that a joint logged, one every five minutes, and the sample at which it was replaced.
data Logged { loads: List<Level>, replaced_at: Level? }

test "--cycles has the report's joints, cycles and lower bounds" (
  first: Logged,
  others: List<Logged>,
  task_steps: Level,
) {
  logs = [first] + others
  joints = List.filled_by(logs.size, at => {
    pairs = List.filled_by(logs[at].loads.size, step => (step * 300, Int(logs[at].loads[step])))
    replaced_at: List<Int> = if logs[at].replaced_at is some(step) { [step * 300] } else { [] }
    joint("joint{at}", at_seconds(pairs), replaced_at)
  })

  accounts =
    joints.flat_map(each => arm("A", [shift("cut", 0, task_steps * 300 + 1)], [each]).accounts(5m))
  listed = render(accounts).lines()[1..].map(line => line.split(',').map(cell => Text(cell)))
  expect listed.chunks_by(row => row[1][..]).map(rows => rows[0][1])
    == joints.map(each => each.name)

  for line in report.render(accounts, [], 5m).lines()[2..2 + joints.size] {
    words = line.words().list()
    rows = listed.filter(row => row[1] == words[1])
    expect rows.all(row => row.last() == if line.contains("at least") { "yes" } else { "no" })

    cycles = rows.sum(row => row[3].to_float() else panic("that's a number"))
    expect words.has(cycles.to_fixed(1))
  }
}
