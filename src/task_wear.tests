import ./accounts { Joint }
import ./fixtures { arm, at_seconds, each_second, every_five_minutes, joint, percent, shift }
import ./pace { Pace }

fn ranked(arms: [Arm]) -> List<TaskWear> {
  rank_tasks(arms, arms.flat_map(each => each.accounts(2s)), 2s)
}

test "a short, hard task ranks above a long one that did more damage" {
  samples = each_second(0, [0, 10, 0, 10, 0, 10, 0, 20])
  tasks = ranked([arm("A", [shift("cut", 0, 6), shift("pry", 6, 7)], [joint("elbow", samples)])])
  expect tasks.map(wear => wear.task) == ["pry", "cut"]
  expect tasks.map(wear => wear.damage()) == [5 * percent, 6 * percent]
  expect tasks[0].damage_per_hour() == i128(5 * percent) * 3600
  expect tasks[1].damage_per_hour() == i128(1 * percent) * 3600
}

test "a task's wear adds up over arms, joints and retired parts" {
  gentle = each_second(0, [0, 10, 0, 10, 0])
  hard = each_second(0, [0, 20, 0, 20, 0])
  tasks = ranked([
    arm(
      "A",
      [shift("cut", 0, 4)],
      [joint("elbow", gentle), joint("wrist", hard, replaced_at: [9])],
    ),
    arm("B", [shift("cut", 0, 4)], [joint("elbow", gentle)]),
  ])
  expect tasks.size == 1 and tasks[0].damage() == 28 * percent and tasks[0].logged == 8s
  expect tasks[0].worst_joint() == "A wrist"
}

test "arms count toward a task's rate by how long they were seen to do it" {
  tasks = ranked([
    arm("A", [shift("cut", 0, 3)], [joint("elbow", each_second(0, [0, 10, 0, 10]))]),
    arm("B", [shift("cut", 0, 60)], [joint("elbow", each_second(0, [0, 20]))]),
    arm("C", [shift("cut", 0, 60)], [joint("elbow", [])]),
  ])
  expect tasks[0].damage_per_hour() == i128(2 * percent) * 3600
}

test "unlogged hours don't make a task look gentle" {
  shifts = [shift("cut", 0, 2), shift("cut", 100, 200)]
  cut = ranked([arm("A", shifts, [joint("elbow", each_second(0, [0, 10, 0]))])])[0]
  expect cut.logged == 2s and cut.unlogged == 100s
  expect cut.damage_per_hour() == i128(1 * percent) * 3600
}

test "an hour is half logged if half of the joints are" {
  joints = [joint("elbow", each_second(0, [0, 10, 0])), joint("wrist", [])]
  cut = ranked([arm("A", [shift("cut", 0, 2)], joints)])[0]
  expect cut.logged == 1s and cut.unlogged == 1s
}

test "a task that was never logged has no rate, and ties go by name" {
  shifts = [shift("wait", 0, 1), shift("look", 1, 2), shift("cut", 50, 60)]
  tasks = ranked([arm("A", shifts, [joint("elbow", each_second(0, [5, 5, 5]))])])
  expect tasks.map(wear => wear.task) == ["look", "wait", "cut"]
  expect tasks[0].damage_per_hour() == i128(0) and tasks[0].worst_joint() is none
  expect tasks[2].damage_per_hour() is none
}

test "a task doesn't look gentle because the joint that it wears stopped logging" {
  elbow = each_second(0, [0, 20, 0]) + each_second(100, List.filled_by(21, at => at % 2 * 10))
  wrist = each_second(0, [0; 121])
  shifts = [shift("cut", 0, 60), shift("lift", 100, 120)]
  tasks = ranked([arm("A", shifts, [joint("elbow", elbow), joint("wrist", wrist)])])
  expect tasks.map(wear => wear.task) == ["cut", "lift"]
  expect tasks[0].damage_per_hour() == i128(5 * percent) * 3600
}

test "a task whose log is too sparse to show its pace has no rate, rather than a rate of 0" {
  samples = at_seconds([(0, 0), (3, 20), (6, 0), (9, 20)])
  expect ranked([arm("A", [shift("cut", 0, 9)], [joint("elbow", samples)])])[0].damage_per_hour()
    is none
}

type Second = Int where 0 <= it <= 6

// Returns a joint that swings by this range every second, with just these samples left of its log.
fn steady(name: Str, range: Int, kept: [Second]) -> Joint {
  joint(name, at_seconds(kept.map(second => (Int(second), second % 2 * range))))
}

test "whichever samples are lost, a steady task keeps its rate if each joint's log still shows it" (
  logs: [List<Second>; 4],
) {
  shifts = [shift("cut", 0, 6)]
  arms = [
    arm("A", shifts, [steady("elbow", 20, logs[0]), steady("wrist", 10, logs[1])]),
    arm("B", shifts, [steady("elbow", 10, logs[2]), steady("wrist", 20, logs[3])]),
  ]
  cut = rank_tasks(arms, arms.flat_map(each => each.accounts(1s)), 1s)[0]

  showing = logs.count(kept => kept.any(second => kept.any(next => next == second + 1)))
  if showing == logs.size { expect cut.damage_per_hour() == i128(6 * percent) * 3600 }
  expect (showing == 0) == (cut.damage_per_hour() is none)

  // Any other rate is lower, and names a joint that it leaves out.
  if cut.damage_per_hour() is some(rate) {
    expect rate <= i128(6 * percent) * 3600
    expect (rate == i128(6 * percent) * 3600) == cut.unseen_joints().is_empty()
  }
}

test "joints whose names run together alike aren't added up as one" {
  cut = ranked([
    arm(
      "north",
      [shift("cut", 0, 3)],
      [joint("upper arm", each_second(0, [0, 10, 0, 10])), joint("wrist", each_second(0, [0, 20]))],
    ),
    arm("north upper", [shift("cut", 0, 3)], [joint("arm", each_second(0, [0, 10, 0, 10]))]),
  ])[0]
  expect cut.worst_joint() == "north wrist"
}

type Words = Int where 1 <= it <= 3
type Swings = Int where 1 <= it <= 6

test "whatever the names, a task is hardest on the joint that it wore most" (
  drawn: Map<Words, Map<Words, Swings>>,
) {
  var arms = List<Arm>()
  for arm_words, swings_by_joint in drawn {
    joints = swings_by_joint.map((words, swings) => {
      joint(name_of(words), each_second(0, List.filled_by(swings + 1, at => at % 2 * 10)))
    })

    if not joints.is_empty() {
      arms.push(arm(name_of(arm_words), [shift("cut", 0, 6)], joints))
    }
  }

  worst =
    arms.flat_map(each => each.accounts(2s)).max_by(account => account.part.damage) else return
  expect ranked(arms)[0].worst_joint() == "{worst.arm} {worst.joint}"
}

fn name_of(words: Words) -> Text { "x ".repeat(words).trim() }

test "a shift in which a part's load was stuck is in its whole pace, but not its sound pace" {
  // The second shift is stuck, though the step that leads into it does damage.
  shifts = [shift("cut", 0, 600), shift("cut", 700, 1500), shift("cut", 1500, 1800)]
  samples = every_five_minutes([0, 10, 0, 20, 20, 20, 0])
  elbow = joint("elbow", samples, replaced_at: [each(0, 9000)])
  wear = joint_wear(arm("A", shifts, [elbow]).accounts(5m)[0], "cut")
  expect wear.whole_pace() == Pace { damage: 12 * percent, time: 28m + 20s }
  expect wear.sound_pace == Pace { damage: 7 * percent, time: 15m }
}

test "where two parts share a shift, only the stuck one's log is left out of the sound pace" {
  samples = every_five_minutes(each([7, 7, 7, 0, 10, 0], [0, 10, 0, 7, 7, 7]))
  elbow = joint("elbow", samples, replaced_at: [900])
  wear = joint_wear(arm("A", [shift("cut", 0, 1500)], [elbow]).accounts(5m)[0], "cut")
  expect wear.sound_pace == Pace { damage: 2 * percent, time: 10m }
}
