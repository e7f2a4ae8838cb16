fn sample(second: Int, load: Load) -> Sample { Sample { time: Moment.from_seconds(second), load } }

test "samples are put in order, and repeats are kept once" {
  history = History([sample(3, 7), sample(1, 7), sample(2, 5), sample(1, 7)])
  expect history.samples == [sample(1, 7), sample(2, 5), sample(3, 7)]
}

test "two loads at one time are refused" {
  expect History([sample(1, 7), sample(2, 5), sample(1, 8)]) fails Conflict {
    time: Moment.from_seconds(1),
  }
}

test "overlapping pieces make the whole, in either order" (
  loads: List<Load>,
  cut: u8,
  overlap: u8,
) {
  whole = List.filled_by(loads.size, at => sample(at, loads[at]))
  at = Int(cut) % (whole.size + 1)
  early = copy whole.first_items(at + overlap % 3)
  late = copy whole[at..]
  expect History(early + late).samples == whole
  expect History(late + early).samples == whole
}
