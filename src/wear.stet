// What one task did to a part, or to all the parts that a joint has had.

import ./pace { Pace }

// `damage` is all that the task was charged. What it did while the log was continuous is also in
// one of two paces: `stuck_pace` for the shifts in which the part's load was stuck, and
// `sound_pace` for the rest. `is_above_table` is set if it made or widened a swing above the table.
pub data Wear {
  damage: i128 = 0,
  sound_pace: Pace = Pace {},
  stuck_pace: Pace = Pace {},
  is_above_table: Bool = false,
}

pub fn Wear.add(edit self, other: Wear) {
  @damage += other.damage
  @sound_pace.add(other.sound_pace)
  @stuck_pace.add(other.stuck_pace)
  if other.is_above_table { @is_above_table = true }
}

// The report goes by this, and a forecast by the sound pace alone.
pub fn Wear.whole_pace(self) -> Pace {
  var pace = @sound_pace
  pace.add(@stuck_pace)
  pace
}
