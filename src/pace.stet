// How fast a joint wore while its log was continuous.

// The damage that was seen to happen in this much time. Time in which none could have been seen is
// left out, or a hole in a log would make the work look gentle.
pub data Pace { damage: i128 = 0, time: Duration = 0s } where damage >= 0

pub fn Pace.add(edit self, other: Pace) {
  @damage += other.damage
  @time += other.time
}

pub fn Pace.per_hour(self) -> i128? {
  if @time <= 0s { return none }
  @damage * 1h.micros() / @time.micros()
}
