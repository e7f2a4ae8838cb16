// How many large swings a list of loads makes, defined with no pairing of peaks and valleys. This
// module is only for claims, which hold the rainflow counts to it.

import ./units { Load }

// Someone who watches the load for swings of one size, up and down in turn. A rise is measured from
// `valley`, which is none just after a rise, and a fall from `peak`, which is none just after a
// fall.
pub spec data Watcher { swings: Int, valley: Int?, peak: Int? }

pub spec fn first_look(load: Int) -> Watcher { Watcher { swings: 0, valley: load, peak: load } }

pub spec fn Watcher.after(self, load: Int, size: Int) -> Watcher {
  if @valley is some(valley) and load - valley >= size {
    Watcher { swings: @swings + 1, valley: none, peak: load }
  } else if @peak is some(peak) and peak - load >= size {
    Watcher { swings: @swings + 1, valley: load, peak: none }
  } else {
    Watcher {
      swings: @swings,
      valley: if @valley is some(valley) { min(valley, load) } else { none },
      peak: if @peak is some(peak) { max(peak, load) } else { none },
    }
  }
}

// Whether seeing this load would change nothing.
pub spec fn Watcher.has_seen(self, load: Int, size: Int) -> Bool {
  match (@valley, @peak) {
    (some(valley), some(peak)) => @swings == 0 and valley <= load <= peak and peak - valley < size
    (some(valley), none) => @swings > 0 and valley <= load < valley + size
    (none, some(peak)) => @swings > 0 and peak - size < load <= peak
    (none, none) => false
  }
}

pub spec fn watch(loads: [Load], size: Int) -> Watcher {
  claim if size > 0 { result.has_seen(loads.last() else 0, size) }

  if loads.size <= 1 { return first_look(loads.last() else 0) }
  watch(loads[..loads.size - 1], size).after(loads[loads.size - 1], size)
}

// How many times the load rose or fell by at least `size`, in turn.
pub spec fn swing_count(loads: [Load], size: Int) -> Int { watch(loads, size).swings }

// Whether one more load makes a swing of more than `top`, or widens one. Either way, there's a size
// above `top` that one more swing now reaches.
pub spec fn makes_a_swing_above(loads: [Load], next: Load, top: Int) -> Bool {
  any size: Int {
    size > top and swing_count(loads + [next], size) > swing_count(loads, size)
  }
}

// Whether `few` is `many` with some loads left out.
pub spec fn is_thinned(few: [Load], many: [Load]) -> Bool {
  last = few.last() else return true
  if many.is_empty() { return false }
  rest = many[..many.size - 1]
  is_thinned(few, rest) or (many.last() == last and is_thinned(few[..few.size - 1], rest))
}

// Leaving loads out never makes more swings.
pub proof fn thinning_adds_no_swings(few: [Load], many: [Load], size: Int) {
  require size > 0 and is_thinned(few, many)
  claim swing_count(few, size) <= swing_count(many, size)

  if few.size > 0 { stays_ahead(few, many, size) }
}

// Whether this watcher will have counted as many swings as the other, whatever they both see next.
spec fn Watcher.is_ahead_of(self, other: Watcher) -> Bool {
  lead = @swings - other.swings
  can_match_a_rise = if other.valley is some(theirs) {
    if @valley is some(own) { lead >= 0 and own <= theirs } else { lead == 1 }
  } else {
    true
  }

  can_match_a_fall = if other.peak is some(theirs) {
    if @peak is some(own) { lead >= 0 and own >= theirs } else { lead == 1 }
  } else {
    true
  }

  lead >= 2 or (can_match_a_rise and can_match_a_fall)
}

proof fn stays_ahead(few: [Load], many: [Load], size: Int) {
  require size > 0 and few.size > 0 and is_thinned(few, many)
  claim watch(many, size).is_ahead_of(watch(few, size))

  rest = many[..many.size - 1]
  if is_thinned(few, rest) {
    stays_ahead(few, rest, size)
  } else if few.size > 1 {
    stays_ahead(few[..few.size - 1], rest, size)
  }
}
