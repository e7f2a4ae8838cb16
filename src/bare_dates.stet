// The rule on bare dates, which are replacements that have no time of day.
//
// A bare date means 00:00 UTC. An eastern day begins before that, so the old part would be given
// the new one's first hours of work. So one time east of UTC, in a task, a parked row or a log,
// rules out all of a site's bare dates.

import ./cells { Stamp }

pub data BareDate { arm: Text, joint: Text, date: Text }

// What a site's rows have shown so far. A message only names the first bare date.
pub type BareDates { first: BareDate? = none, pub readonly are_ruled_out: Bool = false }

pub fn BareDates.new() -> BareDates { BareDates {} }

pub fn BareDates.add(edit self, take date: BareDate) {
  if @first is none { @first = date }
}

// Call this for a time that's east of UTC.
pub fn BareDates.rule_out(edit self) { @are_ruled_out = true }

// Whether this time would rule out a bare date that has already been added.
pub fn BareDates.clash_with(self, stamp: Stamp) -> Bool { stamp.is_east and @first is not none }

// Returns why the site is refused, if it is.
pub fn BareDates.refusal(self) -> Text? {
  if not @are_ruled_out { return none }
  bare = try @first
  "replacements.csv: {bare.arm} {bare.joint} needs a timestamp in place of {bare.date}, since the site has times east of UTC"
}
