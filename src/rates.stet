// How fast a joint is expected to wear at a task, by its own logs or by another arm's.

import ./accounts { Account }
import ./fraction { Fraction }
import ./pace { Pace }
import ./ratio { Ratio, whole }
import ./task_wear { joint_wear }

// Less logged time than this gives no rate.
const shortest_basis = 10m

// What one joint's forecast for one task rests on. `pace` is the joint's own, unless `lender` names
// the arm that it's from. `is_above_table` is set if the task ever took either above its table,
// and `is_harder_than_lender` if the joint's own short log has more damage than ten minutes of
// `pace`.
pub data Basis {
  pace: Pace,
  lender: Text? = none,
  is_above_table: Bool = false,
  is_harder_than_lender: Bool = false,
}

pub fn Basis.has_rate(self) -> Bool { @pace.time >= shortest_basis }

// The damage in each microsecond. A task with no rate adds nothing.
pub spec fn Basis.exact_rate(self) -> Ratio {
  if @pace.time >= 10m {
    Ratio { top: @pace.damage, bottom: @pace.time.micros() }
  } else {
    whole(0)
  }
}

pub fn Basis.rate(self) -> Fraction {
  claim result.value() == @exact_rate()

  if @has_rate() { Fraction(@pace.damage, @pace.time.micros()) } else { Fraction(0) }
}

// Whether the task may do more damage than its rate says.
pub fn Basis.is_lower_bound(self) -> Bool {
  not @has_rate() or @is_above_table or @is_harder_than_lender
}

pub spec fn can_lend(lender: Account, borrower: Account) -> Bool {
  lender.arm != borrower.arm
    and lender.joint == borrower.joint
    and lender.listing.curve == borrower.listing.curve
}

// A joint with no rate of its own borrows the highest from among the site's like joints.
pub fn basis_for(account: Account, task: Str, site: [Account]) -> Basis {
  // There's a rate exactly if the joint, or a like one of another arm, has ten minutes to go by.
  claim result.has_rate()
    == (joint_wear(account, task).sound_pace.time >= 10m or any other in site {
      can_lend(other, account) and joint_wear(other, task).sound_pace.time >= 10m
    })

  // A rate that isn't a lower bound accounts for all the damage in the joint's own usable time, if
  // that time is made up to ten minutes.
  spec seen = joint_wear(account, task).sound_pace
  spec expected = result.exact_rate().times(max(seen.time, 10m).micros())
  claim result.is_lower_bound()
    == (not result.has_rate()
      or result.is_above_table
      or not whole(seen.damage).is_at_most(expected))

  own = own_basis(account, task)
  if own.has_rate() { return own }

  lenders = lenders_to(account, site)
  var best = own
  for asked, at in lenders {
    invariant best.has_rate()
      == any earlier in lenders[..asked] { joint_wear(site[earlier], task).sound_pace.time >= 10m }

    offer = own_basis(site[at], task)
    if offer.has_rate() and (not best.has_rate() or best.rate().is_below(offer.rate())) {
      allowed = offer.rate().times(shortest_basis.micros())
      best = Basis {
        pace: offer.pace,
        lender: site[at].arm,
        is_above_table: own.is_above_table or offer.is_above_table,
        is_harder_than_lender: allowed.is_below(Fraction(own.pace.damage)),
      }
    }
  }

  best
}

fn own_basis(account: Account, task: Str) -> Basis {
  wear = joint_wear(account, task)
  Basis { pace: wear.sound_pace, is_above_table: wear.is_above_table }
}

// Returns where the site has other arms' joints of this name and curve, the first listed first.
fn lenders_to(account: Account, site: [Account]) -> List<Int> {
  claim every at in result { 0 <= at < site.size and can_lend(site[at], account) }
  claim every at, other in site {
    if can_lend(other, account) { result.has(at) }
  }

  var lenders = List<Int>()
  for at, other in site {
    is_alike = other.joint == account.joint and other.listing.curve == account.listing.curve
    if is_alike and other.arm != account.arm { lenders.push(at) }
  }

  lenders.sorted_by(at => site[at].listing.position)
}
