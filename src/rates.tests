import ./accounts { Listing }
import ./fixtures { arm, at_seconds, every_five_minutes, joint, percent, shift }

// Returns the account of an elbow that logged these loads while it cut, five minutes apart.
fn elbow(arm_name: Str, loads: [Int]) -> Account {
  joints = [joint("elbow", every_five_minutes(loads))]
  arm(arm_name, [shift("cut", 0, 3600)], joints).accounts(5m)[0]
}

// Returns the basis of the first joint's cutting.
fn basis_among(site: [Account]) -> Basis { basis_for(site[0], "cut", site) }

test "a rate needs ten minutes of continuous log" {
  (last, has_rate) = each((599, false), (600, true), (601, false))
  joints = [joint("elbow", at_seconds([(0, 0), (300, 10), (last, 0)]))]
  expect basis_among(arm("A", [shift("cut", 0, 900)], joints).accounts(5m)).has_rate() == has_rate
}

test "a joint keeps its own rate, even if another arm's is higher" {
  expect basis_among([elbow("A", [0, 10, 0]), elbow("B", [0, 30, 0])])
    == Basis { pace: Pace { damage: 2 * percent, time: 10m } }
}

test "a joint borrows the highest rate, and not the most damage or a log that's too short" {
  site = [
    elbow("A", [0, 10]),
    elbow("B", [0, 20, 0, 10, 0, 10]),
    elbow("C", [0, 20, 10]),
    elbow("D", [0, 20]),
  ]
  expect basis_among(site) == Basis { pace: Pace { damage: 6 * percent, time: 10m }, lender: "C" }
}

test "of lenders that tie, the first listed lends" {
  var site = [elbow("A", []), elbow("B", [0, 10, 0]), elbow("C", [0, 10, 0, 10])]
  expect basis_among(site).lender == "B"

  site[1].listing.position = 9
  expect basis_among(site).lender == "C"
}

test "a joint with another name or another curve doesn't lend" {
  other = elbow("B", [0, 10, 0])
  unlike = each(
    Account { ..other, joint: "wrist" },
    Account { ..other, listing: Listing { position: 1, curve: "twin" } },
  )
  expect basis_among([elbow("A", [0, 10]), unlike])
    == Basis { pace: Pace { damage: percent, time: 5m } }
}

test "a borrowed rate is above the table if the joint or its lender was, and not if a third was" {
  (own, lent) = (each(20, 30), each(20, 30))
  basis = basis_among([elbow("A", [0, own]), elbow("B", [0, 30, 30]), elbow("C", [0, lent, 0])])
  expect basis.lender == "C" and basis.is_above_table == (own == 30 or lent == 30)
}
