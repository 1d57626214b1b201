// Divides what's left after the debts and the gifts.

import ./money { Amount, Money }
import ./payout { Payout }
import ./problem { Problem }
import ./succession { Destination, Route, Succession }

pub type Weight = Int where it >= 1

// A share of the remainder. Weights are relative, so 2 and 1 mean two thirds and one third.
pub data Share { label: Text, weight: Weight, destination: Destination }

// What becomes of a share of the remainder that nobody can take.
pub type FailedShares =
  // The other shares grow in proportion. If they all fail, the heirs at law take.
  | to_other_shares
  | to_heirs_at_law

// The working for one share. It has no route, and pays nothing, if nobody can take it.
pub data ShareLine { share: Share, route: Route?, payout: Payout }

// The working for the remainder.
pub data Remainder {
  amount: Amount,
  // A line for each of the will's shares.
  shares: List<ShareLine>,
  // The part that the will's shares don't dispose of, which the heirs at law take.
  undisposed: Amount,
  heirs_at_law: List<ShareLine>,
}

pub fn divide(
  amount: Amount,
  shares: [Share],
  failed_shares: FailedShares,
  heirs_at_law: [Share],
  succession: Succession,
) -> Remainder fails Problem {
  claim if succeeds {
    result.amount == amount
      and total_paid(result.shares) + result.undisposed == amount
      and total_paid(result.heirs_at_law) == result.undisposed
  }

  claim if succeeds {
    every line in result.shares + result.heirs_at_law {
      line.payout.adds_up() and line.payout.is_only_for(succession.family.survivors)
    }
  }

  (share_lines, undisposed) = share_out(amount, shares, failed_shares, succession)
  (heir_lines, unclaimed) = share_out(undisposed, heirs_at_law, :to_other_shares, succession)
  if unclaimed > 0 { fail :no_heir(unclaimed) }

  Remainder { amount, shares: share_lines, undisposed, heirs_at_law: heir_lines }
}

pub spec fn total_paid(lines: [ShareLine]) -> Money { lines.sum(line => line.payout.amount) }

// Returns a line for each share, and how much of `amount` none of them takes.
fn share_out(
  amount: Amount,
  shares: [Share],
  failed_shares: FailedShares,
  succession: Succession,
) -> (List<ShareLine>, Amount) fails Problem {
  claim if succeeds { total_paid(result.0) + result.1 == amount }
  claim if succeeds {
    every line in result.0 {
      line.payout.adds_up() and line.payout.is_only_for(succession.family.survivors)
    }
  }

  routes = shares.map(share => succession.route(share.destination))
  weights = List.filled_by(shares.size, at => {
    if routes[at] is none and failed_shares is :to_other_shares {
      0
    } else {
      Int(shares[at].weight)
    }
  })

  parts: List<Amount> = if weights.any(weight => weight > 0) {
    money.split(amount, weights)
  } else {
    List.filled(shares.size, Amount(0))
  }

  lines = List.filled_by(shares.size, at => line_for(shares[at], routes[at], parts[at], succession))
  (lines, amount - lines.sum(line => line.payout.amount))
}

fn line_for(share: Share, route: Route?, part: Amount, succession: Succession) -> ShareLine {
  Route { taker, .. } = route else return ShareLine { share, route, payout: payout.nothing() }
  ShareLine { share, route, payout: succession.hand_over(part, taker) }
}
