// Divides what's left after the debts and the gifts.

import ./advances { Division, Stake, no_stake }
import ./law { Law }
import ./money { Amount, Money }
import ./payout { Payout }
import ./problem { Problem }
import ./succession { Destination, Route, Succession }

pub type Weight = Int where it >= 1

// A share of the remainder. Weights are relative, so 2 and 1 mean two thirds and one third.
pub data Share {
  label: Text,
  weight: Weight,
  destination: Destination,
  // What was handed over in life. It counts against the share, whoever takes that.
  advance: Amount = 0,
}

// What becomes of a share of the remainder that nobody can take.
pub type FailedShares =
  // The other shares grow in proportion. If they all fail, the heirs at law take.
  | to_other_shares
  | to_heirs_at_law

// The working for one share. It has no route, and pays nothing, if nobody can take it.
pub data ShareLine {
  share: Share,
  route: Route?,
  // The whole of its advance, even if it dropped out, or 0 if it failed.
  counted: Amount,
  // Its advance is more than its part, so it pays 0 and nothing is paid back. The others divide
  // without its weight or its advance. A share that fails never drops out.
  dropped_out: Bool,
  payout: Payout,
}

// The working for the remainder.
pub data Remainder {
  amount: Amount,
  // A line for each of the will's shares.
  shares: List<ShareLine>,
  // The part that the will's shares don't dispose of, which the heirs at law take.
  undisposed: Amount,
  heirs_at_law: List<ShareLine>,
}

// Refuses advances that can't all be added to the estate's value, whether or not they count.
pub fn check_advances(estate_value: Amount, shares: [Share], heirs_at_law: [Share]) fails Problem {
  claim never panics
  claim fails == have_too_large_advances(estate_value, shares, heirs_at_law)
  claim if fails problem { problem is :too_large }

  by_will = money.total(shares.map(share => share.advance))
  by_law = money.total(heirs_at_law.map(share => share.advance))
  _ = money.total([estate_value, by_will, by_law])
}

pub spec fn have_too_large_advances(value: Money, shares: [Share], heirs_at_law: [Share]) -> Bool {
  money.is_too_large(value + total_advanced(shares) + total_advanced(heirs_at_law))
}

spec fn total_advanced(shares: [Share]) -> Money { shares.sum(share => share.advance) }

pub fn divide(
  amount: Amount,
  shares: [Share],
  failed_shares: FailedShares,
  heirs_at_law: [Share],
  succession: Succession,
  heirs_succession: Succession,
) -> Remainder fails Problem {
  proved require identical(heirs_succession.family, succession.family)
  proved require not have_too_large_advances(amount, shares, heirs_at_law)
  claim if succeeds {
    result.amount == amount
      and total_paid(result.shares) + result.undisposed == amount
      and total_paid(result.heirs_at_law) == result.undisposed
  }

  claim if succeeds {
    every line in result.shares + result.heirs_at_law {
      line.payout.adds_up() and line.payout.is_only_for(succession.family.survivors)
    }
  }

  claim if succeeds {
    result.is_divided_by(shares, failed_shares, heirs_at_law, succession.law, heirs_succession.law)
  }

  claim if succeeds {
    every line in result.shares {
      if line.route is not none { line.is_paid_at_least(amount, shares) }
    }
  }

  claim if succeeds {
    every line in result.shares { succession.law.is_paid_along(line.route, line.payout) }
      and every line in result.heirs_at_law {
        heirs_succession.law.is_paid_along(line.route, line.payout)
      }
  }

  claim if succeeds {
    favor_nobody(result.shares) and favor_nobody(result.heirs_at_law)
  }

  claim if fails problem {
    match problem {
      :no_heir(unclaimed) => can_go_unclaimed(
        unclaimed, amount, shares, failed_shares, heirs_at_law, succession.law,
        heirs_succession.law,
      )
      else => have_mistake(shares, succession.law, problem)
        or have_mistake(heirs_at_law, succession.law, problem)
    }
  }

  claim if succeeds {
    every problem: Problem {
      not have_mistake(shares, succession.law, problem)
        and not have_mistake(heirs_at_law, succession.law, problem)
    }
  }

  (share_lines, undisposed) = share_out(amount, shares, failed_shares, succession)
  (heir_lines, unclaimed) = share_out(undisposed, heirs_at_law, :to_other_shares, heirs_succession)
  if unclaimed > 0 { fail :no_heir(unclaimed) }

  Remainder { amount, shares: share_lines, undisposed, heirs_at_law: heir_lines }
}

pub spec fn total_paid(lines: [ShareLine]) -> Money { lines.sum(line => line.payout.amount) }

// Whether the will's shares divide the remainder, and the heirs at law divide what those leave.
pub spec fn Remainder.is_divided_by(
  self,
  shares: [Share],
  failed_shares: FailedShares,
  heirs_at_law: [Share],
  law: Law,
  heirs_law: Law,
) -> Bool {
  are_shared_out(@shares, @amount, shares, failed_shares, law)
    and total_paid(@shares) + @undisposed == @amount
    and (@undisposed == 0 or not dispose_of_all(shares, failed_shares, law))
    and are_shared_out(@heirs_at_law, @undisposed, heirs_at_law, :to_other_shares, heirs_law)
    and total_paid(@heirs_at_law) == @undisposed
}

// Whether there's a line for each share, with the route that the will and the rules give it, and
// each one that somebody can take is paid its part less its advance. That division leaves out just
// the shares that are said to have dropped out, which they may only if an advance is more than its
// part.
spec fn are_shared_out(
  lines: [ShareLine],
  amount: Amount,
  shares: [Share],
  failed_shares: FailedShares,
  law: Law,
) -> Bool {
  stakes = shares.map(share => stake_of(share, failed_shares, law))
  dropped_out = lines.map(line => line.dropped_out)
  lines.size == shares.size
    and every at, line in lines {
      line.share == shares[at] and line.route == law.route(line.share.destination)
    }
    and every line in lines {
      if line.route is none {
        line.payout.amount == 0 and line.counted == 0 and not line.dropped_out
      } else {
        line.counted == line.share.advance and (line.payout.amount == 0 or not line.dropped_out)
      }
    }
    and advances.drop_out_rightly(dropped_out, amount, stakes)
    and get_their_parts(lines, amount, advances.still_sharing(stakes, dropped_out))
}

spec fn get_their_parts(lines: [ShareLine], amount: Amount, stakes: [Stake]) -> Bool {
  lines.size == stakes.size and every at, line in lines {
    if line.route is not none { stakes[at].gets_its_part(line.payout.amount, amount, stakes) }
  }
}

spec fn stake_of(share: Share, failed_shares: FailedShares, law: Law) -> Stake {
  Stake {
    weight: if share.has_taker(law) or failed_shares is :to_heirs_at_law {
      share.weight
    } else {
      0
    },
    advance: if share.has_taker(law) { share.advance } else { 0 },
  }
}

// Whether `shares` leave nothing over, whatever the amount.
pub spec fn dispose_of_all(shares: [Share], failed_shares: FailedShares, law: Law) -> Bool {
  any share in shares { share.has_taker(law) }
    and (failed_shares is :to_other_shares or every share in shares { share.has_taker(law) })
}

pub spec fn Share.has_taker(self, law: Law) -> Bool { law.route(@destination) is not none }

// Whether it gets its weight's fraction of `amount`, to within a cent, or more. That counts its own
// advance, and no other.
pub spec fn ShareLine.is_paid_at_least(self, amount: Amount, shares: [Share]) -> Bool {
  (@cents_in_all() + 1) * shares.sum(share => share.weight) > amount.units * @share.weight
}

// Whether no share is paid anything that leaves it ahead of another that has a taker, weight for
// weight, once a cent of rounding is allowed on each.
pub spec fn favor_nobody(lines: [ShareLine]) -> Bool {
  every line in lines {
    every other in lines {
      if line.payout.amount > 0 and other.route is not none {
        (line.cents_in_all() - 1) * other.share.weight
          <= (other.cents_in_all() + 1) * line.share.weight
      }
    }
  }
}

spec fn ShareLine.cents_in_all(self) -> Int { (@payout.amount + @share.advance).units }

// Whether `problem` is true of one of the shares.
pub spec fn have_mistake(shares: [Share], law: Law, problem: Problem) -> Bool {
  any share in shares { share.destination.has_mistake(law.people, problem) }
}

// Whether no heir at law can take, and `unclaimed` is a part of `amount` that the shares may leave.
// That's all of it if none of them has a taker.
pub spec fn can_go_unclaimed(
  unclaimed: Money,
  amount: Money,
  shares: [Share],
  failed_shares: FailedShares,
  heirs_at_law: [Share],
  law: Law,
  heirs_law: Law,
) -> Bool {
  0 < unclaimed <= amount
    and not dispose_of_all(shares, failed_shares, law)
    and every heir in heirs_at_law { not heir.has_taker(heirs_law) }
    and (unclaimed == amount or any share in shares { share.has_taker(law) })
}

// Returns a line for each share, and how much of `amount` none of them takes.
fn share_out(
  amount: Amount,
  shares: [Share],
  failed_shares: FailedShares,
  succession: Succession,
) -> (List<ShareLine>, Amount) fails Problem {
  proved require not money.is_too_large(amount + total_advanced(shares))
  claim never panics
  claim if succeeds { total_paid(result.0) + result.1 == amount }
  claim if succeeds {
    every line in result.0 {
      line.payout.adds_up() and line.payout.is_only_for(succession.family.survivors)
    }
  }

  claim if succeeds {
    are_shared_out(result.0, amount, shares, failed_shares, succession.law)
  }

  claim if succeeds {
    every line in result.0 {
      if line.route is not none { line.is_paid_at_least(amount, shares) }
    }
  }

  claim if succeeds {
    every line in result.0 { succession.law.is_paid_along(line.route, line.payout) }
  }

  claim if succeeds { favor_nobody(result.0) }
  claim if succeeds and dispose_of_all(shares, failed_shares, succession.law) { result.1 == 0 }
  claim if succeeds {
    result.1 == amount or any share in shares { share.has_taker(succession.law) }
  }

  claim if fails problem { have_mistake(shares, succession.law, problem) }
  claim if succeeds {
    every problem: Problem { not have_mistake(shares, succession.law, problem) }
  }

  routes = shares.map(share => succession.route(share.destination))
  stakes = List.filled_by(shares.size, at => match (routes[at], failed_shares) {
    (some(_), _) => Stake { weight: shares[at].weight, advance: shares[at].advance }
    (none, :to_heirs_at_law) => Stake { weight: shares[at].weight, advance: 0 }
    (none, :to_other_shares) => no_stake
  })

  prove stakes == shares.map(share => stake_of(share, failed_shares, succession.law))
  prove advances.total_advanced(stakes) <= total_advanced(shares)
  prove advances.total_weight(stakes) <= shares.sum(share => share.weight)
  Division { payments: parts, dropped_out } = if stakes.any(stake => stake.weight > 0) {
    advances.split(amount, stakes)
  } else {
    Division {
      payments: List.filled(shares.size, Amount(0)),
      dropped_out: List.filled(shares.size, false),
    }
  }

  // Stating these apart keeps the proof of `are_shared_out` short.
  proof {
    prove advances.drop_out_rightly(dropped_out, amount, stakes)
    prove every at, route in routes {
      if route is none { not dropped_out[at] }
    }

    prove every at, part in parts {
      if dropped_out[at] { part == 0 }
    }
  }

  lines = List.filled_by(shares.size, at => {
    line_for(shares[at], routes[at], parts[at], dropped_out[at], succession)
  })

  prove every at, line in lines {
    line.share == shares[at]
      and line.route == routes[at]
      and line.dropped_out == dropped_out[at]
      and line.payout.amount == if line.route is none { 0 } else { parts[at] }
  }

  prove lines.map(line => line.dropped_out) == dropped_out
  prove get_their_parts(lines, amount, advances.still_sharing(stakes, dropped_out))
  prove if dispose_of_all(shares, failed_shares, succession.law) {
    every at, line in lines { line.payout.amount == parts[at] }
  }

  prove if dispose_of_all(shares, failed_shares, succession.law) {
    total_paid(lines) == parts.sum()
  }

  prove every at, line in lines { line.payout.amount <= parts[at] }
  prove total_paid(lines) <= amount
  (lines, amount - lines.sum(line => line.payout.amount))
}

fn line_for(
  share: Share,
  route: Route?,
  part: Amount,
  dropped_out: Bool,
  succession: Succession,
) -> ShareLine {
  proved require if route is some(found) { succession.can_hand_to(found.taker) }
  claim never panics

  Route { taker, .. } = route
    else return ShareLine { share, route, counted: 0, dropped_out: false, payout: payout.nothing() }
  ShareLine {
    share,
    route,
    counted: share.advance,
    dropped_out,
    payout: succession.hand_over(part, taker),
  }
}
