// Lemmas about the stakes that drop out.

part of advances

spec fn are_some_of(sharing: [Stake], stakes: [Stake]) -> Bool {
  sharing.size == stakes.size
    and every at, stake in sharing { stake == stakes[at] or stake == no_stake }
}

spec fn after_pass(amount: Amount, stakes: [Stake], sharing: [Stake]) -> [Stake] {
  up_to((amount + total_advanced(sharing)).units, total_weight(sharing), stakes)
}

// Drops the stakes that were advanced more than `cents` for each `weight`.
spec fn up_to(cents: Int, weight: Int, stakes: [Stake]) -> [Stake] {
  stakes.map(stake => if stake.advance.units * weight > cents * stake.weight {
    no_stake
  } else {
    stake
  })
}

// What it takes to bring every stake up to `cents` for each `weight`, times that weight.
spec fn cost_of(cents: Int, weight: Int, stakes: [Stake]) -> Int {
  stakes.sum(stake => max(0, cents * stake.weight - stake.advance.units * weight))
}

// Only the stakes that are below a level add to its cost.
proof fn cost_is_of_those_below(cents: Int, weight: Int, stakes: [Stake]) {
  claim cost_of(cents, weight, stakes)
    == cents * total_weight(up_to(cents, weight, stakes))
      - total_advanced(up_to(cents, weight, stakes)).units * weight

  if not stakes.is_empty() {
    cost_is_of_those_below(cents, weight, stakes[..stakes.size - 1])
  }
}

proof fn some_cost_no_more(cents: Int, weight: Int, stakes: [Stake], sharing: [Stake]) {
  require are_some_of(sharing, stakes)
  claim cents * total_weight(sharing) - total_advanced(sharing).units * weight
    <= cost_of(cents, weight, stakes)

  if not stakes.is_empty() {
    some_cost_no_more(cents, weight, stakes[..stakes.size - 1], sharing[..sharing.size - 1])
  }
}

proof fn lower_costs_no_more(stake: Stake, cents: Int, weight: Int, stakes: [Stake]) {
  require weight > 0, stake.advance.units * weight <= cents * stake.weight
  claim stake.lead_over(stakes) * weight <= cost_of(cents, weight, stakes) * stake.weight

  if stakes.last() is some(last) {
    lower_costs_no_more(stake, cents, weight, stakes[..stakes.size - 1])
    lower_is_no_further(stake, cents, weight, last)
  }
}

proof fn lower_is_no_further(stake: Stake, cents: Int, weight: Int, other: Stake) {
  require weight > 0, stake.advance.units * weight <= cents * stake.weight
  claim max(0, stake.advance.units * other.weight - other.advance.units * stake.weight) * weight
    <= max(0, cents * other.weight - other.advance.units * weight) * stake.weight
}

// The advances can't all be more than their parts, so there's always a stake left to pay.
proof fn one_stake_stays(amount: Amount, stakes: [Stake], sharing: [Stake]) {
  require are_some_of(sharing, stakes), total_weight(sharing) > 0
  claim total_weight(after_pass(amount, stakes, sharing)) > 0

  one_is_below_the_mean((amount + total_advanced(sharing)).units, total_weight(sharing), sharing)
}

proof fn one_is_below_the_mean(cents: Int, weight: Int, stakes: [Stake]) {
  require weight > 0
  claim if total_weight(stakes) > 0
      and total_advanced(stakes).units * weight <= cents * total_weight(stakes) {
    any stake in stakes {
      stake.weight > 0 and stake.advance.units * weight <= cents * stake.weight
    }
  }

  if not stakes.is_empty() {
    one_is_below_the_mean(cents, weight, stakes[..stakes.size - 1])
  }
}

// Once a pass changes nothing, the right stakes have dropped out.
proof fn passes_end_level(amount: Amount, stakes: [Stake], sharing: [Stake]) {
  require sharing == after_pass(amount, stakes, sharing), total_weight(sharing) > 0
  claim every stake in stakes {
    stake.is_overdrawn(amount, sharing) == stake.is_too_far_ahead(amount, stakes)
  }

  cents = (amount + total_advanced(sharing)).units
  weight = total_weight(sharing)
  cost_is_of_those_below(cents, weight, stakes)

  // This level costs exactly `amount`. A higher one costs more, and a lower one doesn't.
  prove cost_of(cents, weight, stakes) == amount.units * weight
  prove every stake in stakes {
    stake.is_overdrawn(amount, sharing) == stake.is_too_far_ahead(amount, stakes)
  } by {
    if stake.is_overdrawn(amount, sharing) {
      some_cost_no_more(stake.advance.units, stake.weight, stakes, sharing)
    } else {
      lower_costs_no_more(stake, cents, weight, stakes)
    }
  }
}

// Every stake ends at the level of those that share or above it, and only one that's at it is paid.
proof fn parts_are_fair(payments: [Amount], amount: Amount, stakes: [Stake], sharing: [Stake]) {
  require sharing == stakes or sharing == after_pass(amount, stakes, sharing)
  require are_parts(payments, amount, sharing), total_weight(sharing) > 0
  claim are_fair(payments, amount, stakes)

  cents = (amount + total_advanced(sharing)).units
  weight = total_weight(sharing)
  prove cents >= amount.units and weight <= total_weight(stakes)
  prove every at, paid in payments {
    ((paid + stakes[at].advance).units + 1) * weight > cents * stakes[at].weight
  }
}
