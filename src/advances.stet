// Splits an amount by weight, counting what each share was already given in life.

part proofs/advances

import ./money { Amount, Money }

// What a share brings to a division.
pub data Stake { weight: Int, advance: Amount } where weight >= 0

// A stake that takes no part in a division. It doesn't say why, so it's no sign of dropping out.
pub const no_stake = Stake { weight: 0, advance: 0 }

// What each stake is paid, and whether it dropped out.
pub data Division { payments: List<Amount>, dropped_out: List<Bool> }

// Pays each stake its part of `amount` and all the advances, less its own advance. Nobody pays
// anything back, so a stake whose part is too small for that drops out.
pub fn split(amount: Amount, stakes: [Stake]) -> Division {
  proved require can_split(amount, stakes)
  claim never panics
  claim result.payments.size == stakes.size and result.payments.sum() == amount
  claim are_parts(result.payments, amount, still_sharing(stakes, result.dropped_out))
  claim drop_out_rightly(result.dropped_out, amount, stakes)
  claim are_fair(result.payments, amount, stakes)

  // A failed share's stake has no advance, so this shows that it never drops out.
  claim every at, stake in stakes {
    if result.dropped_out[at] { stake.advance > 0 }
  }

  if split_among_all(amount, stakes) is some(payments) {
    // Every stake ends at the same level, which is fair to all of them.
    proof parts_are_fair(payments, amount, stakes, stakes)
    return Division { payments, dropped_out: List.filled(stakes.size, false) }
  }

  sharing = drop_overdrawn(amount, stakes)
  payments = split_among_all(amount, sharing) else panic("the overdrawn stakes have dropped out")

  // Only a stake that has an advance can be overdrawn, so one that dropped out always differs from
  // the `no_stake` that replaced it. One that took no part to begin with is unchanged.
  dropped_out = List.filled_by(stakes.size, at => sharing[at] != stakes[at])
  prove still_sharing(stakes, dropped_out) == sharing

  // This is fair to the stakes that dropped out too, as they're already ahead of the rest.
  proof parts_are_fair(payments, amount, stakes, sharing)
  Division { payments, dropped_out }
}

pub spec fn total_weight(stakes: [Stake]) -> Int { stakes.sum(stake => stake.weight) }

pub spec fn total_advanced(stakes: [Stake]) -> Money { stakes.sum(stake => stake.advance) }

spec fn can_split(amount: Amount, stakes: [Stake]) -> Bool {
  total_weight(stakes) > 0 and not money.is_too_large(amount + total_advanced(stakes))
}

// Whether `paid` and its advance make up its part of `amount` and all the advances, to within a
// cent.
pub spec fn Stake.gets_its_part(self, paid: Amount, amount: Amount, stakes: [Stake]) -> Bool {
  money.is_in_proportion(
    paid + @advance,
    amount + total_advanced(stakes),
    @weight,
    total_weight(stakes),
  )
}

spec fn are_parts(payments: [Amount], amount: Amount, stakes: [Stake]) -> Bool {
  payments.size == stakes.size
    and every at, paid in payments { stakes[at].gets_its_part(paid, amount, stakes) }
}

// Whether each stake has at least its fraction of `amount`, counting its advance, and none is paid
// anything that puts it ahead of another. Both allow for odd cents.
spec fn are_fair(payments: [Amount], amount: Amount, stakes: [Stake]) -> Bool {
  payments.size == stakes.size
    and every at, stake in stakes {
      ((payments[at] + stake.advance).units + 1) * total_weight(stakes)
        > amount.units * stake.weight
    }
    and every at, stake in stakes {
      every other_at, other in stakes {
        if payments[at] > 0 {
          money.is_no_better_paid(
            payments[at] + stake.advance,
            Money.units(stake.weight),
            payments[other_at] + other.advance,
            Money.units(other.weight),
          )
        }
      }
    }
}

// Whether its advance is more than its exact part of `amount` and the advances of `stakes`.
spec fn Stake.is_overdrawn(self, amount: Amount, stakes: [Stake]) -> Bool {
  @advance.units * total_weight(stakes) > (amount + total_advanced(stakes)).units * @weight
}

spec fn has_overdrawn(amount: Amount, stakes: [Stake]) -> Bool {
  any stake in stakes { stake.is_overdrawn(amount, stakes) }
}

// Whether no stake drops out, or else one is overdrawn and just those that are too far ahead do.
pub spec fn drop_out_rightly(dropped_out: [Bool], amount: Amount, stakes: [Stake]) -> Bool {
  dropped_out.size == stakes.size
    and (not dropped_out.has(true)
      or (has_overdrawn(amount, stakes) and every at, stake in stakes {
        dropped_out[at] == stake.is_too_far_ahead(amount, stakes)
      }))
}

// The stakes that a division goes by. One that dropped out has no weight or advance among them.
// This spells that out, so that a slip in `no_stake` can't change what's claimed.
pub spec fn still_sharing(stakes: [Stake], dropped_out: [Bool]) -> [Stake] {
  range_list(0, stakes.size).map(at => {
    if dropped_out.get(at) == true { Stake { weight: 0, advance: 0 } } else { stakes[at] }
  })
}

// Whether `amount` is too little to bring the others level with it, weight for weight.
spec fn Stake.is_too_far_ahead(self, amount: Amount, stakes: [Stake]) -> Bool {
  @lead_over(stakes) > amount.units * @weight
}

// The cents that would bring every stake up to this one's level, times its weight.
spec fn Stake.lead_over(self, stakes: [Stake]) -> Int {
  stakes.sum(other => max(0, @advance.units * other.weight - other.advance.units * @weight))
}

// Returns none if a stake would be paid less than nothing.
fn split_among_all(amount: Amount, stakes: [Stake]) -> List<Amount>? {
  proved require can_split(amount, stakes)
  claim never panics
  claim match result {
    some(payments) => payments.sum() == amount and are_parts(payments, amount, stakes)
    none => has_overdrawn(amount, stakes)
  }

  parts = money.split(pool_of(amount, stakes), stakes.map(stake => stake.weight))
  for at, stake in stakes {
    if stake.advance > parts[at] { return none }
  }

  List.filled_by(stakes.size, at => Amount(parts[at] - stakes[at].advance))
}

// Drops each stake whose advance is more than its part, until the parts stop shrinking. This goes
// by exact parts, which settle in a few dozen passes at most. Rounded ones could take a pass a
// stake.
fn drop_overdrawn(amount: Amount, stakes: [Stake]) -> List<Stake> {
  proved require can_split(amount, stakes)
  claim never panics
  claim result == after_pass(amount, stakes, result)
  claim every stake in stakes {
    stake.is_overdrawn(amount, result) == stake.is_too_far_ahead(amount, stakes)
  }

  claim can_split(amount, result) and not has_overdrawn(amount, result)

  var sharing = copy stakes
  loop {
    invariant are_some_of(sharing, stakes) and can_split(amount, sharing)

    pool = pool_of(amount, sharing)
    all_weights = sharing.sum(stake => i128(stake.weight))
    next = stakes.map(stake => {
      part = i128(pool.units) * stake.weight / all_weights
      if stake.advance.units > part { no_stake } else { stake }
    })

    prove next == after_pass(amount, stakes, sharing)
    proof one_stake_stays(amount, stakes, sharing)
    if next == sharing {
      proof passes_end_level(amount, stakes, sharing)
      return sharing
    }

    sharing = next
  }
}

fn pool_of(amount: Amount, stakes: [Stake]) -> Amount {
  proved require can_split(amount, stakes)
  claim never panics
  claim result == amount + total_advanced(stakes)

  amount + stakes.sum(stake => stake.advance)
}
