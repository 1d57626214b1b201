// Works out what each beneficiary of an estate receives.

import ./src/assets { Asset }
import ./src/debts { Debt, DebtLine }
import ./src/family { Family, Person }
import ./src/gifts { Facts, Gift, GiftLine }
import ./src/kinship
import ./src/law { Law }
import ./src/money { Amount, Money }
import ./src/payout { Payout, Portion }
import ./src/priority
import ./src/problem { Problem }
import ./src/remainder { Remainder, Share, ShareLine }
import ./src/rules { Rules }
import ./src/succession { Succession }

// The facts of an estate, and its will.
pub data Estate {
  assets: List<Asset>,
  debts: List<Debt>,
  // The family tree, and everyone else that the will or the rules name.
  people: List<Person>,
  gifts: List<Gift>,
  // How the will divides what's left after the debts and the gifts.
  remainder: List<Share>,
}

// A worked distribution. Its lines are in the order that they were given in.
pub data Distribution {
  // The value of the assets that aren't gone.
  estate_value: Amount,
  debts: List<DebtLine>,
  debts_paid: Amount,
  gifts: List<GiftLine>,
  gifts_paid: Amount,
  remainder: Remainder,
  // What each beneficiary receives in all, with items counted at their value less the loans that
  // pass with them.
  beneficiaries: List<Portion>,
}

// Pays the debts of an estate, then its gifts, then any loans to be cleared, and divides what's
// left.
export fn distribute(estate: Estate, rules: Rules) -> Distribution fails Problem {
  spec law = Law { people: estate.people, anti_lapse: rules.anti_lapse, branching: rules.branching }
  spec heirs_law = Law { ..law, anti_lapse: rules.heirs_anti_lapse }
  spec facts = Facts.of(estate.assets, estate.debts, rules, law)
  spec is_sound = every problem: Problem { not has_mistake(estate, rules, facts, problem) }
  spec left_over = value_left(estate, facts)

  // ---- The rules that must always hold, as NOTES.md numbers them ----
  // Rules 9 and 12, and the rest of 11, compare two calls and are in proved.stet. Rule 13 is about
  // the printed worksheet, and is only tested.

  // **1. Every cent is accounted for.**
  claim if succeeds {
    result.estate_value == assets.total_value(estate.assets)
      and result.debts_paid == result.debts.sum(line => line.paid)
      and result.gifts_paid == gifts.total_paid(result.gifts)
      and result.debts_paid + result.gifts_paid + result.remainder.amount == result.estate_value
      and result.debts_paid + payout.total(result.beneficiaries) == result.estate_value
  }

  // Each beneficiary's total is the sum of their own portions.
  claim if succeeds {
    payout.is_pool_of(result.beneficiaries, result.payouts().flat_map(paid => paid.portions))
  }

  // **2. Creditors come first.**
  claim if succeeds and result.debts.any(line => line.unpaid > 0) {
    every beneficiary in result.beneficiaries { beneficiary.amount == 0 }
  }

  // **3. A protected gift is cut last.** The first of these is also rule 6, for gifts.
  claim if succeeds { gifts.are_settled(result.gifts, estate.gifts, rules) }
  claim if succeeds and result.gifts.any(line => line.reduction > 0) {
    result.remainder.amount == 0
  }

  // Nobody's gift is cut to pay for a gone item whose cash the adviser ranked below it.
  claim if succeeds and rules.gone_items is :cash_instead(:in_class(class)) {
    every line in result.gifts {
      if line.outcome is :stands(_)
          and line.reduction > 0
          and priority.outranks(line.gift.class, class, rules.gift_order) {
        every other in result.gifts {
          if other.outcome is :cash_for_item(_) { other.payout.amount == 0 }
        }
      }
    }
  }

  // **4. A family's share stays whole.**
  claim if succeeds {
    every paid in result.payouts() { paid.adds_up() }
  }

  // **5. Nothing goes to someone who died first.** The type `Amount` rules out a negative amount.
  claim if succeeds {
    every beneficiary in result.beneficiaries {
      kinship.is_survivor(estate.people, beneficiary.name)
    }
  }

  // **6. Equals lose equally.** This is for debts, and also pays their classes in order.
  claim if succeeds {
    debts.are_settled(result.debts, estate.debts, rules.debt_order)
  }

  // **7. Nothing goes to a stranger.**
  claim if succeeds {
    every line in result.gifts { law.has_no_stranger(line.gift.destination, line.payout) }
      and every line in result.share_lines() {
        law.has_no_stranger(line.share.destination, line.payout)
      }
  }

  // A gift never lapses while anyone that the will names for it can take.
  claim if succeeds {
    every line in result.gifts {
      if any taker in line.gift.destination.choices() { law.can_take(taker) } {
        line.outcome is not :lapsed
      }
    }
  }

  // **8. A sound case is accepted,** if nothing is left over or somebody can take it.
  claim if is_sound and (left_over <= 0 or has_heir(estate, rules, law, heirs_law)) { succeeds }

  // A case with a mistake is refused, and a refusal says something that's true of the case.
  claim if succeeds { is_sound }
  claim if fails problem {
    match problem {
      :no_heir(unclaimed) => remainder.can_go_unclaimed(
        unclaimed, left_over, estate.remainder, rules.failed_shares, rules.heirs_at_law, law,
        heirs_law,
      )
      else => has_mistake(estate, rules, facts, problem)
    }
  }

  // **10. A lender keeps its security.**
  claim if succeeds {
    debts.are_covered(result.debts, estate.debts, estate.assets)
      and every line in result.debts { line.paid >= line.covered }
      and every asset in estate.assets {
        debts.covered_by(asset.name, result.debts) <= asset.value_in_estate()
      }
  }

  // **11. Clearing costs only the remainder.** No gift of an item pays more than the item's value,
  // even counting the loans that pass with it.
  claim if succeeds {
    every line in result.gifts {
      every asset in estate.assets {
        if line.gift.subject == :item(asset.name) {
          line.payout.amount + line.taken_on <= asset.value
        }
      }
    }
  }

  // **14. The shares can be reworked,** to within a cent. Each has the taker and the part that the
  // will and the rules give it, less its advance.
  claim if succeeds {
    result.remainder.is_divided_by(
      estate.remainder, rules.failed_shares, rules.heirs_at_law, law, heirs_law,
    )
  }

  // ---- The rest of the working ----

  // Each gift stands or fails as the will and the rules say, and is then due at its net value.
  claim if succeeds {
    every line in result.gifts { line.is_decided_by(facts) }
  }

  // Loans are cleared as the will and the rules say, after every gift and before the remainder.
  claim if succeeds { gifts.are_cleared(result.gifts, facts) }
  claim if succeeds and result.remainder.amount > 0 {
    gifts.are_cleared_in_full(result.gifts, rules.loans)
  }

  // Each payout goes where its route says, and a family's is worked down branch by branch.
  claim if succeeds {
    every line in result.gifts { law.is_paid_along(line.outcome.route(), line.payout) }
      and every line in result.share_lines() { law.is_paid_along(line.route, line.payout) }
  }

  // ---- Harms that must never happen ----
  // These overlap the exact claims above, and would catch a slip in how those are specified.

  // A gift is never redirected from a survivor.
  claim if succeeds {
    every line in result.gifts {
      if line.gift.destination.to is :person(name) and kinship.is_survivor(estate.people, name) {
        line.is_kept_for(name)
      }
    }
  }

  // A share whose first choice can take gets at least the will's fraction, to within a cent,
  // counting its own advance.
  claim if succeeds {
    every line in result.remainder.shares {
      if law.can_take(line.share.destination.to) {
        line.is_paid_at_least(result.remainder.amount, estate.remainder)
      }
    }
  }

  // Nobody is paid from the remainder to end up ahead of another share, counting their advances.
  claim if succeeds {
    remainder.favor_nobody(result.remainder.shares)
      and remainder.favor_nobody(result.remainder.heirs_at_law)
  }

  // ---- Only for proved.stet ----
  // These state no rule. They say what each amount depends on, so that two calls can be compared.

  // Neither the debts paid nor the reductions depend on clearing.
  claim if succeeds {
    debts.pay(result.estate_value, estate.debts, estate.assets, rules.debt_order) == result.debts
  }

  claim if succeeds {
    demands = gifts.demands_of(result.gifts, rules.gift_order)
    not money.is_too_large(demands.sum(demand => demand.amount))
      and gifts.are_reduced_to(
        result.gifts,
        priority.pay(result.estate_value - result.debts_paid, demands),
      )
  }

  // Nor does what's cleared depend on an advance.
  claim if succeeds {
    loans = facts.loan_demands(estate.gifts)
    fund = gifts.left_for_clearing(result.estate_value - result.debts_paid, result.gifts)
    not money.is_too_large(loans.sum(demand => demand.amount))
      and result.gifts.map(line => line.cleared) == priority.pay(fund, loans)
  }

  // ---- Panics ----

  // The claims above are about calls that return, so this rules out a panic. The exceptions are
  // inside the searches that `graph` makes of the family tree, and in the checks of what it finds.
  claim never panics except [
    family.count_generations,
    family.living_lines,
    family.is_a_loop,
    family.Family.children_of,
    graph.NamedGraph.of,
    graph.Graph.checked,
  ]

  estate_value = assets.estate_value(estate.assets)
  tree = Frozen.of(Family.new(estate.people))
  succession = Succession.new(tree, rules.anti_lapse, rules.branching)
  heirs_succession = Succession.new(tree, rules.heirs_anti_lapse, rules.branching)

  debt_lines = debts.pay(estate_value, estate.debts, estate.assets, rules.debt_order)
  prove every at in 0..=debt_lines.size { debt_lines[..at].sum(line => line.paid) <= estate_value }
  debts_paid = debt_lines.sum(line => line.paid)

  gift_lines =
    gifts.pay(estate_value - debts_paid, estate.gifts, estate.assets, debt_lines, rules, succession)
  prove every at in 0..=gift_lines.size {
    gift_lines[..at].sum(line => line.payout.amount) <= estate_value
  }

  gifts_paid = gift_lines.sum(line => line.payout.amount)

  remainder.check_advances(estate_value, estate.remainder, rules.heirs_at_law)
  left = estate_value - debts_paid - gifts_paid
  divided = remainder.divide(
    left, estate.remainder, rules.failed_shares, rules.heirs_at_law, succession, heirs_succession,
  )

  payouts = gift_lines.map(line => line.payout)
    + divided.shares.map(line => line.payout)
    + divided.heirs_at_law.map(line => line.payout)

  // Without this step, accounting for every cent takes a long search.
  prove payouts.sum(paid => paid.amount) == gifts_paid + left
  beneficiaries = payout.totals(payouts)
  prove every beneficiary in beneficiaries { succession.family.survivors.has(beneficiary.name) }
  prove every line in gift_lines { law.has_no_stranger(line.gift.destination, line.payout) } by {
    law.routes_lead_to_no_stranger(line.gift.destination, line.outcome.route(), line.payout)
  }

  // Stating these apart keeps the proofs below short and steady.
  prove every line in divided.shares { law.is_paid_along(line.route, line.payout) }
    and every line in divided.heirs_at_law { heirs_law.is_paid_along(line.route, line.payout) }
  prove every line in divided.shares {
    law.has_no_stranger(line.share.destination, line.payout)
  } by {
    law.routes_lead_to_no_stranger(line.share.destination, line.route, line.payout)
  }

  prove every line in divided.heirs_at_law {
    law.has_no_stranger(line.share.destination, line.payout)
  } by {
    heirs_law.routes_lead_to_no_stranger(line.share.destination, line.route, line.payout)
  }

  Distribution {
    estate_value,
    debts: debt_lines,
    debts_paid,
    gifts: gift_lines,
    gifts_paid,
    remainder: divided,
    beneficiaries,
  }
}

spec fn Distribution.payouts(self) -> [Payout] {
  @gifts.map(line => line.payout)
    + @remainder.shares.map(line => line.payout)
    + @remainder.heirs_at_law.map(line => line.payout)
}

spec fn Distribution.share_lines(self) -> [ShareLine] {
  @remainder.shares + @remainder.heirs_at_law
}

// Whether `problem` is true of the case. Having no heir doesn't count as a mistake.
spec fn has_mistake(estate: Estate, rules: Rules, facts: Facts, problem: Problem) -> Bool {
  assets.have_mistake(estate.assets, problem)
    or family.have_mistake(estate.people, problem)
    or rules.anti_lapse.has_mistake(estate.people, problem)
    or rules.heirs_anti_lapse.has_mistake(estate.people, problem)
    or debts.have_mistake(estate.debts, estate.assets, rules.debt_order, problem)
    or gifts.have_mistake(estate.gifts, rules.gift_order, facts, problem)
    or remainder.have_mistake(estate.remainder, facts.law, problem)
    or remainder.have_mistake(rules.heirs_at_law, facts.law, problem)
    or (problem is :too_large
      and remainder.have_too_large_advances(
        assets.total_value(estate.assets),
        estate.remainder,
        rules.heirs_at_law,
      ))
}

// The estate's value, less the debts, the gifts that don't fail and the loans to be cleared. It may
// be negative.
spec fn value_left(estate: Estate, facts: Facts) -> Money {
  assets.total_value(estate.assets)
    - estate.debts.sum(debt => debt.amount)
    - facts.total_due(estate.gifts)
    - facts.total_to_clear(estate.gifts)
}

// Whether the will disposes of the whole remainder, or an heir at law can take the rest.
spec fn has_heir(estate: Estate, rules: Rules, law: Law, heirs_law: Law) -> Bool {
  remainder.dispose_of_all(estate.remainder, rules.failed_shares, law)
    or any heir in rules.heirs_at_law { heir.has_taker(heirs_law) }
}
