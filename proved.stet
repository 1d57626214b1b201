// Claims that compare two calls. Nothing runs these functions.

import ./estate { Estate, distribute }
import ./src/gifts { Gift, demands_of, have_same_outcome }
import ./src/law { Law }
import ./src/remainder { ShareLine }
import ./src/rules { Loans, Rules }
import ./src/succession { AntiLapse }

// **Each anti-lapse rule keeps to its own side.** Changing the will's redirects no heir at law.
pub fn wills_rule_picks_no_heir(estate: Estate, rules: Rules, other: AntiLapse) -> ProofOnly<Bool> {
  claim if succeeds { result }

  before = distribute(estate, rules)
  after = distribute(estate, Rules { ..rules, anti_lapse: other })
  proof_only(have_same_routes(before.remainder.heirs_at_law, after.remainder.heirs_at_law))
}

// And changing the heirs' rule redirects nothing in the will.
pub fn heirs_rule_picks_nobody_in_will(
  estate: Estate,
  rules: Rules,
  other: AntiLapse,
) -> ProofOnly<Bool> {
  claim if succeeds { result }

  before = distribute(estate, rules)
  after = distribute(estate, Rules { ..rules, heirs_anti_lapse: other })
  spec law = Law { people: estate.people, anti_lapse: rules.anti_lapse, branching: rules.branching }
  prove every at, line in before.gifts { line.outcome == after.gifts[at].outcome } by {
    // Both calls decide each gift by the will's own law.
    have_same_outcome(line, after.gifts[at], estate.assets, rules.gone_items, law)
  }

  proof_only(
    have_same_routes(before.remainder.shares, after.remainder.shares)
      and before.gifts.map(line => line.outcome) == after.gifts.map(line => line.outcome)
  )
}

spec fn have_same_routes(lines: [ShareLine], others: [ShareLine]) -> Bool {
  lines.map(line => line.route) == others.map(line => line.route)
}

// **Clearing costs only the remainder.** Change what the rules and any of the gifts say of loans,
// and each creditor is paid the same, and each gift is reduced by the same.
pub fn clearing_cuts_no_debt_or_gift(
  estate: Estate,
  rules: Rules,
  gifts: List<Gift>,
  loans: Loans,
) -> ProofOnly<Bool> {
  proved require gifts.size == estate.gifts.size
  proved require every at, gift in gifts { gift == Gift { ..estate.gifts[at], loans: gift.loans } }
  claim if succeeds { result }

  before = distribute(estate, rules)
  after = distribute(Estate { ..estate, gifts }, Rules { ..rules, loans })
  prove before.debts == after.debts
  prove before.estate_value == after.estate_value and before.debts_paid == after.debts_paid
  spec law = Law { people: estate.people, anti_lapse: rules.anti_lapse, branching: rules.branching }
  prove every at, line in before.gifts { line.outcome == after.gifts[at].outcome } by {
    have_same_outcome(line, after.gifts[at], estate.assets, rules.gone_items, law)
  }

  prove every at, line in before.gifts { line.due == after.gifts[at].due }
  prove every at, line in before.gifts { line.ranked_in == after.gifts[at].ranked_in }
  prove demands_of(before.gifts, rules.gift_order) == demands_of(after.gifts, rules.gift_order)
  prove every at, line in before.gifts { line.reduction == after.gifts[at].reduction }
  proof_only(
    before.debts == after.debts
      and before.gifts.map(line => line.reduction) == after.gifts.map(line => line.reduction)
  )
}
