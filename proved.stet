// Claims that compare two calls, numbered as in NOTES.md. Nothing runs these functions.

import ./estate { Estate, distribute }
import ./src/gifts { Gift, GiftLine, demands_of }
import ./src/remainder { Share, ShareLine }
import ./src/rules { Loans, Rules }
import ./src/succession { AntiLapse }

// **9. Each anti-lapse rule keeps to its own side.** Changing the will's redirects no heir at law.
pub fn wills_rule_picks_no_heir(estate: Estate, rules: Rules, other: AntiLapse) -> ProofOnly<Bool> {
  claim if succeeds { result }

  before = distribute(estate, rules)
  after = distribute(estate, Rules { ..rules, anti_lapse: other })
  proof_only(have_same_routes(before.remainder.heirs_at_law, after.remainder.heirs_at_law))
}

// And changing the heirs' rule redirects nothing in the will.
pub fn heirs_rule_picks_nobody_in_will(
  estate: Estate,
  rules: Rules,
  other: AntiLapse,
) -> ProofOnly<Bool> {
  claim if succeeds { result }

  before = distribute(estate, rules)
  after = distribute(estate, Rules { ..rules, heirs_anti_lapse: other })
  proof_only(
    have_same_routes(before.remainder.shares, after.remainder.shares)
      and before.gifts.map(line => line.outcome) == after.gifts.map(line => line.outcome)
  )
}

spec fn have_same_routes(lines: [ShareLine], others: [ShareLine]) -> Bool {
  lines.map(line => line.route) == others.map(line => line.route)
}

// **11. Clearing costs only the remainder.** Change what the rules and any of the gifts say of
// loans, and each creditor is paid the same, and each gift is reduced by the same.
pub fn clearing_cuts_no_debt_or_gift(
  estate: Estate,
  rules: Rules,
  gifts: List<Gift>,
  loans: Loans,
) -> ProofOnly<Bool> {
  proved require gifts.size == estate.gifts.size
  proved require every at, gift in gifts { gift == Gift { ..estate.gifts[at], loans: gift.loans } }
  claim if succeeds { result }

  before = distribute(estate, rules)
  after = distribute(Estate { ..estate, gifts }, Rules { ..rules, loans })
  proof demand_the_same(before.gifts, after.gifts, rules.gift_order)
  proof_only(
    before.debts == after.debts
      and before.gifts.map(line => line.reduction) == after.gifts.map(line => line.reduction)
  )
}

// **12. An advance only moves money between shares.** Change any of the advances, and each creditor
// and each gift is paid the same, the remainder is the same, and each share has the same taker.
pub fn advances_change_no_debt_gift_or_taker(
  estate: Estate,
  rules: Rules,
  shares: List<Share>,
  heirs_at_law: List<Share>,
) -> ProofOnly<Bool> {
  proved require differ_only_in_advances(shares, estate.remainder)
  proved require differ_only_in_advances(heirs_at_law, rules.heirs_at_law)
  claim if succeeds { result }

  before = distribute(estate, rules)
  after = distribute(Estate { ..estate, remainder: shares }, Rules { ..rules, heirs_at_law })
  prove before.debts == after.debts
  prove before.estate_value == after.estate_value and before.debts_paid == after.debts_paid
  proof demand_the_same(before.gifts, after.gifts, rules.gift_order)
  prove before.gifts.sum(line => line.due) == after.gifts.sum(line => line.due)
  prove every at, line in before.gifts { line.cleared == after.gifts[at].cleared }
  prove every at, line in before.gifts { line.payout.amount == after.gifts[at].payout.amount }
  prove before.gifts_paid == after.gifts_paid
  proof_only(
    before.debts == after.debts
      and before.gifts.map(line => line.payout.amount)
        == after.gifts.map(line => line.payout.amount)
      and before.remainder.amount == after.remainder.amount
      and have_same_routes(before.remainder.shares, after.remainder.shares)
      and have_same_routes(before.remainder.heirs_at_law, after.remainder.heirs_at_law)
  )
}

spec fn differ_only_in_advances(shares: [Share], others: [Share]) -> Bool {
  shares.size == others.size
    and every at, share in shares { share == Share { ..others[at], advance: share.advance } }
}

// Gifts with the same dues, in the same classes, make the same demands. So they're reduced alike.
proof fn demand_the_same(lines: [GiftLine], others: [GiftLine], order: [Text]) {
  require lines.size == others.size
  require every at, line in lines {
    line.due == others[at].due and line.ranked_in == others[at].ranked_in
  }

  claim demands_of(lines, order) == demands_of(others, order)
}
