// What the steps of `pay` tell each other, and lemmas about them.

part of gifts

spec fn Entitlement.is_for(self, gift: Gift, facts: Facts) -> Bool {
  @outcome == facts.outcome_for(gift)
    and @due == facts.due_for(gift)
    and @loans == facts.loans_for(gift)
}

spec fn are_for(entitlements: [Entitlement], gifts: [Gift], facts: Facts) -> Bool {
  entitlements.size == gifts.size
    and every at, entitlement in entitlements { entitlement.is_for(gifts[at], facts) }
}

spec fn can_be_handed_over(entitlements: [Entitlement], succession: Succession) -> Bool {
  every entitlement in entitlements {
    if entitlement.outcome.route() is some(route) { succession.can_hand_to(route.taker) }
  }
}

spec fn Gift.has_known_names(self, facts: Facts) -> Bool {
  every problem: Problem { not @has_unknown_name(facts, problem) }
}

// Whether the maps give each asset, and its loans, by its name.
spec fn Facts.are_indexed_by(self, assets: Map<Text, Asset>, loans: Map<Text, Amount>) -> Bool {
  @assets.all_distinct(asset => asset.name)
    and every name, asset in assets { asset.name == name and @assets.has(asset) }
    and every asset in @assets {
      assets.has(asset.name) and (loans.get(asset.name) else 0) == loans_on(asset, @debts)
    }
}

// Nothing is cleared unless every due is paid, and nothing is left unless every loan is cleared.
proof fn clearing_comes_last(
  fund: Amount,
  dues: [Demand],
  payments: [Amount],
  loans: [Demand],
  cleared: [Amount],
) {
  require payments.size == dues.size, cleared.size == loans.size
  require every at, paid in payments { paid <= dues[at].amount }
  require every at, part in cleared { part <= loans[at].amount }
  require payments.sum() == min(fund, dues.sum(demand => demand.amount))
  require cleared.sum() == min(fund - payments.sum(), loans.sum(demand => demand.amount))
  claim if payments.sum() < fund {
    every at, paid in payments { paid == dues[at].amount }
  }

  claim if payments.sum() == fund {
    every part in cleared { part == 0 }
  }

  claim if payments.sum() + cleared.sum() < fund {
    every at, part in cleared { part == loans[at].amount }
  }
}

// The lines have the totals and the columns of the lists that they were made from.
proof fn lines_add_up(
  lines: [GiftLine],
  demands: [Demand],
  payments: [Amount],
  cleared: [Amount],
  order: [Text],
) {
  require lines.size == demands.size == payments.size == cleared.size
  require every at, line in lines {
    line.due == demands[at].amount
      and order.find(line.ranked_in) == demands[at].rank
      and line.cleared == cleared[at]
      and line.payout.amount == payments[at] + cleared[at]
  }

  claim total_paid(lines) == payments.sum() + cleared.sum()
  claim lines.sum(line => line.due) == demands.sum(demand => demand.amount)
  claim demands_of(lines, order) == demands and lines.map(line => line.cleared) == cleared
}

// The loans to be cleared are among the debts' covered parts, so adding them up can't overflow.
proof fn loans_to_clear_fit(gifts: [Gift], lines: [DebtLine], facts: Facts) {
  require every name: Text { not is_given_twice(name, gifts) }
  require add_up_to_loans(lines, facts.debts, facts.assets)
  claim facts.total_to_clear(gifts) <= lines.sum(line => line.covered)

  loans_count_once(gifts, lines)
}

spec fn covered_by_item(gift: Gift, lines: [DebtLine]) -> Money {
  if gift.subject is :item(name) { covered_by(name, lines) } else { 0 }
}

// No covered part is among the loans of two gifts.
proof fn loans_count_once(gifts: [Gift], lines: [DebtLine]) {
  require every name: Text { not is_given_twice(name, gifts) }
  claim gifts.sum(gift => covered_by_item(gift, lines)) <= lines.sum(line => line.covered)

  if lines.last() is some(last) {
    earlier = lines[..lines.size - 1]
    loans_count_once(gifts, earlier)
    one_more_loan(gifts, earlier, last)
  }
}

proof fn one_more_loan(gifts: [Gift], lines: [DebtLine], next: DebtLine) {
  require every name: Text { not is_given_twice(name, gifts) }
  claim gifts.sum(gift => covered_by_item(gift, lines + [next]))
    == gifts.sum(gift => covered_by_item(gift, lines))
      + if next.debt.security is some(name)
          and gifts.count(gift => gift.subject == :item(name)) > 0 {
            next.covered
          } else {
            0
          }

  if not gifts.is_empty() { one_more_loan(gifts[..gifts.size - 1], lines, next) }
}
