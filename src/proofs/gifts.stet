// Lemmas about gifts.

part of gifts

spec fn Entitlement.is_for(self, gift: Gift, facts: Facts) -> Bool {
  @outcome == facts.outcome_for(gift)
    and @due == facts.due_for(gift)
    and @loans == facts.loans_for(gift)
}

// Whether the maps give each asset, and its loans, by its name.
spec fn Facts.are_indexed_by(self, assets: Map<Text, Asset>, loans: Map<Text, Amount>) -> Bool {
  @assets.all_distinct(asset => asset.name)
    and every name, asset in assets { asset.name == name and @assets.has(asset) }
    and every asset in @assets {
      assets.has(asset.name) and (loans.get(asset.name) else 0) == loans_on(asset, @debts)
    }
}

spec fn covered_by_item(gift: Gift, lines: [DebtLine]) -> Money {
  if gift.subject is :item(name) { covered_by(name, lines) } else { 0 }
}

// No covered part is among the loans of two gifts, so adding up their loans can't overflow.
proof fn loans_count_once(gifts: [Gift], lines: [DebtLine]) {
  require every name: Text { not is_given_twice(name, gifts) }
  claim gifts.sum(gift => covered_by_item(gift, lines)) <= lines.sum(line => line.covered)

  if lines.last() is some(last) {
    earlier = lines[..lines.size - 1]
    loans_count_once(gifts, earlier)
    one_more_loan(gifts, earlier, last)
  }
}

proof fn one_more_loan(gifts: [Gift], lines: [DebtLine], next: DebtLine) {
  require every name: Text { not is_given_twice(name, gifts) }
  claim gifts.sum(gift => covered_by_item(gift, lines + [next]))
    == gifts.sum(gift => covered_by_item(gift, lines))
      + if next.debt.security is some(name)
          and gifts.count(gift => gift.subject == :item(name)) > 0 {
            next.covered
          } else {
            0
          }

  if not gifts.is_empty() { one_more_loan(gifts[..gifts.size - 1], lines, next) }
}
