// Pays the estate's creditors.

import ./assets { Asset, total_value }
import ./money { Amount, Money }
import ./names
import ./priority { Demand }
import ./problem { Problem }

// Something that the estate owes, including a tax or an expense. Its class is one of the rules'
// `debt_order`.
pub data Debt {
  creditor: Text,
  class: Text,
  amount: Amount,
  // The name of the asset that it's secured on.
  security: Text? = none,
}

// How much of a debt the estate pays.
pub data DebtLine {
  debt: Debt,
  // The part that its security covers. It counts in `paid`, even if a beneficiary takes it on.
  covered: Amount,
  paid: Amount,
  unpaid: Amount,
}

// Returns a line for each debt. The covered parts are paid first, and then the rest by class, in
// `order`. The fund includes the assets.
pub fn pay(fund: Amount, debts: [Debt], assets: [Asset], order: [Text]) -> List<DebtLine>
    fails Problem {
  proved require assets.all_distinct(asset => asset.name)
  proved require total_value(assets) <= fund
  claim never panics
  claim if succeeds { are_settled(result, debts, order) }
  claim if succeeds { are_covered(result, debts, assets) }
  claim if succeeds { result.all(line => line.paid >= line.covered) }
  claim if succeeds { add_up_to_loans(result, debts, assets) }
  claim if succeeds {
    result.sum(line => line.paid) == min(fund, debts.sum(debt => debt.amount))
  }

  claim if succeeds and result.sum(line => line.paid) < fund {
    result.all(line => line.unpaid == 0)
  }

  claim if fails problem { have_mistake(debts, assets, order, problem) }
  claim if succeeds {
    every problem: Problem { not have_mistake(debts, assets, order, problem) }
  }

  priority.check_order(order)

  // This refuses amounts whose sum would overflow in `priority.pay`.
  _ = money.total(debts.map(debt => debt.amount))
  ranks = debts.map(debt => priority.rank_of(debt.class, order))
  covered = covered_parts(debts, assets)
  demands = List.filled_by(debts.size, at => {
    Demand { rank: ranks[at], amount: debts[at].amount - covered[at] }
  })

  payments = priority.pay(fund - covered.sum(), demands)
  lines = List.filled_by(debts.size, at => {
    paid = covered[at] + payments[at]
    DebtLine { debt: debts[at], covered: covered[at], paid, unpaid: debts[at].amount - paid }
  })

  prove every asset in assets { covered_by(asset.name, lines) == loans_on(asset, debts) } by {
    parts_add_up(lines, debts, assets, asset, lines.size)
  }

  lines
}

// The debts on one asset use up its value in the order that they're listed.
fn covered_parts(debts: [Debt], assets: [Asset]) -> List<Amount> fails Problem {
  proved require assets.all_distinct(asset => asset.name)
  claim never panics
  claim if succeeds {
    result.size == debts.size and every at, part in result {
      part <= debts[at].amount and is_covered_part(part, debts[at], debts[..at], assets)
    }
  }

  claim if succeeds { result.sum() <= total_value(assets) }
  claim if fails problem {
    problem is :unknown_asset(name) and is_unlisted_security(name, debts, assets)
  }

  claim if succeeds {
    every name: Text { not is_unlisted_security(name, debts, assets) }
  }

  var unused = Map.of(assets, asset => (asset.name, asset.worth())), parts = List<Amount>()
  for at, debt in debts {
    invariant parts.size == at and every done, part in parts {
      part <= debts[done].amount and is_covered_part(part, debts[done], debts[..done], assets)
    }

    invariant parts.sum() + unused.values().sum() == total_value(assets)
    invariant every name: Text { unused.has(name) == assets.any(asset => asset.name == name) }
    invariant every asset in assets {
      unused[asset.name] == asset.value_in_estate() - loans_on(asset, debts[..at])
    }

    name = debt.security else {
      parts.push(0)
      continue
    }

    edit left = unused.get(name) else fail :unknown_asset(name)
    part = min(debt.amount, left)
    left -= part
    parts.push(part)
  }

  parts
}

// Adds up the covered parts on each asset that a debt names.
pub fn loans_by_asset(lines: [DebtLine]) -> Map<Text, Amount> {
  proved require not money.is_too_large(lines.sum(line => line.covered))
  claim never panics
  claim every name: Text { (result.get(name) else 0) == covered_by(name, lines) }

  var loans = Map<Text, Amount>()
  for at, line in lines {
    invariant every name: Text { (loans.get(name) else 0) == covered_by(name, lines[..at]) }

    if line.debt.security is some(name) { loans.get_or_insert(name, 0) += line.covered }
  }

  loans
}

pub spec fn covered_by(name: Text, lines: [DebtLine]) -> Money {
  lines.sum(line => if line.debt.security == name { line.covered } else { 0 })
}

// All that's secured on the asset, up to the most that it can cover.
pub spec fn loans_on(asset: Asset, debts: [Debt]) -> Money {
  secured = debts.sum(debt => if debt.security == asset.name { debt.amount } else { 0 })
  min(secured, asset.value_in_estate())
}

// Whether each debt is covered as far as the earlier ones leave any of its security's value.
pub spec fn are_covered(lines: [DebtLine], debts: [Debt], assets: [Asset]) -> Bool {
  lines.size == debts.size and every at, line in lines {
    line.debt == debts[at] and is_covered_part(line.covered, debts[at], debts[..at], assets)
  }
}

spec fn is_covered_part(part: Amount, debt: Debt, earlier: [Debt], assets: [Asset]) -> Bool {
  name = debt.security else return part == 0
  any asset in assets {
    asset.name == name
      and part == min(debt.amount, asset.value_in_estate() - loans_on(asset, earlier))
  }
}

// Whether the covered parts on each asset add up to its loans.
pub spec fn add_up_to_loans(lines: [DebtLine], debts: [Debt], assets: [Asset]) -> Bool {
  every asset in assets { covered_by(asset.name, lines) == loans_on(asset, debts) }
}

proof fn parts_add_up(lines: [DebtLine], debts: [Debt], assets: [Asset], asset: Asset, count: Int) {
  require assets.all_distinct(other => other.name), assets.has(asset)
  require are_covered(lines, debts, assets), 0 <= count <= lines.size
  claim covered_by(asset.name, lines[..count]) == loans_on(asset, debts[..count])

  if count > 0 { parts_add_up(lines, debts, assets, asset, count - 1) }
}

// Whether there's a line for each debt. Beyond the covered parts, a class is paid nothing while an
// earlier one is short, and the debts of one class are paid in proportion.
pub spec fn are_settled(lines: [DebtLine], debts: [Debt], order: [Text]) -> Bool {
  lines.size == debts.size
    and every at, line in lines {
      line.debt == debts[at] and line.paid + line.unpaid == line.debt.amount
    }
    and every line in lines {
      every other in lines {
        if line.unpaid > 0 and priority.outranks(line.debt.class, other.debt.class, order) {
          other.paid == other.covered
        }
      }
    }
    and every line in lines {
      every other in lines {
        if line.debt.class == other.debt.class {
          money.is_no_better_paid(
            line.paid - line.covered,
            line.debt.amount - line.covered,
            other.paid - other.covered,
            other.debt.amount - other.covered,
          )
        }
      }
    }
}

// Whether `problem` is true of the debts or of their order.
pub spec fn have_mistake(debts: [Debt], assets: [Asset], order: [Text], problem: Problem) -> Bool {
  match problem {
    :class_listed_twice(class) => names.is_repeated(class, order)
    :unknown_class(class) => not order.has(class) and any debt in debts { debt.class == class }
    :unknown_asset(name) => is_unlisted_security(name, debts, assets)
    :too_large => money.is_too_large(debts.sum(debt => debt.amount))
    else => false
  }
}

spec fn is_unlisted_security(name: Text, debts: [Debt], assets: [Asset]) -> Bool {
  any debt in debts { debt.security == name } and every asset in assets { asset.name != name }
}
