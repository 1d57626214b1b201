// Pays the estate's creditors.

import ./assets { Asset }
import ./money { Amount }
import ./names
import ./priority { Demand }
import ./problem { Problem }

// Something that the estate owes, including a tax or an expense. Its class is one of the rules'
// `debt_order`.
pub data Debt {
  creditor: Text,
  class: Text,
  amount: Amount,
  // The name of the asset that it's secured on.
  security: Text? = none,
}

// How much of a debt the estate pays.
pub data DebtLine {
  debt: Debt,
  // The part that its security covers. It counts in `paid`, even if a beneficiary takes it on.
  covered: Amount,
  paid: Amount,
  unpaid: Amount,
}

// Returns a line for each debt. The covered parts are paid first, and then the rest by class, in
// `order`. The fund includes the assets.
pub fn pay(fund: Amount, debts: [Debt], assets: [Asset], order: [Text]) -> List<DebtLine>
    fails Problem {
  claim never panics
  claim if succeeds { are_settled(result, debts, order) }
  claim if succeeds {
    result.sum(line => line.paid) == min(fund, debts.sum(debt => debt.amount))
  }

  claim if succeeds and result.sum(line => line.paid) < fund {
    result.all(line => line.unpaid == 0)
  }

  claim if fails problem { have_mistake(debts, order, problem) }
  claim if succeeds {
    every problem: Problem { not have_mistake(debts, order, problem) }
  }

  priority.check_order(order)

  // This refuses amounts whose sum would overflow in `priority.pay`.
  _ = money.total(debts.map(debt => debt.amount))
  ranks = debts.map(debt => priority.rank_of(debt.class, order))
  covered = covered_parts(debts, assets)
  demands = List.filled_by(debts.size, at => {
    Demand { rank: ranks[at], amount: debts[at].amount - covered[at] }
  })

  payments = priority.pay(fund - covered.sum(), demands)
  List.filled_by(debts.size, at => {
    paid = covered[at] + payments[at]
    DebtLine { debt: debts[at], covered: covered[at], paid, unpaid: debts[at].amount - paid }
  })
}

// The debts on one asset use up its value in the order that they're listed.
fn covered_parts(debts: [Debt], assets: [Asset]) -> List<Amount> fails Problem {
  var unused = Map.of(assets, asset => (asset.name, asset.worth())), parts = List<Amount>()
  for debt in debts {
    name = debt.security else {
      parts.push(0)
      continue
    }

    edit left = unused.get(name) else fail :unknown_asset(name)
    part = min(debt.amount, left)
    left -= part
    parts.push(part)
  }

  parts
}

// Adds up the covered parts on each asset that a debt names.
pub fn loans_by_asset(lines: [DebtLine]) -> Map<Text, Amount> {
  var loans = Map<Text, Amount>()
  for line in lines {
    if line.debt.security is some(name) { loans.get_or_insert(name, 0) += line.covered }
  }

  loans
}

// Whether there's a line for each debt, a class is paid nothing while an earlier one is short, and
// the debts of one class are paid in proportion.
pub spec fn are_settled(lines: [DebtLine], debts: [Debt], order: [Text]) -> Bool {
  lines.size == debts.size
    and every at, line in lines {
      line.debt == debts[at] and line.paid + line.unpaid == line.debt.amount
    }
    and every line in lines {
      every other in lines {
        if line.unpaid > 0 and priority.outranks(line.debt.class, other.debt.class, order) {
          other.paid == 0
        }
      }
    }
    and every line in lines {
      every other in lines {
        if line.debt.class == other.debt.class {
          money.is_no_better_paid(line.paid, line.debt.amount, other.paid, other.debt.amount)
        }
      }
    }
}

// Whether `problem` is true of the debts or of their order.
pub spec fn have_mistake(debts: [Debt], order: [Text], problem: Problem) -> Bool {
  match problem {
    :class_listed_twice(class) => names.is_repeated(class, order)
    :unknown_class(class) => not order.has(class) and any debt in debts { debt.class == class }
    :too_large => money.is_too_large(debts.sum(debt => debt.amount))
    else => false
  }
}
