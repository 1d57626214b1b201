// Pays the estate's creditors.

import ./money { Amount }
import ./names
import ./priority { Demand }
import ./problem { Problem }

// Something that the estate owes, including a tax or an expense. Its class is one of the rules'
// `debt_order`.
pub data Debt { creditor: Text, class: Text, amount: Amount }

// How much of a debt the estate pays.
pub data DebtLine { debt: Debt, paid: Amount, unpaid: Amount }

// Returns a line for each debt. `order` lists the classes, with the first to be paid first.
pub fn pay(fund: Amount, debts: [Debt], order: [Text]) -> List<DebtLine> fails Problem {
  claim never panics
  claim if succeeds { are_settled(result, debts, order) }
  claim if succeeds {
    result.sum(line => line.paid) == min(fund, debts.sum(debt => debt.amount))
  }

  claim if succeeds and result.sum(line => line.paid) < fund {
    result.all(line => line.unpaid == 0)
  }

  claim if fails problem { have_mistake(debts, order, problem) }
  claim if succeeds {
    every problem: Problem { not have_mistake(debts, order, problem) }
  }

  priority.check_order(order)

  // This refuses amounts whose sum would overflow in `priority.pay`.
  _ = money.total(debts.map(debt => debt.amount))
  demands =
    debts.map(debt => Demand { rank: priority.rank_of(debt.class, order), amount: debt.amount })
  payments = priority.pay(fund, demands)
  List.filled_by(debts.size, at => {
    DebtLine { debt: debts[at], paid: payments[at], unpaid: debts[at].amount - payments[at] }
  })
}

// Whether there's a line for each debt, a class is paid nothing while an earlier one is short, and
// the debts of one class are paid in proportion.
pub spec fn are_settled(lines: [DebtLine], debts: [Debt], order: [Text]) -> Bool {
  lines.size == debts.size
    and every at, line in lines {
      line.debt == debts[at] and line.paid + line.unpaid == line.debt.amount
    }
    and every line in lines {
      every other in lines {
        if line.unpaid > 0 and priority.outranks(line.debt.class, other.debt.class, order) {
          other.paid == 0
        }
      }
    }
    and every line in lines {
      every other in lines {
        if line.debt.class == other.debt.class {
          money.is_no_better_paid(line.paid, line.debt.amount, other.paid, other.debt.amount)
        }
      }
    }
}

// Whether `problem` is true of the debts or of their order.
pub spec fn have_mistake(debts: [Debt], order: [Text], problem: Problem) -> Bool {
  match problem {
    :class_listed_twice(class) => names.is_repeated(class, order)
    :unknown_class(class) => not order.has(class) and any debt in debts { debt.class == class }
    :too_large => money.is_too_large(debts.sum(debt => debt.amount))
    else => false
  }
}
