// Shares out a fund that may be too small, by rank.

import ./money { Amount, Money }
import ./names
import ./problem { Problem }

// A debt's uncovered part, what a gift is due, or a gift's loans to clear. Rank 0 is paid first.
pub data Demand { rank: Size, amount: Amount }

// A class that's listed twice would have two ranks.
pub fn check_order(order: [Text]) fails Problem {
  if names.first_repeat(order) is some(class) { fail :class_listed_twice(class) }
}

pub fn rank_of(class: Text, order: [Text]) -> Size fails Problem {
  order.find(class) else fail :unknown_class(class)
}

// Whether `class` comes before `other` in `order`.
pub spec fn outranks(class: Text, other: Text, order: [Text]) -> Bool {
  order.find(class) is some(at) and order.find(other) is some(other_at) and at < other_at
}

// Returns what each demand is paid. The ranks are paid in full, in order, until one can't be. That
// rank shares what's left in proportion to its amounts, and later ranks get nothing. The amounts
// have to have a sum that fits in a Money.
pub fn pay(fund: Amount, demands: [Demand]) -> List<Amount> {
  proved require not money.is_too_large(demands.sum(demand => demand.amount))
  claim never panics
  claim result.size == demands.size
  claim result.sum() == min(fund, demands.sum(demand => demand.amount))
  claim every at, paid in result { paid <= demands[at].amount }

  // If a demand is short, every later rank is exhausted.
  claim every at, paid in result {
    every other, other_paid in result {
      if paid < demands[at].amount and demands[other].rank > demands[at].rank { other_paid == 0 }
    }
  }

  // Two demands of one rank get the same fraction of their amounts, give or take a cent each.
  claim every at, paid in result {
    every other, other_paid in result {
      if demands[other].rank == demands[at].rank {
        money.is_no_better_paid(paid, demands[at].amount, other_paid, demands[other].amount)
      }
    }
  }

  if demands.sum(demand => demand.amount) <= fund { return demands.map(demand => demand.amount) }

  var short_rank = 0
  while due_before(demands, short_rank + 1) <= fund {
    invariant due_before(demands, short_rank) <= fund
    invariant short_rank == 0 or any demand in demands { demand.rank >= short_rank }

    short_rank += 1
  }

  left = fund - due_before(demands, short_rank)
  prove left >= 0
  weights = demands.map(demand => if demand.rank == short_rank { demand.amount.units } else { 0 })
  parts = money.split(left, weights)
  prove left.units < weights.sum()
  prove every at, part in parts { part.units <= weights[at] }
  List.filled_by(demands.size, at => {
    if demands[at].rank < short_rank { demands[at].amount } else { parts[at] }
  })
}

fn due_before(demands: [Demand], rank: Int) -> Money {
  demands.sum(demand => if demand.rank < rank { demand.amount } else { 0 })
}
