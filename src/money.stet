// Exact amounts of money, and how to split one without losing a cent.

import ./problem { Problem }

// An amount in the estate's currency, to the cent.
pub type Money = Decimal(2)
pub type Amount = Money where it >= 0

pub fn total(amounts: [Amount]) -> Amount fails Problem {
  claim fails == (amounts.sum().units > Int.max_value())
  claim if succeeds { result == amounts.sum() }
  claim if fails problem { problem is :too_large }

  var sum: Amount = 0
  for amount in amounts { sum = sum.checked_add(amount) else fail :too_large }
  sum
}

pub spec fn is_too_large(sum: Money) -> Bool { sum.units > Int.max_value() }

// Splits `whole` in proportion to `weights`. Each part is rounded down, and the odd cents go to the
// parts that lost the most by that, or to the earlier of two that lost the same.
pub fn split(whole: Amount, weights: [Int]) -> List<Amount> {
  require weights.all(weight => weight >= 0), weights.any(weight => weight > 0)
  claim never panics
  claim result.size == weights.size
  claim result.sum() == whole
  claim every at, part in result { is_in_proportion(part, whole, weights[at], weights.sum()) }

  parts = whole.split_by_weights(weights) else panic("a weight is positive")
  parts.map(part => Amount(part))
}

// Whether `part` is less than a cent away from `whole * weight / all_weights`.
pub spec fn is_in_proportion(part: Money, whole: Money, weight: Int, all_weights: Int) -> Bool {
  (part.units - 1) * all_weights < whole.units * weight < (part.units + 1) * all_weights
}

// Whether `paid` is no larger a fraction of `due` than `other_paid` is of `other_due`, once a cent
// of rounding is allowed on each.
pub spec fn is_no_better_paid(
  paid: Money,
  due: Money,
  other_paid: Money,
  other_due: Money,
) -> Bool {
  (paid.units - 1) * other_due.units <= (other_paid.units + 1) * due.units
}
