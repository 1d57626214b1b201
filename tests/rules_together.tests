// Whole cases in which a loan, replacement cash and advances all play a part.

import ./helpers { debt, estate_of, item, loan, owners_rules, receipts, share }
import /estate { Distribution, distribute }
import /src/assets { Asset }
import /src/money { Amount }
import /src/rules { Rules }

// Bob is left a mortgaged flat, and Pat or else Tom a rack that's gone.
fn with_card_owed(owed: Amount) -> Distribution {
  shares = [share("Ann", advance: 10_000), share("Bob"), share("Pat", advance: 5000)]
  var case = estate_of(100_000, shares)
  case.assets.push(Asset { name: "flat", value: 120_000 })
  case.assets.push(Asset { name: "rack", value: 4000, is_gone: true })
  case.debts = [loan(50_000, "flat"), debt(owed)]
  case.gifts = [item("flat", "Bob"), item("rack", "Pat")]
  case.gifts[1].destination.substitutes = [:person("Tom")]
  rules = Rules {
    ..owners_rules(),
    loans: :estate_clears,
    gone_items: :cash_instead(:in_class("cash")),
  }

  distribute(case, rules)
}

test "a mortgage is cleared after the replacement cash, and the rest is divided with advances" {
  result = with_card_owed(6000)
  flat = result.gifts[0]
  expect flat.is_in_kind and flat.cleared == 50_000 and flat.taken_on == 0
  expect result.remainder.amount == 40_000
  expect receipts(result.beneficiaries) == "Dee 72500.00, Eli 72500.00, Tom 4000.00, Ann 15000.00"
}

test "a large debt takes the remainder, then the clearing, and then the replacement cash" {
  result = with_card_owed(98_000)
  flat = result.gifts[0]
  expect flat.is_in_kind and flat.cleared == 0 and flat.taken_on == 50_000
  expect result.gifts[1].reduction == 2000 and result.remainder.amount == 0
  expect result.remainder.shares.map(line => line.dropped_out) == [true, false, false]
  expect receipts(result.beneficiaries) == "Dee 35000.00, Eli 35000.00, Tom 2000.00, Ann 0.00"
}
