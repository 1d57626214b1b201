// Whole cases in which cash replaces an item that's gone.

import ./helpers { cash, debt, estate_of, item, receipts, received, usual_rules }
import /estate { Estate, distribute }
import /src/assets { Asset }
import /src/money { Amount }
import /src/rules { CashRank, Rules }

// Sam's rack is still there, and Tom's oscilloscope is gone.
fn equipment_and(savings: Amount) -> Estate {
  var case = estate_of(savings)
  case.assets.push(Asset { name: "rack", value: 3000 })
  case.assets.push(Asset { name: "oscilloscope", value: 5000, is_gone: true })
  case.gifts = [item("rack", "Sam"), item("oscilloscope", "Tom"), cash(3000, "Fund")]
  case
}

fn replacing(rank: CashRank, gift_order: List<Text> = ["item", "cash"]) -> Rules {
  Rules { ..usual_rules(), gift_order, gone_items: :cash_instead(rank) }
}

test "replacement cash that ranks with the cash gifts spares the equipment" {
  case = equipment_and(1000)
  result = distribute(case, replacing(:in_class("cash")))
  expect receipts(result.beneficiaries) == "Sam 3000.00, Tom 625.00, Fund 375.00"
  expect result.gifts[0].is_in_kind
  expect result.gifts.map(line => line.ranked_in) == ["item", "cash", "cash"]
  expect result.gifts.map(line => line.gift) == case.gifts
}

test "replacement cash in the gift's own class is reduced with the equipment" {
  result = distribute(equipment_and(1000), replacing(:own_class))
  expect receipts(result.beneficiaries) == "Sam 1500.00, Tom 2500.00, Fund 0.00"
  expect not result.gifts[0].is_in_kind and result.gifts[1].ranked_in == "item"
}

test "replacement cash in the last class is the first gift to be reduced" {
  rules = replacing(:in_class("replacement"), ["item", "cash", "replacement"])
  var case = equipment_and(5000)
  debt_free = distribute(case, rules)
  expect receipts(debt_free.beneficiaries) == "Sam 3000.00, Tom 2000.00, Fund 3000.00"
  expect debt_free.gifts[0].is_in_kind

  case.debts.push(debt(6000))
  indebted = distribute(case, rules)
  expect receipts(indebted.beneficiaries) == "Sam 2000.00, Tom 0.00, Fund 0.00"
  expect not indebted.gifts[0].is_in_kind
}

test "the class of replacement cash is checked even if nothing is gone" {
  var case = equipment_and(1000)
  case.assets[2].is_gone = false
  rules = replacing(:in_class("legacies"))
  expect received(case, rules) fails :unknown_class("legacies")
  expect received(estate_of(0), rules) fails :unknown_class("legacies")
}
