// Whole cases in which an odd cent decides more than an amount.

import ./helpers { debt, estate_of, item, owners_rules, received, share }
import /estate { distribute }
import /src/assets { Asset }
import /src/money { Amount }
import /src/rules { Rules }

test "a last cent has no heir only if the share that fails is listed first" {
  rules = Rules { ..owners_rules(), failed_shares: :to_heirs_at_law }
  expect received(estate_of(0.01, [share("Sam"), share("Pat")]), rules) == "Sam 0.01"
  expect received(estate_of(0.01, [share("Pat"), share("Sam")]), rules) fails :no_heir(0.01)
}

fn expect_reductions(owed: Amount, reductions: List<Amount>, is_laptop_in_kind: Bool) {
  var case = estate_of(0, [share("Ann")])
  case.assets = [
    Asset { name: "rack", value: 6000 },
    Asset { name: "van", value: 6000 },
    Asset { name: "laptop", value: 2000 },
  ]

  case.debts = [debt(owed)]
  case.gifts = [item("rack", "Ann"), item("van", "Sam"), item("laptop", "Tom")]
  lines = distribute(case, owners_rules()).gifts
  expect lines.map(line => line.reduction) == reductions
  expect lines[2].is_in_kind == is_laptop_in_kind
}

test "a larger debt can spare an item that a smaller one doesn't" {
  expect_reductions(0.02, [0.01, 0.01, 0], is_laptop_in_kind: true)
  expect_reductions(0.03, [0.01, 0.01, 0.01], is_laptop_in_kind: false)
  expect_reductions(0.04, [0.02, 0.02, 0], is_laptop_in_kind: true)
}
