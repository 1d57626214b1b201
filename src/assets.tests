import ./money { Money }

test "an asset that's gone adds nothing to the estate" {
  laptop = Asset { name: "laptop", value: 900, is_gone: true }
  expect estate_value([Asset { name: "savings", value: 10.05 }, laptop]) == 10.05
}

test "an asset can't be counted twice" {
  savings = Asset { name: "savings", value: 10 }
  expect estate_value([savings, savings]) fails :asset_listed_twice("savings")
}

test "assets are refused only once their total can't be counted" {
  house = Asset { name: "house", value: Money.units(Int.max_value() - 1) }
  expect estate_value([house, Asset { name: "coin", value: 0.01 }]).units == Int.max_value()
  expect estate_value([house, Asset { name: "coin", value: 0.02 }]) fails :too_large
}
