fn equally(amount: Amount, advances: [Amount]) -> List<Amount> {
  split(amount, advances.map(advance => Stake { weight: 1, advance })).payments
}

test "an advance is added to the amount, and comes off its own part" {
  expect equally(90, [30, 0, 0]) == [10, 40, 40]
  expect equally(90, [45, 0, 0]) == [0, 45, 45]
  expect split(70, [Stake { weight: 2, advance: 5 }, Stake { weight: 1, advance: 15 }]).payments
    == [55, 15]
}

test "a stake whose advance is more than its part drops out, and pays nothing back" {
  expect equally(30, [60, 0, 0]) == [0, 15, 15]
  expect equally(30, [60, 10, 0]) == [0, 10, 20]
  expect equally(0, [60, 10, 20]) == [0, 0, 0]
}

test "one stake that drops out can take another with it" {
  expect equally(10, [100, 30, 4, 0]) == [0, 0, 3, 7]
}

test "a stake that takes no part hasn't dropped out" {
  stakes = [Stake { weight: 1, advance: 60 }, no_stake, Stake { weight: 1, advance: 0 }]
  expect split(30, stakes) == Division { payments: [0, 0, 30], dropped_out: [true, false, false] }
}

test "nobody drops out if an odd cent makes up the advance" {
  stakes = [
    Stake { weight: 1, advance: 0.01 },
    Stake { weight: 1, advance: 0 },
    Stake { weight: 7, advance: 0 },
  ]

  // The exact parts are 0.56, 0.56 and 3.89 cents. Without the first, the second would get a cent.
  expect split(0.04, stakes)
    == Division { payments: [0, 0, 0.04], dropped_out: [false, false, false] }
  expect split(0.04, stakes[1..]).payments == [0.01, 0.03]
}

test "the largest advances and weights don't overflow" {
  most = Int.max_value()
  others = Stake { weight: most, advance: 0 }
  first = Stake { weight: each(1, most), advance: Money.units(most - 3) }
  expect split(0.03, [first, others, others]).payments == [0, 0.02, 0.01]
}
