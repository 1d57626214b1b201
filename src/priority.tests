const demands: List<Demand> = [
  Demand { rank: 2, amount: 50 },
  Demand { rank: 0, amount: 100 },
  Demand { rank: 1, amount: 30 },
  Demand { rank: 1, amount: 10 },
]

test "a fund that's large enough pays everything, and no more" {
  expect pay(each(190, 1000), demands) == [50, 100, 30, 10]
}

test "the last rank is exhausted before the next is touched" {
  expect pay(140.01, demands) == [0.01, 100, 30, 10]
  expect pay(140.00, demands) == [0, 100, 30, 10]
  expect pay(139.99, demands) == [0, 100, 29.99, 10]
}

test "a rank that's short shares in proportion" { expect pay(120, demands) == [0, 100, 15, 5] }

test "an empty fund, an empty rank and no demands are all fine" {
  expect pay(0, demands) == [0, 0, 0, 0]
  expect pay(1, [Demand { rank: 0, amount: 0 }, Demand { rank: 3, amount: 2 }]) == [0, 1]
  expect pay(1, []).is_empty()
}
