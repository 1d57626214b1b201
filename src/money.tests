test "odd cents go to the parts that lost the most by rounding, and then to the earliest" {
  expect split(1.00, [1, 1, 1]) == [0.34, 0.33, 0.33]
  expect split(1.00, [1, 2]) == [0.33, 0.67]
  expect split(0.01, [0, 1, 1]) == [0.00, 0.01, 0.00]
}

test "the largest amount is split exactly" {
  most = Int.max_value()
  parts = split(Money.units(most), [most, most])
  expect parts.map(part => part.units) == [most / 2 + 1, most / 2]
}
