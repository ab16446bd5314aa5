test "counts the pairs that make each sum, in the largest unit" {
  table = PairTable.of([0.60, 0.20, 0.40, 0.20], 7) else panic("it fits")
  expect table.unit == 20 and table.positions == [1, 3, 2, 0]
  expect table.pairs == [0, 0, 1, 2, 2, 1, 0]
  expect table.in_units(240) == 12
  expect table.in_units(each(230, 260)) is none
}

test "there's no table if it would be too long, or a count too large" {
  expect PairTable.of([0.60, 0.20], 6) is none
  expect PairTable.of([0.01, 999_999_999_999_999.99], u32.max_value()) is none
  expect PairTable.of(List.filled(179, Amount(5)), 3) is not none
  expect PairTable.of(List.filled(each(180, 256), Amount(5)), 3) is none
  expect PairTable.of(List.filled(127, Amount(5)) + List.filled(127, Amount(10)), 5) is none
}
