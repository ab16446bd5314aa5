import random
import sim
import ./money { Amount, Money }

fn expect_plain_repeats(cents: [Int], is_dense: Bool) {
  amounts: List<Amount> = cents.map(amount => Amount(Money.units(amount)))
  table = PairTable.of(amounts, 1 << 20) else panic("it fits")
  var expected = List.filled(2 * table.pairs.size - 1, i32(0))
  for a in table.sums {
    for b in table.sums { expected[3 * a + b] += 1 }
    expected[a] += 1
    expected[2 * a] += 3
    expected[3 * a] += 1
    expected[4 * a] -= 3
  }

  repeats = Repeats(table)
  expect (repeats.singles is not none) == is_dense
  for start in [0, 1, expected.size / 2] {
    var counts = List.filled(expected.size - start, i32(7))
    repeats.list(start, edit counts)
    expect counts == expected[start..]
  }
}

test "a few invoices have the repeats that a plain loop finds" (size: u8) {
  expect_plain_repeats(List.filled_by(1 + size % 20, _ => 1 + Sim.below(40)), false)
}

test "so do many, with counts past a byte or sums in several tiles" {
  var rng = random.new(1)
  values = each(10, 3 * tile)
  expect_plain_repeats(List.filled_by(300, _ => 1 + rng.below(values)) + [1], true)
}
