import random
import sim
import ./plain

const no_limit = 1 << 40

fn expect_plain_answers(cents: [Int], totals: [Int]) {
  amounts: List<Amount> = cents.map(each_amount => Amount(Money.units(each_amount)))
  index = Index.new(amounts)
  sets = plain.every_set(cents.size).filter(set => totals.has(set.sum(at => cents[at])))
  for total in totals {
    for lots in 1..=4 {
      expected = sets.filter(set => set.size == lots and set.sum(at => cents[at]) == total)
      found = index.find(Money.units(total), lots, no_limit)
      expect found.listed.sorted() == expected
      expect found.count == expected.size
      expect index.find(Money.units(total), lots, 2)
        == Found { count: expected.size, listed: found.listed.first_items(2) }
    }
  }
}

type FewInvoices = Int where 0 <= it <= 18

table Spread | values: Int | unit: Int {
  all_equal  | 1           | 100
  many_equal | 5           | 1
  close      | 200         | 1
  same_tags  | 200         | 1 << 16
  far_apart  | 1_000_000   | 1
  largest    | 99          | 1_000_000_000_000_000
}

test "finds the sets that a plain search does" (size: FewInvoices, spread: Spread) {
  cents = List.filled_by(size, _ => (1 + Sim.below(spread.values)) * spread.unit)
  var totals: List<Int> = [0]
  for lots in 1..=5 {
    total = cents.first_items(lots).sum()
    totals.extend([total, total + 1, total * 2])
  }

  expect_plain_answers(cents, totals)
}

test "agrees with a plain search when even the singles fill several blocks" {
  var rng = random.new(1)
  expect_plain_answers(List.filled_by(56, _ => 1 + rng.below(400)), [300, 600, 750, 800, 1300])
}

test "counts the sets of 500 equal invoices without listing them" {
  found = Index.new(List.filled(500, Amount(Money.units(100)))).find(4, 4, 1)
  expect found == Found { count: 500 * 499 * 498 * 497 / 24, listed: [[0, 1, 2, 3]] }
}
