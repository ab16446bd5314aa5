import random
import sim
import ./money { Amount, Money }

// Says how many sets of one to four invoices make each total, by adding one invoice at a time.
fn plain_counts(cents: [Int]) -> List<Int> {
  size = 4 * (cents.max() else 0) + 1
  var by_lots = List.filled(5, List.filled(size, 0))
  by_lots[0][0] = 1
  for amount in cents {
    for lots in reverse 1..=4 {
      for total in amount..size { by_lots[lots][total] += by_lots[lots - 1][total - amount] }
    }
  }

  List.filled_by(size, total => by_lots[1..].sum(counts => counts[total]))
}

fn expect_plain_counts(cents: [Int], fees: [Int], totals: [Int]) {
  amounts: List<Amount> = cents.map(amount => Amount(Money.units(amount)))
  var counter = Counter.new(PairTable.of(amounts, 1 << 20) else panic("it fits"), fees)
  for at, total in totals {
    counter.ask(total, 2 * at)
    counter.ask_with_fees(total, 2 * at + 1)
  }

  counts = plain_counts(cents)
  expect counter.answers(2 * totals.size) == totals.flat_map(total => {
    [counts.get(total) else 0, fees.sum(fee => counts.get(total + fee) else 0)]
  })
}

type FewInvoices = Int where 1 <= it <= 30

table Spread | values: Int | unit: Int {
  all_equal  | 1           | 7
  many_equal | 5           | 1
  close      | 60          | 1
  in_fours   | 20          | 4
}

test "counts every total as a plain search does" (size: FewInvoices, spread: Spread) {
  cents = List.filled_by(size, _ => (1 + Sim.below(spread.values)) * spread.unit)
  fees = Set.of(List.filled_by(Sim.below(6), _ => Sim.below(sim.one_of([10, 400])))).keys()
  expect_plain_counts(cents, fees, List.filled_by(4 * spread.values * spread.unit + 3, n => n))
}

test "counts that need two digits, and fees that need several passes" {
  var rng = random.new(1)
  cents = List.filled_by(each(150, 400, 750), _ => 1 + rng.below(20))
  expect_plain_counts(cents, [0, 1, 2, 3, 5, 8, 13], List.filled_by(82, n => n))
}

// Returns amounts whose fullest sum is 61, which `pairs` pairs make.
fn amounts_with_peak(pairs: Int) -> List<Int> {
  var cents = List<Int>(), rest = pairs
  for low in [10, 13, 21, 25, 6, 1, 30] {
    side = rest.isqrt()
    if side == 0 { break }
    cents.extend(List.filled(side, low) + List.filled(rest / side, 61 - low))
    rest %= side
  }

  table = PairTable.of(cents.map(amount => Amount(Money.units(amount))), 200) else panic("it fits")
  expect table.pairs[61] == pairs and table.pairs.all(count => count <= pairs)
  cents
}

// The largest count decides whether the tables hold half bytes, bytes or two digits.
test "counts every total, whatever the table's largest count is" {
  set_time_limit(120s)
  for peak in List.filled_by(520, n => n + 1) + [4095, 4096, 8191, 8192, 15_999, 16_000] {
    expect_plain_counts(amounts_with_peak(peak), [0, 1, 41], List.filled_by(242, n => n))
  }
}

test "more fees than a byte can count" {
  expect_plain_counts([3, 100, 101, 257], List.filled_by(600, n => n), [0, 1, 200, 460, 461])
}

test "a few invoices in a table of several windows" {
  var rng = random.new(1)
  cents = List.filled_by(12, _ => 1 + rng.below(window))
  near_sets = List.filled_by(60, n => List.filled_by(1 + n % 4, _ => cents[rng.below(12)]).sum())
  expect_plain_counts(cents, [0, 25, 9000], near_sets + near_sets.map(total => max(total - 25, 0)))
}

test "totals at the edges of a window" {
  edge = window / 4
  expect_plain_counts(
    [1, edge - 1, edge, edge, edge + 1, 2 * edge, 3 * edge],
    [0, 1],
    List.filled_by(9, n => window - 4 + n),
  )
}
