// Lemmas for adding up the repeats.
part of repeats

// How many of the invoices in `singles` make `total` when they're taken `times` over.
pub spec fn multiples(singles: [Single], times: Int, total: Int) -> Int {
  singles.sum(single => if times * single.sum == total { Int(single.size) } else { 0 })
}

pub proof fn multiples_are_picks(table: PairTable, times: Int, total: Int) {
  require table.is_ranked()
  claim multiples(table.singles, times, total) == picks1(table.amounts(), times, total)

  pair_table.sum_by_runs(
    table.singles,
    table.sums,
    amount => Int(times * amount == total),
    single => if times * single.sum == total { Int(single.size) } else { 0 },
  )
}

// The ways that three times one of `sums`, and any one invoice, make `total`.
spec fn tripled(sums: [u32], amounts: [Int], total: Int) -> Int {
  sums.sum(sum => picks1(amounts, 1, total - 3 * sum))
}

spec fn tripled_runs(singles: [Single], amounts: [Int], total: Int) -> Int {
  singles.sum(single => single.size * picks1(amounts, 1, total - 3 * single.sum))
}

proof fn all_runs_tripled(table: PairTable, total: Int) {
  require table.is_ranked()
  claim tripled_runs(table.singles, table.amounts(), total) == picks2(table.amounts(), 3, 1, total)

  amounts = table.amounts()
  pair_table.sum_by_runs(
    table.singles,
    table.sums,
    amount => picks1(amounts, 1, total - 3 * amount),
    single => single.size * picks1(amounts, 1, total - 3 * single.sum),
  )
}

// An invoice adds nothing if three times its amount is above the total, or too far below it.
proof fn only_some_reach(table: PairTable, reaching: [u32], low: Int, high: Int, total: Int) {
  require table.is_ranked(), low <= total - table.pairs.size / 2, total < high
  require reaching == table.sums.filter(sum => low <= 3 * sum < high)
  claim tripled(reaching, table.amounts(), total) == picks2(table.amounts(), 3, 1, total)

  prove every sum in table.sums {
    low <= 3 * sum < high or picks1(table.amounts(), 1, total - 3 * sum) == 0
  }
}

proof fn stretch_has_all(sums: [u32], first: Int, end: Int, total: Int) {
  require 0 <= first <= end <= sums.size
  require every rank, sum in sums { sum != total or first <= rank < end }
  claim sums[first..end].count(sum => sum == total) == picks1(pair_table.numbers(sums), 1, total)
}

proof fn columns_are_tripled(
  table: PairTable,
  singles: [u8],
  sums: [u32],
  starts: [Size],
  start: Int,
  at: Int,
) {
  require are_padded_singles(singles, table), 0 <= at < tile, starts.size == sums.size
  require every i, sum in sums {
    starts[i] == start + tile - 3 * sum and starts[i] < singles.size - tile
  }

  claim rows.column(singles, starts, at) == tripled(sums, table.amounts(), start + at)

  if sums.size > 0 {
    columns_are_tripled(table, singles, sums[..sums.size - 1], starts[..starts.size - 1], start, at)
  }
}
