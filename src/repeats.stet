// What src/counting.stet calls repeats: S(3) * S(1) + S(1) + 3 S(2) + S(3) - 3 S(4), where S(k)
// has the ways that k times one invoice makes a sum, and * the ways that two make one together.
part proofs/repeats

import ./formula { picks1, picks2 }
import ./pair_table { PairTable, Single }
import ./rows
import ./stretch { within }

// With an invoice for one in this many sums, it's quicker to add whole rows than each invoice.
const dense_ratio = 100

// How many sums' rows are added at once.
const tile = 2048

// `singles` is S(1) with a tile of zeros on each side, if that's dense.
pub type Repeats { pub readonly table: read PairTable, singles: List<u8>? }
  claim @table.is_ranked() and if @singles is some(singles) { are_padded_singles(singles, @table) }

spec fn are_padded_singles(singles: [u8], table: PairTable) -> Bool {
  singles.size == table.pairs.size / 2 + 1 + 2 * tile
    and every at, count in singles { count == picks1(table.amounts(), 1, at - tile) }
}

pub fn Repeats.new(table: PairTable) -> Repeats {
  proved require table.is_ranked()
  claim result.table == table

  size = table.pairs.size / 2 + 1
  if table.sums.size * dense_ratio < size + tile { return Repeats { table, singles: none } }

  var singles = List.filled(size + 2 * tile, u8(0))
  for done, single in table.singles {
    invariant every at, count in singles { count == multiples(table.singles[..done], 1, at - tile) }

    singles[tile + single.sum] += single.size
  }

  prove every at, count in singles { count == picks1(table.amounts(), 1, at - tile) } by {
    multiples_are_picks(table, 1, at - tile)
  }

  Repeats { table, singles }
}

// Sets `counts` to those of the sums from `start` on.
pub fn Repeats.list(self, start: Int, edit counts: [i32]) {
  claim every i, count in counts { count == formula.repeats(@table.amounts(), start + i) }

  counts.fill(0)
  if @singles is some(singles) {
    for at in 0..counts.size by tile {
      invariant every i, count in counts {
        count == if i < at { picks2(@table.amounts(), 3, 1, start + i) } else { 0 }
      }

      add_by_rows(@table, singles, start + at, edit counts[at..min(at + tile, counts.size)])
    }
  } else {
    add_by_invoices(@table, start, edit counts)
  }

  add_multiples(@table, times: 1, weight: 1, start, edit counts)
  add_multiples(@table, times: 2, weight: 3, start, edit counts)
  add_multiples(@table, times: 3, weight: 1, start, edit counts)
  add_multiples(@table, times: 4, weight: -3, start, edit counts)
}

// Adds `weight` S(times).
inline fn add_multiples(table: PairTable, times: u8, weight: Int, start: Int, edit counts: [i32]) {
  proved require table.is_ranked()
  claim every i, count in counts {
    count == (old counts)[i] + weight * picks1(table.amounts(), times, start + i)
  }

  singles = within(table.singles, start, counts.size, single => Int(times) * Int(single.sum))
  for done, single in singles {
    invariant every i, count in counts {
      count == (old counts)[i] + weight * multiples(singles[..done], times, start + i)
    }

    counts[Int(times) * single.sum - start] += i32(weight * Int(single.size))
  }

  prove every i in 0..counts.size {
    multiples(singles, times, start + i) == picks1(table.amounts(), times, start + i)
  } by {
    multiples_are_picks(table, times, start + i)
  }
}

// Adds a copy of S(1) for each invoice, moved up by three times its amount.
simd fn add_by_rows(table: PairTable, singles: [u8], start: Int, edit counts: [i32]) {
  proved require table.is_ranked(), are_padded_singles(singles, table), counts.size <= tile
  claim every i, count in counts {
    count == (old counts)[i] + picks2(table.amounts(), 3, 1, start + i)
  }

  last = singles.size - tile  // A tile that starts at 0, or here or later, has only zeros.
  reaching = within(table.sums, start + tile - last + 1, last - 1, sum => 3 * Int(sum))
  for first in 0..reaching.size by rows.max_rows {
    invariant every i, count in counts {
      count
        == (old counts)[i]
          + tripled(reaching[..min(first, reaching.size)], table.amounts(), start + i)
    }

    end = min(first + rows.max_rows, reaching.size)
    prove reaching[..end] == reaching[..first] + reaching[first..end]
    starts: List<Size> = reaching[first..end].map(sum => start + tile - 3 * Int(sum))
    add_columns(singles, starts, edit counts)
    prove every i in 0..counts.size {
      rows.column(singles, starts, i) == tripled(reaching[first..end], table.amounts(), start + i)
    } by {
      columns_are_tripled(table, singles, reaching[first..end], starts, start, i)
    }
  }

  prove every i in 0..counts.size {
    tripled(reaching, table.amounts(), start + i) == picks2(table.amounts(), 3, 1, start + i)
  } by {
    only_some_reach(table, reaching, start + tile - last + 1, start + tile, start + i)
  }
}

inline fn add_columns(bytes: [u8], starts: [Size], edit counts: [i32]) {
  proved require counts.size <= tile
  claim every i, count in counts { count == (old counts)[i] + rows.column(bytes, starts, i) }

  (low_bytes, high_bytes) = rows.add_rows(bytes, starts, tile)
  for at, byte in low_bytes[..counts.size] { counts[at] += byte }
  if high_bytes is some(carries) {
    for at, byte in carries[..counts.size] { counts[at] += 256 * i32(byte) }
  }
}

fn add_by_invoices(table: PairTable, start: Int, edit counts: [i32]) {
  proved require table.is_ranked()
  claim every i, count in counts {
    count == (old counts)[i] + picks2(table.amounts(), 3, 1, start + i)
  }

  sums = table.sums[..]
  var first = sums.size, end = sums.size
  for done, single in table.singles {
    invariant if table.singles.get(done) is some(next) {
      (every rank in first..sums.size { sums[rank] >= start - 3 * next.sum })
        and every rank in end..sums.size { sums[rank] >= start - 3 * next.sum + counts.size }
    }

    invariant every i, count in counts {
      count == (old counts)[i] + tripled_runs(table.singles[..done], table.amounts(), start + i)
    }

    least = start - 3 * Int(single.sum)
    first = count_below(sums, first, least)
    end = count_below(sums, end, least + counts.size)
    prove first <= end
    prove every i in 0..counts.size {
      sums[first..end].count(sum => sum == least + i) == picks1(table.amounts(), 1, least + i)
    } by {
      stretch_has_all(sums, first, end, least + i)
    }

    add_to_each(edit counts, sums[first..end], least, single.size)
  }

  prove every i in 0..counts.size {
    tripled_runs(table.singles, table.amounts(), start + i)
      == picks2(table.amounts(), 3, 1, start + i)
  } by {
    all_runs_tripled(table, start + i)
  }
}

// Counts the sums below `limit`, of which there are known to be at most `most`.
inline fn count_below(sums: [u32], most: Size, limit: Int) -> Size {
  proved require sums.sorted((a, b) => a < b),
    most <= sums.size,
    every rank in most..sums.size { sums[rank] >= limit }
  claim result <= most and every rank, sum in sums { (rank < result) == (sum < limit) }

  var count = most
  while count > 0 and sums[count - 1] >= limit { count -= 1 }
  count
}

fn add_to_each(edit counts: [i32], sums: [u32], least: Int, more: u8) {
  claim every i, count in counts {
    count == (old counts)[i] + more * sums.count(sum => sum == least + i)
  }

  for sum in sums { counts[sum - least] += more }
}
