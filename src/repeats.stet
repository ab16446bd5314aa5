// What src/counting.stet calls repeats: S(3) * S(1) + S(1) + 3 S(2) + S(3) - 3 S(4), where S(k)
// has the ways that k times one invoice makes a sum, and * the ways that two make one together.
import ./pair_table { PairTable }
import ./rows
import ./stretch { within }

// With an invoice for one in this many sums, it's quicker to add whole rows than each invoice.
const dense_ratio = 100

// How many sums' rows are added at once.
const tile = 2048

// `singles` is S(1) with a tile of zeros on each side, if that's dense.
pub type Repeats { table: read PairTable, singles: List<u8>? }

pub fn Repeats.new(table: PairTable) -> Repeats {
  size = table.pairs.size / 2 + 1
  if table.sums.size * dense_ratio < size + tile { return Repeats { table, singles: none } }

  var singles = List.filled(size + 2 * tile, u8(0))
  for single in table.singles { singles[tile + single.sum] = single.size }
  Repeats { table, singles }
}

// Sets `counts` to those of the sums from `start` on.
pub fn Repeats.list(self, start: Int, edit counts: [i32]) {
  counts.fill(0)
  for (times, weight) in [(1, 1), (2, 3), (3, 1), (4, -3)] {
    for single in within(@table.singles, start, counts.size, single => times * single.sum) {
      counts[times * single.sum - start] += i32(weight * Int(single.size))
    }
  }

  if @singles is some(singles) {
    for at in 0..counts.size by tile {
      add_by_rows(@table.sums, singles, start + at, edit counts[at..].first_items(tile))
    }
  } else {
    add_by_invoices(@table, start, edit counts)
  }
}

// Adds a copy of S(1) for each invoice, moved up by three times its amount.
simd fn add_by_rows(sums: [u32], singles: [u8], start: Int, edit counts: [i32]) {
  last = singles.size - tile  // A tile that starts at 0, or here or later, has only zeros.
  reaching = within(sums, start + tile - last + 1, last - 1, sum => 3 * Int(sum))
  for some_sums in reaching.chunks(rows.max_rows) {
    starts: List<Size> = some_sums.map(sum => start + tile - 3 * Int(sum))
    (low_bytes, high_bytes) = rows.add_rows(singles, starts, tile)
    for at, byte in low_bytes[..counts.size] { counts[at] += byte }
    if high_bytes is some(carries) {
      for at, byte in carries[..counts.size] { counts[at] += 256 * i32(byte) }
    }
  }
}

fn add_by_invoices(table: PairTable, start: Int, edit counts: [i32]) {
  sums = table.sums[..]
  var first = sums.size, end = sums.size
  for tripled in table.singles {
    least = start - 3 * Int(tripled.sum)
    while first > 0 and sums[first - 1] >= least { first -= 1 }
    while end > 0 and sums[end - 1] >= least + counts.size { end -= 1 }
    if first < end {
      add_to_each(edit counts, sums[first..end], least, tripled.size)
    }
  }
}

fn add_to_each(edit counts: [i32], sums: [u32], least: Int, more: u8) {
  for sum in sums { counts[sum - least] += more }
}
