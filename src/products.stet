// The vector kernel for tables that say how many parts make each sum. To count the ways that a part
// from each of two tables makes a total, it walks up one and down the other, and adds up
// `low[sum] * high[total - sum]`, a row of 64 sums at a time.
import arrays
import hint
import masks

pub const row = 64

// How many totals share each load from the low table.
pub const batch = 8

// The lanes are emptied into an Int after this many sums, which is before one could overflow.
const max_run = 1 << 19

// Where fewer than one sum in this many has a count, it's quicker to visit just those that do.
const sparse_ratio = 50

// The sums with positive counts and with negative ones, each repeated that many times.
data Listed { added: List<u32> = [], removed: List<u32> = [] }

// `counts` ends with a row of padding. `listed` has the same counts again, if there are few.
pub type Low { counts: List<i8>, listed: Listed? }

pub fn Low.new(take counts: List<i8>) -> Low {
  counts.reserve_exact(row)
  counts.grow_by(row, 0)
  Low { listed: list_sums(counts), counts }
}

simd fn list_sums(counts: [i8]) -> Listed? {
  var listed = Listed {}
  for start in 0..counts.size - row by row {
    block = row_at(counts, start)
    var filled = masks.bitmask_x64(k => block[k] != 0)
    while filled != 0 {
      sum = start + masks.first_set_bit(filled)
      for _ in 0..counts[sum] { listed.added.push(u32(sum)) }
      for _ in counts[sum]..0 { listed.removed.push(u32(sum)) }
      filled = masks.clear_first_set_bit(filled)
    }

    if (listed.added.size + listed.removed.size) * sparse_ratio > counts.size { return none }
  }

  listed
}

// The processor multiplies signed bytes by unsigned ones, so each count here is stored with `bias`
// added. They're in falling order of sum, from `top`, and end with a row of padding.
pub type High { biased: List<u8>, bias: u8, top: Int }

pub fn High.new(take biased: List<u8>, bias: u8) -> High {
  top = biased.size - 1
  biased.reverse()
  biased.reserve_exact(row)
  biased.grow_by(row, 0)
  High { biased, bias, top }
}

// Returns the counts that face the low table's, from its sum `start` on.
inline fn High.facing(self, total: Int, start: Int) -> [u8] { @biased[@top - total + start..] }

// Adds up `low[sum] * high[total - sum]` over `start..end`, where both tables have to have those.
pub inline fn for_total(low: Low, high: High, total: Int, start: Int, end: Int) -> Int {
  var sum = 0
  for at in start..end by max_run {
    sum += run_of_one(low.counts[at..], high.facing(total, at), high.bias, min(end - at, max_run))
  }

  sum
}

// The same for several totals at once. It's quickest if they're close, and so share the cache.
pub simd fn for_totals(
  low: Low,
  high: High,
  totals: [Int; batch],
  start: Int,
  end: Int,
) -> [Int; batch] {
  if low.listed is some(listed) {
    added = look_up_each(listed.added, high, totals, start, end)
    removed = look_up_each(listed.removed, high, totals, start, end)
    return arrays.filled_by(j => added[j] - removed[j])
  }

  var sums = [0; batch], at = start
  while at + row <= end {
    size = min(end - at, max_run) / row * row
    found = run_of_batch(low.counts[at..at + size], high, totals, at)
    for j in 0..batch { sums[j] += found[j] }
    at += size
  }

  for j in 0..batch { sums[j] += for_total(low, high, totals[j], at, end) }
  sums
}

// Adds up `high[total - sum]` for each of `listed` that's in `start..end`.
inline fn look_up_each(
  listed: [u32],
  high: High,
  totals: [Int; batch],
  start: Int,
  end: Int,
) -> [Int; batch] {
  rest = listed[listed.partition_point(sum => sum < start)..]
  within = rest[..rest.partition_point(sum => sum < end)]
  [a, b, c, d] = look_up_four(within, high, totals[..4], start, end - start)
  [e, f, g, h] = look_up_four(within, high, totals[4..], start, end - start)
  [a, b, c, d, e, f, g, h]
}

// Four totals are as many as the registers hold.
fn look_up_four(sums: [u32], high: High, totals: [Int], start: Size, size: Size) -> [Int; 4] {
  hint.no_inline()
  a = high.facing(totals[0], start)[..size]
  b = high.facing(totals[1], start)[..size]
  c = high.facing(totals[2], start)[..size]
  d = high.facing(totals[3], start)[..size]
  var w = 0, x = 0, y = 0, z = 0
  for sum in sums {
    at = sum - start
    w += a[at]
    x += b[at]
    y += c[at]
    z += d[at]
  }

  excess = sums.size * high.bias
  [w - excess, x - excess, y - excess, z - excess]
}

type Lanes = [i32; 16]

// Whether the lanes are no larger than the products of `done` pairs of bytes can make them.
spec fn is_within(lanes: Lanes, done: Int) -> Bool {
  every k in 0..16 { -done * 2040 <= lanes[k] <= done * 2040 }
}

// Adds four products to each lane, which is one instruction on recent processors.
inline fn with_row(lanes: Lanes, low: [i8; row], high: [u8; row], done: Size) -> Lanes {
  proved require done < max_run, is_within(lanes, done)
  claim is_within(result, done + row)

  var sums = lanes
  for k in 0..16 {
    products = i32(low[4 * k]) * i32(high[4 * k])
      + i32(low[4 * k + 1]) * i32(high[4 * k + 1])
      + i32(low[4 * k + 2]) * i32(high[4 * k + 2])
      + i32(low[4 * k + 3]) * i32(high[4 * k + 3])

    // This never wraps. A plain + would keep its guard, as a build doesn't search for the proof.
    prove i32.min_value() <= Int(lanes[k]) + products <= i32.max_value()
    sums[k] = lanes[k] +% products
  }

  sums
}

inline fn row_at<T: Plain>(items: [T], at: Size) -> [T; row] {
  require at + row <= items.size

  var loaded = [items[at]; row]
  for k in 0..row { loaded[k] = items[at + k] }
  loaded
}

inline fn difference(lanes: Lanes, excess: Lanes) -> Int {
  var sum = 0
  for k in 0..16 { sum += Int(lanes[k]) - Int(excess[k]) }
  sum
}

inline fn run_of_one(low: [i8], high: [u8], bias: u8, size: Size) -> Int {
  require size <= max_run, size + row <= low.size, size + row <= high.size

  var lanes: Lanes = [0; 16], excess: Lanes = [0; 16], done: Size = 0
  while done < size {
    invariant is_within(lanes, done) and is_within(excess, done)

    left = u8(min(size - done, row))
    var counts = row_at(low, done)
    for k in 0..row {
      counts[k] = if u8(k) < left { counts[k] } else { 0 }
    }

    excess = with_row(excess, counts, [bias; row], done)
    lanes = with_row(lanes, counts, row_at(high, done), done)
    done += row
  }

  difference(lanes, excess)
}

inline fn run_of_batch(low: [i8], high: High, totals: [Int; batch], start: Int) -> [Int; batch] {
  require low.size <= max_run

  facing = arrays.map(totals, total => high.facing(total, start)[..low.size])
  var lanes: [Lanes; batch] = [[0; 16]; batch], excess: Lanes = [0; 16], done: Size = 0
  while done + row <= low.size {
    invariant is_within(excess, done) and every j in 0..batch { is_within(lanes[j], done) }

    counts = row_at(low, done)
    excess = with_row(excess, counts, [high.bias; row], done)
    for j in 0..batch {
      invariant every i in 0..batch {
        is_within(lanes[i], if i < j { done + row } else { done })
      }

      lanes[j] = with_row(lanes[j], counts, row_at(facing[j], done), done)
    }

    done += row
  }

  var sums = [0; batch]
  for j in 0..batch { sums[j] = difference(lanes[j], excess) }
  sums
}
