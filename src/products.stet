// The vector kernel for tables that say how many parts make each sum. To count the ways that a part
// from each of two tables makes a total, it walks up one and down the other, and adds up
// `low[sum] * high[total - sum]`, a row of 64 sums at a time.
import masks
import ./rows { Lanes, add_rows, difference, is_within, masked, max_run, row, row_at, with_row }

// A batch of totals is compared this many sums at a time.
pub const step = 2 * row

// How many totals share each load from the low table.
pub const batch = 8

// Where fewer than one sum in this many has a count, it's quicker to visit just those that do.
const sparse_ratio = 95

// The sums with positive counts and with negative ones, each repeated that many times.
data Listed { added: List<u32> = [], removed: List<u32> = [] }

// `counts` ends with a row of padding. `listed` has the same counts again, if there are few.
pub type Low { pub readonly counts: List<i8>, listed: Listed? }

pub inline fn Low.new<T: Plain>(items: [T], count_of: fn(T) -> i8) -> Low {
  var counts = List.filled(items.size + row, i8(0))
  edit known = counts[..items.size]
  for at, item in items { known[at] = count_of(item) }
  Low { listed: list_sums(counts), counts }
}

pub fn Low.is_listed(self) -> Bool { @listed is not none }

simd fn list_sums(counts: [i8]) -> Listed? {
  var listed = Listed {}
  for start in 0..counts.size - row by row {
    block = row_at(counts, start)
    var filled = masks.bitmask_x64(k => block[k] != 0)
    while filled != 0 {
      sum = start + masks.first_set_bit(filled)
      for _ in 0..counts[sum] { listed.added.push(u32(sum)) }
      for _ in counts[sum]..0 { listed.removed.push(u32(sum)) }
      filled = masks.clear_first_set_bit(filled)
    }

    if (listed.added.size + listed.removed.size) * sparse_ratio > counts.size { return none }
  }

  listed
}

// The processor multiplies signed bytes by unsigned ones, so each count here is stored with `bias`
// added. They're in falling order of sum, from `top`, and end with at least a step of padding.
pub type High { biased: List<u8>, bias: u8, top: Int, is_packed: Bool = false }

// Has the sums up to `top`, which may be past the end of `counts`.
pub inline fn High.new<T: Plain>(counts: [T], top: Size, bias: u8, biased_of: fn(T) -> u8) -> High {
  require counts.size <= top + 1

  var biased = List.filled(top + 1 + rows.stretch, bias)
  edit known = biased[top + 1 - counts.size..][..counts.size]
  for at in 0..counts.size { known[at] = biased_of(counts[counts.size - 1 - at]) }
  High { biased, bias, top }
}

// Adds the table to itself: each sum gets the counts that are each of `offsets` above it, and the
// table gets shorter by the largest offset. Returns the low bytes of the new counts, and their high
// bytes unless those are all 0.
pub fn High.folded(self, offsets: [Size]) -> (High, High?) {
  require not @is_packed

  bias = u8(@bias * offsets.size)
  reach = offsets.max() else 0
  top = @top - reach
  starts: List<Size> = offsets.map(offset => reach - offset)
  (low_bytes, high_bytes) = add_rows(@biased, starts, top + 1)
  (
    High { biased: low_bytes, bias, top },
    if take high_bytes is some(biased) { High { biased, bias: 0, top } } else { none },
  )
}

// Returns the counts that face the low table's, from its sum `start` on.
inline fn High.facing(self, total: Int, start: Int) -> [u8] { @biased[@top - total + start..] }

inline fn High.facing_each(self, totals: [Int; batch], start: Int, size: Size) -> [[u8]; batch] {
  [
    @facing(totals[0], start)[..size],
    @facing(totals[1], start)[..size],
    @facing(totals[2], start)[..size],
    @facing(totals[3], start)[..size],
    @facing(totals[4], start)[..size],
    @facing(totals[5], start)[..size],
    @facing(totals[6], start)[..size],
    @facing(totals[7], start)[..size],
  ]
}

// Adds up `low[sum] * high[total - sum]` over `start..end`, where both tables have to have those.
pub inline fn for_total(low: Low, high: High, total: Int, start: Int, end: Int) -> Int {
  mask: u8 = if high.is_packed { 0x0f } else { 0xff }
  var sum = 0
  for at in start..end by max_run {
    size = min(end - at, max_run)
    sum += run_of_one(low.counts[at..], high.facing(total, at), high.bias, mask, size)
  }

  sum
}

// Loads are what limit the kernel. So if every count fits in half a byte, this puts the count
// that's a row further on in the other half, and one load does for two rows.
pub simd fn High.pack(edit self) {
  require not @is_packed

  var least: u8 = @bias, most: u8 = @bias
  for count in @biased[..@top + 1] { (least, most) = (min(least, count), max(most, count)) }
  if most - least > 15 { return }

  @biased[@top + 1..].fill(least)
  for at in 0..@top + 1 by row {
    edit two = @biased[at..][..step]
    for k in 0..row { two[k] = (two[k] - least) | ((two[k + row] - least) << 4) }
  }

  @bias -= least
  @is_packed = true
}

// Like `for_total`, for several totals at once and over whole steps. It's quickest if the totals
// are close, and so share the cache.
pub simd fn for_totals(
  low: Low,
  high: High,
  totals: [Int; batch],
  start: Int,
  end: Int,
) -> [Int; batch] {
  require (end - start) % step == 0, not (low.is_listed() and high.is_packed)

  if low.listed is some(listed) {
    var sums = look_up_each(listed.added, high, totals, start, end)
    removed = look_up_each(listed.removed, high, totals, start, end)
    for j in 0..batch { sums[j] -= removed[j] }
    return sums
  }

  var sums = [0; batch]
  for at in start..end by max_run {
    counts = low.counts[at..min(at + max_run, end)]
    found = if high.is_packed {
      run_of_packed(counts, high, totals, at)
    } else {
      run_of_batch(counts, high, totals, at)
    }

    for j in 0..batch { sums[j] += found[j] }
  }

  sums
}

// Adds up `high[total - sum]` for each of `listed` that's in `start..end`.
inline fn look_up_each(
  listed: [u32],
  high: High,
  totals: [Int; batch],
  start: Int,
  end: Int,
) -> [Int; batch] {
  rest = listed[listed.partition_point(sum => sum < start)..]
  within = rest[..rest.partition_point(sum => sum < end)]
  [a, b, c, d] = look_up_four(within, high, totals[..4], start, end - start)
  [e, f, g, h] = look_up_four(within, high, totals[4..], start, end - start)
  [a, b, c, d, e, f, g, h]
}

// Four totals are as many as the registers hold.
fn look_up_four(sums: [u32], high: High, totals: [Int], start: Size, size: Size) -> [Int; 4] {
  a = high.facing(totals[0], start)[..size]
  b = high.facing(totals[1], start)[..size]
  c = high.facing(totals[2], start)[..size]
  d = high.facing(totals[3], start)[..size]
  var w = 0, x = 0, y = 0, z = 0
  for sum in sums {
    at = sum - start
    w += a[at]
    x += b[at]
    y += c[at]
    z += d[at]
  }

  excess = sums.size * high.bias
  [w - excess, x - excess, y - excess, z - excess]
}

inline fn run_of_one(low: [i8], high: [u8], bias: u8, mask: u8, size: Size) -> Int {
  require size <= max_run, size + row <= low.size, size + row <= high.size

  var lanes: Lanes = [0; 16], excess: Lanes = [0; 16], done: Size = 0
  while done < size {
    // A lane grows by no more than its products so far, so a run ends before one can overflow.
    invariant is_within(lanes, done) and is_within(excess, done)

    left = u8(min(size - done, row))
    var counts = row_at(low, done)
    for k in 0..row {
      counts[k] = if u8(k) < left { counts[k] } else { 0 }
    }

    excess = with_row(excess, counts, [bias; row], done)
    lanes = with_row(lanes, counts, masked(row_at(high, done), mask), done)
    done += row
  }

  difference(lanes, excess)
}

inline fn run_of_batch(low: [i8], high: High, totals: [Int; batch], start: Int) -> [Int; batch] {
  require low.size <= max_run

  facing = high.facing_each(totals, start, low.size)
  var lanes: [Lanes; batch] = [[0; 16]; batch], excess: Lanes = [0; 16], done: Size = 0
  while done + row <= low.size {
    counts = row_at(low, done)
    excess = with_row(excess, counts, [high.bias; row], done)
    for j in 0..batch {
      invariant every i in 0..batch {
        is_within(lanes[i], if i < j { done + row } else { done })
      }

      lanes[j] = with_row(lanes[j], counts, row_at(facing[j], done), done)
    }

    done += row
  }

  var sums = [0; batch]
  for j in 0..batch { sums[j] = difference(lanes[j], excess) }
  sums
}

inline fn run_of_packed(low: [i8], high: High, totals: [Int; batch], start: Int) -> [Int; batch] {
  require step <= low.size <= max_run

  facing = high.facing_each(totals, start, low.size - row)
  var near: [Lanes; batch] = [[0; 16]; batch], far: [Lanes; batch] = [[0; 16]; batch]
  var excess: Lanes = [0; 16], done: Size = 0
  while done + step <= low.size {
    (near_counts, far_counts) = (row_at(low, done), row_at(low, done + row))
    excess = with_row(excess, near_counts, [high.bias; row], done)
    excess = with_row(excess, far_counts, [high.bias; row], done + row)
    for j in 0..batch {
      invariant every i in 0..batch {
        reached = if i < j { done + row } else { done }
        is_within(near[i], reached) and is_within(far[i], reached)
      }

      both = row_at(facing[j], done)
      near[j] = with_row(near[j], near_counts, masked(both, 0x0f), done)
      far[j] = with_row(far[j], far_counts, masked(both, 0xf0), done)
    }

    done += step
  }

  var sums = [0; batch]
  for j in 0..batch {
    sums[j] = difference(near[j], excess) + difference(far[j], [0; 16]) / 16
  }

  sums
}
