// The vector kernel for tables that say how many parts make each sum. To count the ways that a part
// from each of two tables makes a total, it walks up one and down the other, and adds up
// `low[sum] * high[total - sum]`, a row of 64 sums at a time.
part proofs/products

import masks
import ./rows {
  Lanes, add_rows, difference, empty_lanes, is_within, lane_sum, masked, max_run, row, row_at,
  with_row,
}
import ./stretch { within }

pub spec fn count_at(table: [Int], sum: Int) -> Int { table.get(sum) else 0 }

// The ways to make `total` from a sum of `low` in `start..end`, and a sum of `high`.
pub spec fn dot(low: [Int], high: [Int], total: Int, start: Int, end: Int) -> Int {
  decreases max(end - start, 0)

  if end <= start { return 0 }
  dot(low, high, total, start, end - 1) + count_at(low, end - 1) * count_at(high, total - (end - 1))
}

// A batch of totals is compared this many sums at a time.
pub const step = 2 * row

// How many totals share each load from the low table.
pub const batch = 8

// Where fewer than one sum in this many has a count, it's quicker to visit just those that do.
const sparse_ratio = 95

// The sums with positive counts and with negative ones, each repeated that many times.
data Listed { added: List<u32> = [], removed: List<u32> = [] }

// `counts` ends with a row of padding. `listed` has the same counts again, if there are few.
pub type Low { pub readonly counts: List<i8>, listed: Listed? }
  claim if @listed is some(listed) { listed.has_counts(@counts, @counts.size) }

pub spec fn Low.table(self) -> [Int] { @counts.map(count => Int(count)) }

pub inline fn Low.new<T: Plain>(items: [T], count_of: fn(T) -> i8) -> Low {
  claim result.counts.size == items.size + row
  claim every at, count in result.counts {
    count == if at < items.size { count_of(items[at]) } else { 0 }
  }

  var counts = List.filled(items.size + row, i8(0))
  edit known = counts[..items.size]
  for at, item in items { known[at] = count_of(item) }
  Low { listed: list_sums(counts), counts }
}

pub fn Low.is_listed(self) -> Bool { @listed is not none }

simd fn list_sums(counts: [i8]) -> Listed? {
  proved require every at, count in counts { at < counts.size - row or count == 0 }
  claim if result is some(listed) { listed.has_counts(counts, counts.size) }

  var listed = Listed {}
  spec var next = 0
  for start in 0..counts.size - row by row {
    block = row_at(counts, start)
    var filled = masks.bitmask_x64(k => block[k] != 0)
    while filled != 0 {
      invariant 0 <= next <= start + row and listed.has_counts(counts, next)
      invariant every k in 0..row {
        if has_bit(filled, k) { next <= start + k }
      }

      invariant every at, count in counts {
        if next <= at < start + row and count != 0 { has_bit(filled, at - start) }
      }

      sum = start + masks.first_set_bit(filled)
      push_repeats(edit listed.added, u32(sum), counts[sum])
      push_repeats(edit listed.removed, u32(sum), -Int(counts[sum]))
      spec next = sum + 1
      filled = masks.clear_first_set_bit(filled)
    }

    if (listed.added.size + listed.removed.size) * sparse_ratio > counts.size { return none }
  }

  listed
}

inline fn push_repeats(edit sums: List<u32>, sum: u32, times: Int) {
  proved require sums.sorted((a, b) => a < b), every listed in sums { listed <= sum }
  claim sums.sorted((a, b) => a < b) and every listed in sums { listed <= sum }
  claim every other: Int {
    repeats_of(sums, other)
      == repeats_of(old sums, other) + if other == sum { max(times, 0) } else { 0 }
  }

  for done in 0..max(times, 0) {
    invariant every other: Int {
      repeats_of(sums, other) == repeats_of(old sums, other) + if other == sum { done } else { 0 }
    }

    sums.push(sum)
  }
}

// The processor multiplies signed bytes by unsigned ones, so each count here is stored with `bias`
// added. They're in falling order of sum, from `top`, and end with at least a step of padding.
pub type High { biased: List<u8>, bias: u8, top: Int, is_packed: Bool = false }
  claim -1 <= @top < @biased.size
  claim if @is_packed {
    every at in row..=@top { @biased[at - row] / 16 == @biased[at] % 16 }
  }

pub spec fn High.table(self) -> [Int] {
  opaque

  claim result.size == @top + 1
  claim every sum, count in result {
    count + @bias == if @is_packed { @biased[@top - sum] % 16 } else { @biased[@top - sum] }
  }

  range_list(0, @top + 1).map(sum => {
    byte = Int(@biased.get(@top - sum) else 0)
    (if @is_packed { byte % 16 } else { byte }) - @bias
  })
}

// Has the sums up to `top`, which may be past the end of `counts`.
pub inline fn High.new<T: Plain>(counts: [T], top: Size, bias: u8, biased_of: fn(T) -> u8) -> High {
  require counts.size <= top + 1
  claim result.table().size == top + 1
  claim every sum, count in result.table() {
    count == if sum < counts.size { biased_of(counts[sum]) - bias } else { 0 }
  }

  var biased = List.filled(top + 1 + rows.stretch, bias)
  edit known = biased[top + 1 - counts.size..][..counts.size]
  for at in 0..counts.size { known[at] = biased_of(counts[counts.size - 1 - at]) }
  High { biased, bias, top }
}

// Adds the table to itself: each sum gets the counts that are each of `offsets` above it, and the
// table gets shorter by the largest offset. Returns the low bytes of the new counts, and their high
// bytes unless those are all 0.
pub fn High.folded(self, offsets: [Size]) -> (High, High?) {
  require not @is_packed
  claim every sum in 0..@table().size - (offsets.max() else 0) {
    folded_count(@table(), offsets, sum)
      == count_at(result.0.table(), sum)
        + if result.1 is some(carries) { 256 * count_at(carries.table(), sum) } else { 0 }
  }

  bias = u8(@bias * offsets.size)
  reach = offsets.max() else 0
  top = @top - reach
  starts: List<Size> = offsets.map(offset => reach - offset)
  (low_bytes, high_bytes) = add_rows(@biased, starts, top + 1)
  prove every sum in 0..=top {
    rows.column(@biased, starts, top - sum) == folded_count(@table(), offsets, sum) + bias
  } by {
    biases_add_up(self, offsets, starts, reach, sum)
  }

  (
    High { biased: low_bytes, bias, top },
    if take high_bytes is some(biased) { High { biased, bias: 0, top } } else { none },
  )
}

// Returns the counts that face the low table's, from its sum `start` on.
inline fn High.facing(self, total: Int, start: Int) -> [u8] { @biased[@top - total + start..] }

inline fn High.facing_each(self, totals: [Int; batch], start: Int, size: Size) -> [[u8]; batch] {
  claim every j in 0..batch {
    first = @top - totals[j] + start
    0 <= first <= @biased.size - size and result[j] == @biased[first..first + size]
  }

  [
    @facing(totals[0], start)[..size],
    @facing(totals[1], start)[..size],
    @facing(totals[2], start)[..size],
    @facing(totals[3], start)[..size],
    @facing(totals[4], start)[..size],
    @facing(totals[5], start)[..size],
    @facing(totals[6], start)[..size],
    @facing(totals[7], start)[..size],
  ]
}

// Adds up `low[sum] * high[total - sum]` over `start..end`, where both tables have to have those.
pub inline fn for_total(low: Low, high: High, total: Int, start: Int, end: Int) -> Int {
  proved require end <= total + 1
  claim result == dot(low.table(), high.table(), total, start, end)

  var sum = 0
  for at in start..end by max_run {
    size = min(end - at, max_run)
    sum += run_of_one(low, high, total, at, size)
  }

  sum
}

// Loads are what limit the kernel. So if every count fits in half a byte, this puts the count
// that's a row further on in the other half, and one load does for two rows.
pub simd fn High.pack(edit self) {
  require not @is_packed
  claim @table() == (old self).table()

  var least: u8 = @bias, most: u8 = @bias
  for at, count in @biased[..@top + 1] {
    invariant least <= @bias and every done in 0..at { least <= @biased[done] <= most }

    (least, most) = (min(least, count), max(most, count))
  }

  if most - least > 15 { return }

  @biased[@top + 1..].fill(least)
  spec wide = @biased
  prove every byte in wide { least <= byte <= least + 15 }
  for at in 0..@top + 1 by row {
    invariant every i, byte in @biased {
      byte == if i < at { packed(wide, i, least) } else { wide[i] }
    }

    pack_row(edit @biased[at..at + step], least)
  }

  prove every i in 0..=@top { @biased[i] == packed(wide, i, least) }
  @bias -= least
  @is_packed = true
}

spec fn packed(bytes: [u8], at: Int, least: Int) -> Int {
  (bytes.get(at) else least) - least + 16 * ((bytes.get(at + row) else least) - least)
}

inline fn pack_row(edit two: [u8], least: u8) {
  require two.size == step
  proved require every byte in two { least <= byte <= least + 15 }
  claim every i, byte in two {
    byte == if i < row { packed(old two, i, least) } else { (old two)[i] }
  }

  for k in 0..row { two[k] = (two[k] - least) | ((two[k + row] - least) << 4) }
}

// Like `for_total`, for several totals at once and over whole steps. It's quickest if the totals
// are close, and so share the cache.
pub simd fn for_totals(
  low: Low,
  high: High,
  totals: [Int; batch],
  start: Int,
  end: Int,
) -> [Int; batch] {
  require (end - start) % step == 0, not (low.is_listed() and high.is_packed)
  proved require 0 <= start <= end < 1 << 62, every total in totals { end <= total + 1 }
  claim every j in 0..batch {
    result[j] == dot(low.table(), high.table(), totals[j], start, end)
  }

  if low.listed is some(listed) {
    var sums = look_up_each(listed.added, high, totals, start, end)
    removed = look_up_each(listed.removed, high, totals, start, end)
    prove every j in 0..batch {
      sums[j] - removed[j] == dot(low.table(), high.table(), totals[j], start, end)
    } by {
      look_ups_give_dot(listed, low, high.table(), totals[j], start, end)
    }

    for j in 0..batch { sums[j] -= removed[j] }
    return sums
  }

  var sums = [0; batch]
  for at in start..end by max_run {
    invariant every j in 0..batch {
      sums[j] == dot(low.table(), high.table(), totals[j], start, min(at, end))
    }

    size = min(end - at, max_run)
    found = if high.is_packed {
      run_of_packed(low, high, totals, at, size)
    } else {
      run_of_batch(low, high, totals, at, size)
    }

    prove every j in 0..batch {
      sums[j] + found[j] == dot(low.table(), high.table(), totals[j], start, at + size)
    }

    for j in 0..batch { sums[j] += found[j] }
  }

  sums
}

// Adds up `high[total - sum]` for each of `listed` that's in `start..end`.
inline fn look_up_each(
  listed: [u32],
  high: High,
  totals: [Int; batch],
  start: Int,
  end: Int,
) -> [Int; batch] {
  proved require not high.is_packed,
    listed.sorted((a, b) => a < b),
    every total in totals { end <= total + 1 }
  claim every j in 0..batch {
    result[j] == looked_up(listed, high.table(), totals[j], start, end)
  }

  sums = within(listed, start, end - start, sum => Int(sum))
  prove every j in 0..batch {
    faced(sums, high.table(), totals[j]) == looked_up(listed, high.table(), totals[j], start, end)
  }

  [a, b, c, d] = look_up_four(sums, high, totals[..4], start, end - start)
  [e, f, g, h] = look_up_four(sums, high, totals[4..], start, end - start)
  [a, b, c, d, e, f, g, h]
}

spec fn faced(sums: [u32], high: [Int], total: Int) -> Int {
  sums.sum(sum => count_at(high, total - sum))
}

// Four totals are as many as the registers hold.
fn look_up_four(sums: [u32], high: High, totals: [Int], start: Size, size: Size) -> [Int; 4] {
  proved require not high.is_packed,
    totals.size == 4,
    every total in totals { start + size <= total + 1 }
  claim every j in 0..4 { result[j] == faced(sums, high.table(), totals[j]) }

  a = high.facing(totals[0], start)[..size]
  b = high.facing(totals[1], start)[..size]
  c = high.facing(totals[2], start)[..size]
  d = high.facing(totals[3], start)[..size]
  var w = 0, x = 0, y = 0, z = 0
  for done, sum in sums {
    invariant w == faced(sums[..done], high.table(), totals[0]) + done * high.bias
    invariant x == faced(sums[..done], high.table(), totals[1]) + done * high.bias
    invariant y == faced(sums[..done], high.table(), totals[2]) + done * high.bias
    invariant z == faced(sums[..done], high.table(), totals[3]) + done * high.bias

    at = sum - start
    w += a[at]
    x += b[at]
    y += c[at]
    z += d[at]
  }

  excess = sums.size * high.bias
  [w - excess, x - excess, y - excess, z - excess]
}

inline fn run_of_one(low: Low, high: High, total: Int, start: Int, size: Size) -> Int {
  require size <= max_run
  proved require start + size <= total + 1
  claim result == dot(low.table(), high.table(), total, start, start + size)

  (rising, facing) = (low.counts[start..][..size + row], high.facing(total, start)[..size + row])
  mask: u8 = if high.is_packed { 0x0f } else { 0xff }
  biases = [high.bias; row]
  var lanes = empty_lanes(), excess = empty_lanes(), done: Size = 0
  while done < size {
    // A lane grows by no more than its products so far, so a run ends before one can overflow.
    invariant is_within(lanes, done) and is_within(excess, done)
    invariant lane_sum(lanes, 16) - lane_sum(excess, 16)
      == dot(low.table(), high.table(), total, start, start + min(done, size))

    left = u8(min(size - done, row))
    counts = rows.first_of(row_at(rising, done), left)
    bytes = masked(row_at(facing, done), mask)

    proof next_row(
      low.table(),
      high.table(),
      total,
      start,
      start + done,
      left,
      counts,
      bytes,
      biases,
      1,
    )
    excess = with_row(excess, counts, biases, done)
    lanes = with_row(lanes, counts, bytes, done)
    done += row
  }

  difference(lanes, excess)
}

inline fn run_of_batch(
  low: Low,
  high: High,
  totals: [Int; batch],
  start: Int,
  size: Size,
) -> [Int; batch] {
  require size <= max_run
  proved require not high.is_packed,
    size % row == 0,
    every total in totals { start + size <= total + 1 }
  claim every j in 0..batch {
    result[j] == dot(low.table(), high.table(), totals[j], start, start + size)
  }

  (rising, facing) = (low.counts[start..start + size], high.facing_each(totals, start, size))
  biases = [high.bias; row]
  var lanes = [empty_lanes(); batch], excess = empty_lanes(), done: Size = 0
  while done + row <= size {
    invariant done <= size and done % row == 0 and is_within(excess, done)
    invariant every i in 0..batch {
      is_within(lanes[i], done)
        and lane_sum(lanes[i], 16) - lane_sum(excess, 16)
          == dot(low.table(), high.table(), totals[i], start, start + done)
    }

    counts = row_at(rising, done)
    excess = with_row(excess, counts, biases, done)
    for j in 0..batch {
      invariant every i in 0..j {
        is_within(lanes[i], done + row)
          and lane_sum(lanes[i], 16) - lane_sum(excess, 16)
            == dot(low.table(), high.table(), totals[i], start, start + done + row)
      }

      bytes = row_at(facing[j], done)
      proof next_row(
        low.table(),
        high.table(),
        totals[j],
        start,
        start + done,
        row,
        counts,
        bytes,
        biases,
        1,
      )
      lanes[j] = with_row(lanes[j], counts, bytes, done)
    }

    done += row
  }

  var sums = [0; batch]
  for j in 0..batch { sums[j] = difference(lanes[j], excess) }
  sums
}

inline fn run_of_packed(
  low: Low,
  high: High,
  totals: [Int; batch],
  start: Int,
  size: Size,
) -> [Int; batch] {
  require step <= size <= max_run
  proved require high.is_packed,
    size % step == 0,
    every total in totals { start + size <= total + 1 }
  claim every j in 0..batch {
    result[j] == dot(low.table(), high.table(), totals[j], start, start + size)
  }

  (rising, facing) = (low.counts[start..start + size], high.facing_each(totals, start, size - row))
  biases = [high.bias; row]
  var near = [empty_lanes(); batch], far = [empty_lanes(); batch]
  var excess = empty_lanes(), done: Size = 0
  while done + step <= size {
    invariant done <= size and done % step == 0 and is_within(excess, done)
    invariant every i in 0..batch {
      is_within(near[i], done)
        and is_within(far[i], done)
        and unpacks_to(
          near[i],
          far[i],
          excess,
          dot(low.table(), high.table(), totals[i], start, start + done),
        )
    }

    (near_counts, far_counts) = (row_at(rising, done), row_at(rising, done + row))
    excess = with_row(excess, near_counts, biases, done)
    excess = with_row(excess, far_counts, biases, done + row)
    for j in 0..batch {
      invariant every i in 0..j {
        is_within(near[i], done + row)
          and is_within(far[i], done + row)
          and unpacks_to(
            near[i],
            far[i],
            excess,
            dot(low.table(), high.table(), totals[i], start, start + done + step),
          )
      }

      both = row_at(facing[j], done)
      (near_bytes, far_bytes) = (masked(both, 0x0f), masked(both, 0xf0))
      proof halves_of_row(high, totals[j] - start - done, both, near_bytes, far_bytes)
      proof next_row(
        low.table(),
        high.table(),
        totals[j],
        start,
        start + done,
        row,
        near_counts,
        near_bytes,
        biases,
        1,
      )
      proof next_row(
        low.table(),
        high.table(),
        totals[j],
        start,
        start + done + row,
        row,
        far_counts,
        far_bytes,
        biases,
        16,
      )
      near[j] = with_row(near[j], near_counts, near_bytes, done)
      far[j] = with_row(far[j], far_counts, far_bytes, done)
    }

    done += step
  }

  var sums = [0; batch]
  for j in 0..batch {
    sums[j] = difference(near[j], excess) + difference(far[j], empty_lanes()) / 16
  }

  sums
}
