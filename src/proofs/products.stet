// Lemmas about `dot`, and why the kernel works it out.
part of products

pub proof fn dot_splits(low: [Int], high: [Int], total: Int, start: Int, middle: Int, end: Int) {
  require start <= middle <= end
  decreases end - middle
  claim dot(low, high, total, start, end)
    == dot(low, high, total, start, middle) + dot(low, high, total, middle, end)

  if middle < end { dot_splits(low, high, total, start, middle, end - 1) }
}

// `counts` and `bytes` hold the `size` sums from `from` on, and each byte is `scale` times too
// large.
proof fn next_row(
  low: [Int],
  high: [Int],
  total: Int,
  start: Int,
  from: Int,
  size: Int,
  counts: [i8; row],
  bytes: [u8; row],
  biases: [u8; row],
  scale: Int,
) {
  require start <= from, 0 <= size <= row, scale == 1 or scale == 16
  require every k in 0..row {
    counts[k] == if k < size { count_at(low, from + k) } else { 0 }
  }

  require every k in 0..size {
    bytes[k] == scale * (count_at(high, total - from - k) + biases[k])
  }

  claim rows.products(counts, bytes, row) - scale * rows.products(counts, biases, row)
    == scale * dot(low, high, total, start, from + size)
      - scale * dot(low, high, total, start, from)

  prove every n in 0..=row {
    rows.products(counts, bytes, n) - scale * rows.products(counts, biases, n)
      == scale * dot(low, high, total, start, from + min(n, size))
        - scale * dot(low, high, total, start, from)
  }
}

// `listed` has the counts of the sums below `end`, and no others.
spec fn Listed.has_counts(self, counts: [i8], end: Int) -> Bool {
  @added.sorted((a, b) => a < b)
    and @removed.sorted((a, b) => a < b)
    and (every sum in @added { sum < end })
    and (every sum in @removed { sum < end })
    and every sum: Int {
      repeats_of(@added, sum) - repeats_of(@removed, sum)
        == if sum < end { counts.get(sum) else 0 } else { 0 }
    }
}

spec fn repeats_of(sums: [u32], sum: Int) -> Int { sums.count(listed => listed == sum) }

spec fn looked_up(sums: [u32], high: [Int], total: Int, start: Int, end: Int) -> Int {
  sums.sum(sum => if start <= sum < end { count_at(high, total - sum) } else { 0 })
}

proof fn look_up_one_more(sums: [u32], high: [Int], total: Int, start: Int, end: Int) {
  require start <= end
  claim looked_up(sums, high, total, start, end + 1)
    == looked_up(sums, high, total, start, end)
      + repeats_of(sums, end) * count_at(high, total - end)

  if sums.last() is some(last) {
    look_up_one_more(sums[..sums.size - 1], high, total, start, end)
  }
}

proof fn look_ups_give_dot(
  listed: Listed,
  low: Low,
  high: [Int],
  total: Int,
  start: Int,
  end: Int,
) {
  require listed.has_counts(low.counts, low.counts.size), 0 <= start, end < 1 << 62
  decreases max(end - start, 0)
  claim looked_up(listed.added, high, total, start, end)
      - looked_up(listed.removed, high, total, start, end)
    == dot(low.table(), high, total, start, end)

  if start < end {
    look_ups_give_dot(listed, low, high, total, start, end - 1)
    look_up_one_more(listed.added, high, total, start, end - 1)
    look_up_one_more(listed.removed, high, total, start, end - 1)
  }
}

// What the folded table should have for `sum`.
pub spec fn folded_count(high: [Int], offsets: [Size], sum: Int) -> Int {
  offsets.sum(offset => count_at(high, sum + offset))
}

proof fn biases_add_up(high: High, offsets: [Size], starts: [Size], reach: Int, sum: Int) {
  require not high.is_packed, starts.size == offsets.size, 0 <= sum <= high.top - reach
  require every i, offset in offsets { starts[i] == reach - offset }
  claim rows.column(high.biased, starts, high.top - reach - sum)
    == folded_count(high.table(), offsets, sum) + high.bias * offsets.size

  if offsets.size > 0 {
    biases_add_up(high, offsets[..offsets.size - 1], starts[..starts.size - 1], reach, sum)
  }
}

spec fn unpacks_to(near: Lanes, far: Lanes, excess: Lanes, sum: Int) -> Bool {
  16 * (lane_sum(near, 16) - lane_sum(excess, 16)) + lane_sum(far, 16) == 16 * sum
}

// A packed row that begins with `sum` has that row's counts, and the next row's.
proof fn halves_of_row(high: High, sum: Int, both: [u8; row], near: [u8; row], far: [u8; row]) {
  require high.is_packed, step - 1 <= sum <= high.top
  require every k in 0..row { both[k] == high.biased[high.top - sum + k] }
  require every k in 0..row { near[k] == both[k] & 0x0f and far[k] == both[k] & 0xf0 }
  claim every k in 0..row { near[k] == count_at(high.table(), sum - k) + high.bias }
  claim every k in 0..row {
    far[k] == 16 * (count_at(high.table(), sum - row - k) + high.bias)
  }
}
