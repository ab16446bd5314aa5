// Why the products of the digits, halves and middles add up to those of the whole table.
part of multiplying

// The tables are the same, apart from any zeros at their ends.
pub spec fn agree(a: [Int], b: [Int]) -> Bool {
  every sum in 0..max(a.size, b.size) { count_at(a, sum) == count_at(b, sum) }
}

// `whole` is `base`, plus `scale` times `more`.
pub spec fn is_mix(whole: [Int], base: [Int], scale: Int, more: [Int]) -> Bool {
  every sum in 0..max(whole.size, max(base.size, more.size)) {
    count_at(whole, sum) == count_at(base, sum) + scale * count_at(more, sum)
  }
}

pub spec fn mix(base: [Int], scale: Int, more: [Int]) -> [Int] {
  opaque

  claim result.size == max(base.size, more.size) and is_mix(result, base, scale, more)

  range_list(0, max(base.size, more.size))
    .map(sum => count_at(base, sum) + scale * count_at(more, sum))
}

// The table that some digits stand for.
spec fn low_total(lows: [(Int, Low)]) -> [Int] {
  (scale, low) = lows.last() else return []
  mix(low_total(lows[..lows.size - 1]), scale, low.table())
}

spec fn high_total(highs: [(Int, High)]) -> [Int] {
  (scale, high) = highs.last() else return []
  mix(high_total(highs[..highs.size - 1]), scale, high.table())
}

spec fn Sums.lowest(self, total: Int) -> Int { max(@least, total - @top) }

// What `add_halves` adds.
spec fn halves(low: [Int], high: [Int], sums: Sums, total: Int) -> Int {
  dot(low, high, total, sums.lowest(total), (total + 1) / 2)
}

// The same for the low digits that are listed, or for those that aren't.
spec fn share(lows: [(Int, Low)], is_listed: Bool, high: [Int], sums: Sums, total: Int) -> Int {
  lows.sum(((scale, low)) => if low.is_listed() == is_listed {
    scale * halves(low.table(), high, sums, total)
  } else {
    0
  })
}

// What it adds from a folded table.
spec fn shifted_halves(low: [Int], high: [Int], sums: Sums, offsets: [Size], total: Int) -> Int {
  shifted(low, high, offsets, total, sums.lowest(total), (total + 1) / 2)
}

spec fn shifted(low: [Int], high: [Int], offsets: [Size], total: Int, start: Int, end: Int) -> Int {
  offsets.sum(offset => dot(low, high, total + offset, start, end))
}

// What `add_middles` adds.
spec fn middles(low: [Int], high: [Int], sums: Sums, offsets: [Size], total: Int) -> Int {
  offsets.sum(
    offset => dot(
      low,
      high,
      total + offset,
      max((total + 1) / 2, sums.lowest(total + offset)),
      (total + offset + 1) / 2,
    )
  )
}

spec fn with_offsets(low: [Int], high: [Int], sums: Sums, offsets: [Size], total: Int) -> Int {
  shifted_halves(low, high, sums, offsets, total) + middles(low, high, sums, offsets, total)
}

spec fn has_ways(ways: [Int], family: Family, low: [Int], high: [Int], sums: Sums) -> Bool {
  ways.size == family.probes.size and every i, probe in family.probes {
    ways[i] == with_offsets(low, high, sums, family.offsets, total_of(probe))
  }
}

pub proof fn dot_is_zero(low: [Int], high: [Int], total: Int, start: Int, end: Int) {
  require every sum in start..end { count_at(low, sum) == 0 or count_at(high, total - sum) == 0 }
  decreases max(end - start, 0)
  claim dot(low, high, total, start, end) == 0

  if start < end { dot_is_zero(low, high, total, start, end - 1) }
}

proof fn dot_of_mix(
  whole: [Int],
  base: [Int],
  scale: Int,
  more: [Int],
  other: [Int],
  total: Int,
  start: Int,
  end: Int,
) {
  require is_mix(whole, base, scale, more)
  decreases max(end - start, 0)
  claim dot(whole, other, total, start, end)
    == dot(base, other, total, start, end) + scale * dot(more, other, total, start, end)
  claim dot(other, whole, total, start, end)
    == dot(other, base, total, start, end) + scale * dot(other, more, total, start, end)

  if start < end {
    dot_of_mix(whole, base, scale, more, other, total, start, end - 1)
  }
}

proof fn three_stretches(
  low: [Int],
  high: [Int],
  total: Int,
  first: Int,
  start: Int,
  end: Int,
  last: Int,
) {
  require first <= start <= end, start == end or end <= last
  claim dot(low, high, total, first, last)
    == dot(low, high, total, first, min(start, last))
      + dot(low, high, total, start, end)
      + dot(low, high, total, end, last)
}

proof fn shares_add_up(lows: [(Int, Low)], high: [Int], sums: Sums, total: Int) {
  claim share(lows, true, high, sums, total) + share(lows, false, high, sums, total)
    == halves(low_total(lows), high, sums, total)

  if lows.last() is some((scale, low)) {
    others = lows[..lows.size - 1]
    shares_add_up(others, high, sums, total)
    dot_of_mix(
      low_total(lows),
      low_total(others),
      scale,
      low.table(),
      high,
      total,
      sums.lowest(total),
      (total + 1) / 2,
    )
  }
}

proof fn middles_of_mix(
  whole: [Int],
  base: [Int],
  scale: Int,
  more: [Int],
  other: [Int],
  sums: Sums,
  offsets: [Size],
  total: Int,
) {
  require is_mix(whole, base, scale, more)
  claim middles(whole, other, sums, offsets, total)
    == middles(base, other, sums, offsets, total)
      + scale * middles(more, other, sums, offsets, total)
  claim middles(other, whole, sums, offsets, total)
    == middles(other, base, sums, offsets, total)
      + scale * middles(other, more, sums, offsets, total)

  if offsets.last() is some(offset) {
    (others, moved) = (offsets[..offsets.size - 1], total + offset)
    (start, end) = (max((total + 1) / 2, sums.lowest(moved)), (moved + 1) / 2)
    middles_of_mix(whole, base, scale, more, other, sums, others, total)
    dot_of_mix(whole, base, scale, more, other, moved, start, end)
  }
}

proof fn shifted_of_mix(
  whole: [Int],
  base: [Int],
  scale: Int,
  more: [Int],
  low: [Int],
  offsets: [Size],
  total: Int,
  start: Int,
  end: Int,
) {
  require is_mix(whole, base, scale, more)
  claim shifted(low, whole, offsets, total, start, end)
    == shifted(low, base, offsets, total, start, end)
      + scale * shifted(low, more, offsets, total, start, end)

  if offsets.last() is some(offset) {
    others = offsets[..offsets.size - 1]
    shifted_of_mix(whole, base, scale, more, low, others, total, start, end)
    dot_of_mix(whole, base, scale, more, low, total + offset, start, end)
  }
}

proof fn add_digit(
  ways: [Int],
  earlier: [Int],
  family: Family,
  low: [Int],
  whole: [Int],
  base: [Int],
  scale: Int,
  more: [Int],
  sums: Sums,
) {
  require is_mix(whole, base, scale, more),
    has_ways(earlier, family, low, base, sums),
    ways.size == earlier.size
  require every i, probe in family.probes {
    ways[i] == earlier[i] + scale * with_offsets(low, more, sums, family.offsets, total_of(probe))
  }

  claim has_ways(ways, family, low, whole, sums)

  prove every i, probe in family.probes {
    ways[i] == with_offsets(low, whole, sums, family.offsets, total_of(probe))
  } by {
    total = total_of(probe)
    middles_of_mix(whole, base, scale, more, low, sums, family.offsets, total)
    shifted_of_mix(
      whole,
      base,
      scale,
      more,
      low,
      family.offsets,
      total,
      sums.lowest(total),
      (total + 1) / 2,
    )
  }
}

proof fn shift_one_more(
  low: [Int],
  high: [Int],
  offsets: [Size],
  total: Int,
  start: Int,
  sum: Int,
) {
  require start <= sum
  claim shifted(low, high, offsets, total, start, sum + 1)
    == shifted(low, high, offsets, total, start, sum)
      + count_at(low, sum) * products.folded_count(high, offsets, total - sum)

  if offsets.last() is some(offset) {
    others = offsets[..offsets.size - 1]
    shift_one_more(low, high, others, total, start, sum)
  }
}

proof fn folding_adds_up(
  low: [Int],
  high: [Int],
  units: [Int],
  carried: [Int],
  offsets: [Size],
  total: Int,
  start: Int,
  end: Int,
) {
  require end <= total + 1
  require every sum in 0..=total - start {
    products.folded_count(high, offsets, sum) == count_at(units, sum) + 256 * count_at(carried, sum)
  }

  decreases max(end - start, 0)
  claim shifted(low, high, offsets, total, start, end)
    == dot(low, units, total, start, end) + 256 * dot(low, carried, total, start, end)

  if start < end {
    folding_adds_up(low, high, units, carried, offsets, total, start, end - 1)
    shift_one_more(low, high, offsets, total, start, end - 1)
  }
}

proof fn agreeing_dots(low: [Int], high: [Int], parts: [Int], total: Int, start: Int, end: Int) {
  require agree(low, parts), agree(high, parts)
  decreases max(end - start, 0)
  claim dot(low, high, total, start, end) == dot(parts, parts, total, start, end)

  if start < end { agreeing_dots(low, high, parts, total, start, end - 1) }
}

// The sums that are skipped have no part, or none to go with them.
proof fn nothing_is_skipped(parts: [Int], sums: Sums, total: Int, moved: Int, end: Int) {
  require parts.size == sums.top + 1, every sum, count in parts { sum >= sums.least or count == 0 }
  require 0 <= total <= moved
  decreases max(end, 0)

  spec middle = (total + 1) / 2
  claim dot(parts, parts, moved, 0, end)
    == dot(parts, parts, moved, sums.lowest(total), min(middle, end))
      + dot(parts, parts, moved, max(middle, sums.lowest(moved)), end)

  if end > 0 { nothing_is_skipped(parts, sums, total, moved, end - 1) }
}

proof fn digits_give_ways(
  low: [Int],
  high: [Int],
  parts: [Int],
  sums: Sums,
  offsets: [Size],
  total: Int,
) {
  require agree(low, parts), agree(high, parts), total >= 0
  require parts.size == sums.top + 1, every sum, count in parts { sum >= sums.least or count == 0 }
  claim with_offsets(low, high, sums, offsets, total) == ways_with_offsets(parts, offsets, total)

  if offsets.last() is some(offset) {
    (moved, middle) = (total + offset, (total + 1) / 2)
    digits_give_ways(low, high, parts, sums, offsets[..offsets.size - 1], total)
    nothing_is_skipped(parts, sums, total, moved, (moved + 1) / 2)
    agreeing_dots(low, high, parts, moved, sums.lowest(total), middle)
    agreeing_dots(low, high, parts, moved, max(middle, sums.lowest(moved)), (moved + 1) / 2)
  }
}
