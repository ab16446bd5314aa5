// Counts the ways that two parts make each of many totals, which is nearly all the work of
// src/counting.stet. It cuts the table into bytes for the kernel, and shares the totals among
// cores.
part proofs/multiplying

import ./pair_table { Count }
import ./probes { Family, Probe, are_families, are_rising, total_of }
import ./products { High, Low, batch, count_at, dot, step }

pub spec fn table_of(parts: [Count]) -> [Int] { parts.map(count => Int(count)) }

// The ways that two parts make `total`, of which the first is the cheaper.
pub spec fn ways_to_make(parts: [Int], total: Int) -> Int {
  dot(parts, parts, total, 0, (total + 1) / 2)
}

pub spec fn ways_with_offsets(parts: [Int], offsets: [Size], total: Int) -> Int {
  offsets.sum(offset => ways_to_make(parts, total + offset))
}

// Returns the ways for each probe of each family. No part has a sum below `least`.
pub fn multiply(take parts: List<Count>, least: u32, families: [Family]) -> List<List<Int>> {
  proved require parts.size > 0, every sum, count in parts { sum >= least or count == 0 }
  proved require are_families(families), every family in families { are_rising(family.probes) }
  claim result.size == families.size
  claim every f, family in families {
    result[f].size == family.probes.size and every i, probe in family.probes {
      result[f][i] == ways_with_offsets(table_of(old parts), family.offsets, total_of(probe))
    }
  }

  spec whole = table_of(parts)
  sums = Sums { least: Int(least).round_down(step), top: parts.size - 1 }
  (lows, highs) = digits_of(take parts, largest_offset(families))
  spec (low_table, digits) = (low_total(lows), highs)
  var ways = families.map(family => List.filled(family.probes.size, 0))
  for done, (scale, high) in take highs {
    invariant every f, family in families {
      has_ways(ways[f], family, low_table, high_total(digits[..done]), sums)
    }

    spec (before, after) = (high_total(digits[..done]), high_total(digits[..done + 1]))
    for at in 1..families.size {
      invariant every f, family in families {
        has_ways(ways[f], family, low_table, if 0 < f < at { after } else { before }, sums)
      }

      spec earlier = ways[at]
      add_folded(lows, high, scale, sums, families[at], edit ways[at])
      proof add_digit(
        ways[at],
        earlier,
        families[at],
        low_table,
        after,
        before,
        scale,
        high.table(),
        sums,
      )
    }

    spec (alone, table) = (ways[0], high.table())
    add_family(lows, high, scale, sums, families[0].probes, edit ways[0])

    proof add_digit(ways[0], alone, families[0], low_table, after, before, scale, table, sums)
  }

  prove every f, family in families {
    every i, probe in family.probes {
      ways[f][i] == ways_with_offsets(whole, family.offsets, total_of(probe))
    }
  } by {
    digits_give_ways(low_table, high_total(digits), whole, sums, family.offsets, total_of(probe))
  }

  ways
}

fn largest_offset(families: [Family]) -> Size {
  claim every family in families {
    every offset in family.offsets { offset <= result }
  }

  var largest: Size = 0
  for family in families { largest = max(largest, family.offsets.max() else 0) }
  largest
}

// Adds what one high table gives a family that has several offsets.
fn add_folded(
  lows: [(Int, Low)],
  high: High,
  high_scale: Int,
  sums: Sums,
  family: Family,
  edit ways: [Int],
) {
  proved require are_rising(family.probes),
    ways.size == family.probes.size,
    family.offsets.first() == 0
  proved require every offset in family.offsets { sums.top + offset < high.table().size }
  claim every i, probe in family.probes {
    ways[i]
      == (old ways)[i]
        + high_scale * with_offsets(
          low_total(lows),
          high.table(),
          sums,
          family.offsets,
          total_of(probe),
        )
  }

  (low_bytes, carries) = high.folded(family.offsets)
  spec units = low_bytes.table()
  spec carried: [Int] = if carries is some(bytes) { bytes.table() } else { [] }

  add_family(lows, low_bytes, high_scale, sums, family.probes, edit ways)
  if take carries is some(high_bytes) {
    add_family(lows, high_bytes, 256 * high_scale, sums, family.probes, edit ways)
  }

  prove every i, probe in family.probes {
    ways[i]
      == (old ways)[i]
        + high_scale * shifted_halves(
          low_total(lows),
          high.table(),
          sums,
          family.offsets,
          total_of(probe),
        )
  } by {
    total = total_of(probe)
    folding_adds_up(
      low_total(lows),
      high.table(),
      units,
      carried,
      family.offsets,
      total,
      sums.lowest(total),
      (total + 1) / 2,
    )
    if carried.size == 0 {
      dot_is_zero(low_total(lows), carried, total, sums.lowest(total), (total + 1) / 2)
    }
  }

  ways.parallel_chunks(4 * chunk, (first, edit some_ways) => {
    add_all_middles(
      lows,
      high,
      sums,
      high_scale,
      family.offsets,
      family.probes[first..first + some_ways.size],
      edit some_ways,
    )
  })
}

// How many probes a core takes at a time.
const chunk = 32 * batch

// Adds the products of the parts below half of each probe's total.
fn add_family(
  lows: [(Int, Low)],
  take high: High,
  high_scale: Int,
  sums: Sums,
  probes: [Probe],
  edit ways: [Int],
) {
  proved require are_rising(probes), ways.size == probes.size
  claim every i, probe in probes {
    ways[i]
      == (old ways)[i]
        + high_scale * halves(low_total(lows), (old high).table(), sums, total_of(probe))
  }

  // A low table that's listed looks up whole bytes, so it goes before the high one is packed.
  add_some_lows(lows, true, high, high_scale, sums, probes, edit ways)
  if lows.any(((_, low)) => not low.is_listed()) { high.pack() }
  add_some_lows(lows, false, high, high_scale, sums, probes, edit ways)
  prove every i, probe in probes {
    ways[i]
      == (old ways)[i] + high_scale * halves(low_total(lows), high.table(), sums, total_of(probe))
  } by {
    shares_add_up(lows, high.table(), sums, total_of(probe))
  }
}

fn add_some_lows(
  lows: [(Int, Low)],
  is_listed: Bool,
  high: High,
  high_scale: Int,
  sums: Sums,
  probes: [Probe],
  edit ways: [Int],
) {
  proved require are_rising(probes), ways.size == probes.size
  claim every i, probe in probes {
    ways[i]
      == (old ways)[i] + high_scale * share(lows, is_listed, high.table(), sums, total_of(probe))
  }

  for done, (scale, low) in lows {
    invariant every i, probe in probes {
      ways[i]
        == (old ways)[i]
          + high_scale * share(lows[..done], is_listed, high.table(), sums, total_of(probe))
    }

    if low.is_listed() == is_listed {
      add_halves_on_cores(low, high, sums, scale * high_scale, probes, edit ways)
    }
  }
}

fn add_halves_on_cores(
  low: Low,
  high: High,
  sums: Sums,
  scale: Int,
  probes: [Probe],
  edit ways: [Int],
) {
  proved require are_rising(probes), ways.size == probes.size
  claim every i, probe in probes {
    ways[i] == (old ways)[i] + scale * halves(low.table(), high.table(), sums, total_of(probe))
  }

  ways.parallel_chunks(chunk, (first, edit some_ways) => {
    add_halves(low, high, sums, scale, probes[first..first + some_ways.size], edit some_ways)
  })
}

// The kernel multiplies bytes, so larger counts are cut into two digits, each with what it's worth.
// The high tables have `reach` more sums, for the offsets.
simd fn digits_of(take parts: List<Count>, reach: Size) -> (List<(Int, Low)>, List<(Int, High)>) {
  claim agree(low_total(result.0), table_of(old parts))
  claim agree(high_total(result.1), table_of(old parts))
  claim every (_, high) in result.1 { high.table().size == old parts.size + reach }

  var most: i16 = 0
  for at, count in parts {
    invariant every done in 0..at { parts[done] <= most }

    most = max(most, count)
  }

  size = parts.size
  top = size - 1 + reach
  low = Low.new(parts, count => i8(min(count, count & 127)))

  if most <= 127 {
    drop(parts)  // The high table can have its memory.
    high = High.new(low.counts[..size], top, 1, count => u8(i16(count) + 1))
    return ([(1, low)], [(1, high)])
  }

  upper = Low.new(parts, count => i8(max(count, 0) >> 7))
  lows: List<(Int, Low)> = [(1, low), (128, upper)]
  high = High.new(parts, top, 1, count => u8((count + 1) & 255))
  if most + 1 > 255 {
    carries = High.new(parts, top, 0, count => u8((count + 1) >> 8))
    return (lows, [(1, high), (256, carries)])
  }

  (lows, [(1, high)])
}

// The least and the greatest sum that a part can have.
data Sums { least: Size, top: Size }

// The cheaper of two parts that make `total` has a sum in `first(total)..half(total)`.
fn Sums.first(self, total: Int) -> Int { max(@least, total - @top) }
fn half(total: Int) -> Int { (total + 1) / 2 }

simd fn add_halves(
  low: Low,
  high: High,
  sums: Sums,
  scale: Int,
  probes: [Probe],
  edit ways: [Int],
) {
  proved require are_rising(probes), ways.size == probes.size
  claim every i, probe in probes {
    ways[i] == (old ways)[i] + scale * halves(low.table(), high.table(), sums, total_of(probe))
  }

  for at in 0..ways.size by batch {
    count = min(ways.size - at, batch)
    var totals = [0; batch]
    for j in 0..batch { totals[j] = total_of(probes[at + min(j, count - 1)]) }

    // The totals rise, so they all need the sums from the last one's first to the first one's half.
    start = sums.first(totals[batch - 1]).round_up(step)
    end = max(start, half(totals[0]).round_down(step))
    shared = if start < end {
      products.for_totals(low, high, totals, start, end)
    } else {
      [0; batch]
    }

    for j in 0..count {
      invariant every i, probe in probes {
        ways[i]
          == (old ways)[i]
            + if i < at + j {
              scale * halves(low.table(), high.table(), sums, total_of(probe))
            } else {
              0
            }
      }

      total = totals[j]
      before = products.for_total(low, high, total, sums.first(total), min(start, half(total)))
      after = products.for_total(low, high, total, end, half(total))
      prove before + shared[j] + after == halves(low.table(), high.table(), sums, total) by {
        three_stretches(
          low.table(),
          high.table(),
          total,
          sums.lowest(total),
          start,
          end,
          (total + 1) / 2,
        )
      }

      ways[at + j] += scale * (before + shared[j] + after)
    }
  }
}

fn add_all_middles(
  lows: [(Int, Low)],
  high: High,
  sums: Sums,
  high_scale: Int,
  offsets: [Size],
  probes: [Probe],
  edit ways: [Int],
) {
  proved require ways.size == probes.size, offsets.first() == 0
  claim every i, probe in probes {
    ways[i]
      == (old ways)[i]
        + high_scale * middles(low_total(lows), high.table(), sums, offsets, total_of(probe))
  }

  for done, (scale, low) in lows {
    invariant every i, probe in probes {
      ways[i]
        == (old ways)[i]
          + high_scale * middles(
            low_total(lows[..done]),
            high.table(),
            sums,
            offsets,
            total_of(probe),
          )
    }

    add_middles(low, high, sums, scale * high_scale, offsets, probes, edit ways)
    prove every i, probe in probes {
      ways[i]
        == (old ways)[i]
          + high_scale * middles(
            low_total(lows[..done + 1]),
            high.table(),
            sums,
            offsets,
            total_of(probe),
          )
    } by {
      middles_of_mix(
        low_total(lows[..done + 1]),
        low_total(lows[..done]),
        scale,
        low.table(),
        high.table(),
        sums,
        offsets,
        total_of(probe),
      )
    }
  }
}

// An offset moves a total's half up a little, and this adds the products of the parts in between.
simd fn add_middles(
  low: Low,
  high: High,
  sums: Sums,
  scale: Int,
  offsets: [Size],
  probes: [Probe],
  edit ways: [Int],
) {
  proved require ways.size == probes.size, offsets.first() == 0
  claim every i, probe in probes {
    ways[i]
      == (old ways)[i] + scale * middles(low.table(), high.table(), sums, offsets, total_of(probe))
  }

  for done in 1..offsets.size {
    for at, next in probes {
      invariant every i, probe in probes {
        ways[i]
          == (old ways)[i]
            + scale * middles(
              low.table(),
              high.table(),
              sums,
              offsets[..done + Int(i < at)],
              total_of(probe),
            )
      }

      total = total_of(next) + offsets[done]
      start = max(half(total_of(next)), sums.first(total))
      found = products.for_total(low, high, total, start, half(total))
      ways[at] += scale * found
    }
  }
}
