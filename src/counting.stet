// Counts the sets of up to four of one buyer's invoices that make each of many totals, without
// visiting any set.
//
// Three lots are a single and a pair, and four are two pairs, so it compares the table of singles
// and pairs with itself. That meets each set several times, and also meets parts that share an
// invoice. With S(k) for the ways that k times one invoice makes a sum, and * for the ways that two
// tables make one together, inclusion and exclusion give
//
//   parts    = pairs + S(1) - S(2)
//   repeats  = S(3) * S(1) + S(1) + 3 S(2) + S(3) - 3 S(4)
//   6 sets[t] = (parts * parts)[t] + 4 parts[t] - 3 parts[t / 2] + 2 repeats[t]
//
// where t / 2 only counts if t is even. Nearly all the work is in `parts * parts`.
import sorted/numbers
import ./pair_table { Count, PairTable }
import ./products { High, Low, batch, step }
import ./repeats { Repeats }
import ./rows
import ./stretch { within }

// A total in units, and the number of the answer that its count belongs to. They share a word, for
// the vector sort.
type Probe = u64

fn probe_of(total: u32, answer: Size) -> Probe { (u64(total) << 32) | u32(answer) }
fn total_of(probe: Probe) -> Int { Int(probe >> 32) }
fn answer_of(probe: Probe) -> Size { Size(probe & 0xffff_ffff) }

// Totals that are each tried with every one of `offsets` added. Those rise from 0.
//
// The table can be added to itself at each offset beforehand, and then one pass does for them all.
// `fee` is what the first offset stands for, in cents. `ways` says how often each probe's totals
// are made by two parts, of which the first is the cheaper.
data Family { fee: Int, offsets: List<Size>, probes: List<Probe> = [], ways: List<Int> = [] }

// `table.pairs` holds the parts. The first family is for totals that are tried alone.
pub type Counter { table: PairTable, families: List<Family> }

// `fees` are in cents, and all differ.
pub fn Counter.new(take table: PairTable, fees: [Int]) -> Counter {
  for single in table.singles {
    table.pairs[single.sum] += i16(single.size)
    table.pairs[2 * single.sum] -= i16(single.size)
  }

  var families: List<Family> = [Family { fee: 0, offsets: [0] }]

  // A total can only be a whole number of units with two fees if they differ by a whole number.
  for _, alike in fees.sorted().group_by(fee => fee % table.unit) {
    for some_fees in alike.chunks(rows.max_rows) {
      offsets = some_fees.filter_map(fee => table.in_units(fee - some_fees[0]))
      families.push(Family { fee: some_fees[0], offsets: offsets.map(offset => Size(offset)) })
    }
  }

  Counter { table, families }
}

// Has the sets that make `cents` counted in an answer.
pub fn Counter.ask(edit self, cents: Int, answer: Size) {
  total = @table.in_units(cents) else return
  @families[0].probes.push(probe_of(total, answer))
}

// The same for `cents` plus each of the fees.
pub fn Counter.ask_with_fees(edit self, cents: Int, answer: Size) {
  for at in 1..@families.size {
    total = @table.in_units(cents + @families[at].fee) else continue
    family = if @families[at].offsets.size > 1 { at } else { 0 }
    @families[family].probes.push(probe_of(total, answer))
  }
}

// Returns the answers that are numbered below `count`.
pub fn Counter.answers(take self, count: Size) -> List<Int> {
  with_fees = @families.split_off(1)
  @families.append(with_fees.into_filtered(family => not family.probes.is_empty()))
  for edit family in @families { numbers.sort_u64s(edit family.probes) }

  var sixfold = List.filled(count, 0)
  add_corrections(@table, @families, edit sixfold)
  multiply(take @table, edit @families)
  for family in @families {
    for at, probe in family.probes { sixfold[answer_of(probe)] += 2 * family.ways[at] }
  }

  sixfold.map(sets => sets / 6)
}

// How many sums' repeats are listed at once, so that they stay in the cache.
const window = 1 << 15

// Adds every term of the formula but the products of two parts with different sums.
fn add_corrections(table: PairTable, families: [Family], edit sixfold: [Int]) {
  parts = table.pairs[..]
  end = 2 * parts.size - 1
  repeats = Repeats(table)
  var buffer = List.filled(min(window, end), i32(0))
  for start in 0..end by window {
    edit listed = buffer.first_items(end - start)
    repeats.list(start, edit listed)
    for family in families {
      for offset in family.offsets {
        for probe in within(family.probes, start, listed.size, probe => total_of(probe) + offset) {
          total = total_of(probe) + offset
          half = Int(parts[total / 2]) * (1 - total % 2)
          whole = Int(parts.get(total) else 0)
          sixfold[answer_of(probe)] += half * (half - 3)
            + 4 * whole
            + 2 * Int(listed[total - start])
        }
      }
    }
  }
}

// Finds each family's `ways`.
fn multiply(take table: PairTable, edit families: [Family]) {
  sums = Sums { least: table.singles[0].sum.round_down(step), top: table.pairs.size - 1 }
  reach = families.map(family => family.offsets.max() else 0).max() else 0
  (lows, highs) = digits_of(take table.pairs, reach)
  for edit family in families { family.ways = List.filled(family.probes.size, 0) }
  for (high_scale, high) in take highs {
    for edit family in families[1..] {
      (low_bytes, carries) = high.folded(family.offsets)
      add_family(lows, low_bytes, high_scale, sums, edit family)
      if take carries is some(high_bytes) {
        add_family(lows, high_bytes, 256 * high_scale, sums, edit family)
      }

      family.ways.parallel_chunks(4 * chunk, (first, edit ways) => {
        for (scale, low) in lows {
          add_middles(
            low,
            high,
            sums,
            scale * high_scale,
            family.offsets,
            family.probes[first..],
            edit ways,
          )
        }
      })
    }

    add_family(lows, high, high_scale, sums, edit families[0])
  }
}

// How many probes a core takes at a time.
const chunk = 32 * batch

fn add_family(
  lows: [(Int, Low)],
  take high: High,
  high_scale: Int,
  sums: Sums,
  edit family: Family,
) {
  // A low table that's listed looks up whole bytes, so it goes before the high one is packed.
  for is_listed in [true, false] {
    if not is_listed and lows.any(((_, low)) => not low.is_listed()) { high.pack() }
    for (scale, low) in lows {
      if low.is_listed() != is_listed { continue }
      family.ways.parallel_chunks(chunk, (first, edit ways) => {
        add_halves(low, high, sums, scale * high_scale, family.probes[first..], edit ways)
      })
    }
  }
}

// The kernel multiplies bytes, so larger counts are cut into two digits, each with what it's worth.
// The high tables have `reach` more sums, for the offsets.
simd fn digits_of(take parts: List<Count>, reach: Size) -> (List<(Int, Low)>, List<(Int, High)>) {
  var most: i16 = 0
  for count in parts { most = max(most, count) }

  size = parts.size
  top = size - 1 + reach
  low = Low.new(parts, count => i8(min(count, count & 127)))
  if most <= 127 {
    drop(parts)  // The high table can have its memory.
    high = High.new(low.counts[..size], top, 1, count => u8(i16(count) + 1))
    return ([(1, low)], [(1, high)])
  }

  var highs: List<(Int, High)> = [(1, High.new(parts, top, 1, count => u8((count + 1) & 255)))]
  if most + 1 > 255 {
    highs.push((256, High.new(parts, top, 0, count => u8((count + 1) >> 8))))
  }

  ([(1, low), (128, Low.new(parts, count => i8(max(count, 0) >> 7)))], highs)
}

// The least and the greatest sum that a part can have.
data Sums { least: Int, top: Int }

// The cheaper of two parts that make `total` has a sum in `first(total)..half(total)`.
fn Sums.first(self, total: Int) -> Int { max(@least, total - @top) }
fn half(total: Int) -> Int { (total + 1) / 2 }

// Adds the products of the parts below half of each probe's total.
simd fn add_halves(
  low: Low,
  high: High,
  sums: Sums,
  scale: Int,
  probes: [Probe],
  edit ways: [Int],
) {
  for at in 0..ways.size by batch {
    count = min(ways.size - at, batch)
    var totals = [0; batch]
    for j in 0..batch { totals[j] = total_of(probes[at + min(j, count - 1)]) }

    // The totals rise, so they all need the sums from the last one's first to the first one's half.
    start = sums.first(totals[batch - 1]).round_up(step)
    end = max(start, half(totals[0]).round_down(step))
    shared = if start < end {
      products.for_totals(low, high, totals, start, end)
    } else {
      [0; batch]
    }

    for j in 0..count {
      total = totals[j]
      before = products.for_total(low, high, total, sums.first(total), min(start, half(total)))
      after = products.for_total(low, high, total, end, half(total))
      ways[at + j] += scale * (before + shared[j] + after)
    }
  }
}

// An offset moves a total's half up a little, and this adds the products of the parts in between.
simd fn add_middles(
  low: Low,
  high: High,
  sums: Sums,
  scale: Int,
  offsets: [Size],
  probes: [Probe],
  edit ways: [Int],
) {
  for offset in offsets[1..] {
    for at, probe in probes[..ways.size] {
      total = total_of(probe) + offset
      start = max(half(total_of(probe)), sums.first(total))
      ways[at] += scale * products.for_total(low, high, total, start, half(total))
    }
  }
}
