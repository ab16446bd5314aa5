// Counts the sets of up to four of one buyer's invoices that make each of many totals, without
// visiting any set.
//
// Three lots are a single and a pair, and four are two pairs, so it compares the table of singles
// and pairs with itself. That meets each set several times, and also meets parts that share an
// invoice. With S(k) for the ways that k times one invoice makes a sum, and * for the ways that two
// tables make one together, inclusion and exclusion give
//
//   parts    = pairs + S(1) - S(2)
//   repeats  = S(3) * S(1) + S(1) + 3 S(2) + S(3) - 3 S(4)
//   6 sets[t] = (parts * parts)[t] + 4 parts[t] - 3 parts[t / 2] + 2 repeats[t]
//
// where t / 2 only counts if t is even. Nearly all the work is in `parts * parts`.
import arrays
import ./pair_table { Count, PairTable, Single }
import ./products { High, Low, batch }

// A total in units, whose count belongs to the answer with this number. `ways` is how often it's
// made by two parts, of which the first is the cheaper.
data Probe { total: u32, answer: u32, ways: Int = 0 }

// Totals that are each tried with every one of `offsets` added. Those rise from 0.
//
// The table can be added to itself at each offset beforehand, and then one pass does for them all.
// `fee` is what the first offset stands for, in cents.
data Family { fee: Int, offsets: List<Size>, probes: List<Probe> = [] }

// `table.pairs` holds the parts, and `most` is the largest of their counts. The first family is for
// totals that are tried alone.
pub type Counter { table: PairTable, most: Int, families: List<Family> }

// `fees` are in cents, and all differ.
pub fn Counter.new(take table: PairTable, fees: [Int]) -> Counter {
  for single in table.singles {
    table.pairs[single.sum] += i16(single.size)
    table.pairs[2 * single.sum] -= i16(single.size)
  }

  most = largest(table.pairs)
  max_offsets = min(255, i16.max_value() / (most + 1))
  var families: List<Family> = [Family { fee: 0, offsets: [0] }]

  // A total can only be a whole number of units with two fees if they differ by a whole number.
  for _, alike in fees.sorted().group_by(fee => fee % table.unit) {
    for some_fees in alike.chunks(max_offsets) {
      offsets = some_fees.filter_map(fee => table.in_units(fee - some_fees[0]))
      families.push(Family { fee: some_fees[0], offsets: offsets.map(offset => Size(offset)) })
    }
  }

  Counter { table, most, families }
}

simd fn largest(counts: [Count]) -> Int {
  var most: i16 = 0
  for count in counts { most = max(most, count) }
  most
}

// Has the sets that make `cents` counted in an answer.
pub fn Counter.ask(edit self, cents: Int, answer: Size) {
  total = @table.in_units(cents) else return
  @families[0].probes.push(Probe { total, answer: u32(answer) })
}

// The same for `cents` plus each of the fees.
pub fn Counter.ask_with_fees(edit self, cents: Int, answer: Size) {
  for at in 1..@families.size {
    total = @table.in_units(cents + @families[at].fee) else continue
    family = if @families[at].offsets.size > 1 { at } else { 0 }
    @families[family].probes.push(Probe { total, answer: u32(answer) })
  }
}

// Returns the answers that are numbered below `count`.
pub fn Counter.answers(take self, count: Size) -> List<Int> {
  @families.retain(family => family.offsets.size == 1 or not family.probes.is_empty())
  for edit family in @families { family.probes.sort_by_int(probe => probe.total) }

  var sixfold = List.filled(count, 0)
  add_corrections(@table, @families, edit sixfold)
  multiply(@table, @most, edit @families)
  for family in @families {
    for probe in family.probes { sixfold[probe.answer] += 2 * probe.ways }
  }

  sixfold.map(sets => sets / 6)
}

// How many sums' repeats are listed at once, so that they stay in the cache.
const window = 1 << 15

// Adds every term of the formula but the products of two parts with different sums.
fn add_corrections(table: PairTable, families: [Family], edit sixfold: [Int]) {
  parts = table.pairs[..]
  end = 2 * parts.size - 1
  var repeats = List.filled(min(window, end), i32(0))
  for start in 0..end by window {
    edit listed = repeats.first_items(end - start)
    list_repeats(table.singles, start, edit listed)
    for family in families {
      for offset in family.offsets {
        for probe in within(family.probes, start, listed.size, probe => probe.total + offset) {
          total = probe.total + offset
          half = Int(parts[total / 2]) * (1 - total % 2)
          whole = Int(parts.get(total) else 0)
          sixfold[probe.answer] += half * (half - 3) + 4 * whole + 2 * Int(listed[total - start])
        }
      }
    }
  }
}

// Returns the items whose rising keys are among the `size` numbers from `start` on.
inline fn within<T: Plain>(items: [T], start: Int, size: Size, key: fn(T) -> Int) -> [T] {
  rest = items[items.partition_point(item => key(item) < start)..]
  rest[..rest.partition_point(item => key(item) < start + size)]
}

// Sets `repeats` to those of the sums from `start` on.
fn list_repeats(singles: [Single], start: Int, edit repeats: [i32]) {
  repeats.fill(0)
  for (times, weight) in [(1, 1), (2, 3), (3, 1), (4, -3)] {
    for single in within(singles, start, repeats.size, single => times * single.sum) {
      repeats[times * single.sum - start] += i32(weight * single.size)
    }
  }

  var first = singles.size, end = singles.size
  for tripled in singles {
    least = start - 3 * Int(tripled.sum)
    while first > 0 and singles[first - 1].sum >= least { first -= 1 }
    while end > 0 and singles[end - 1].sum >= least + repeats.size { end -= 1 }
    for other in singles[first..end] {
      repeats[other.sum - least] += i32(tripled.size * other.size)
    }
  }
}

// Finds each probe's `ways`. The kernel multiplies bytes, so larger counts go a digit at a time.
fn multiply(table: PairTable, most: Int, edit families: [Family]) {
  parts = table.pairs[..]
  sums = Sums { least: table.singles[0].sum, top: parts.size - 1 }
  var lows = [(1, low_digits(parts, count => i8(count % 128)))].list()
  if most >= 128 {
    lows.push((128, low_digits(parts, count => i8(count / 128))))
  }

  for at in 0..families.size {
    for shift in [0, 8] {
      (high, has_more) = high_digits(parts, families[at].offsets, shift)
      for (low_scale, low) in lows {
        scale = low_scale << shift
        families[at].probes.parallel_chunks(chunk, (_, edit probes) => {
          add_halves(low, high, sums, scale, edit probes)
        })

        if at > 0 { continue }
        for edit family in families[1..] {
          offsets = copy family.offsets
          family.probes.parallel_chunks(4 * chunk, (_, edit probes) => {
            add_middles(low, high, sums, scale, offsets, edit probes)
          })
        }
      }

      if not has_more { break }
    }
  }
}

// How many probes a core takes at a time.
const chunk = 32 * batch

simd fn low_digits(parts: [Count], digit: fn(Count) -> i8) -> Low { Low.new(parts.map(digit)) }

// Adds up the parts at each of `offsets` above each sum, with 1 more for each so that none is
// negative. Returns the bytes of those from bit `shift` on, and whether any has higher bits.
simd fn high_digits(parts: [Count], offsets: [Size], shift: Size) -> (High, Bool) {
  require shift <= 8

  var digits = List<u8>(), tile = [i16(0); 2048], most: i16 = 0
  digits.reserve_exact(parts.size + products.row)
  for start in 0..parts.size by tile.size {
    edit sums = tile.first_items(parts.size - start)
    sums.fill(i16(offsets.size))
    for offset in offsets {
      for at, count in parts[min(start + offset, parts.size)..].first_items(sums.size) {
        sums[at] += count
      }
    }

    for sum in sums { most = max(most, sum) }
    for sum in sums { digits.push(u8((sum >> shift) & 255)) }
  }

  (High.new(digits, if shift == 0 { u8(offsets.size) } else { 0 }), most >> shift > 255)
}

// The least and the greatest sum that a part can have.
data Sums { least: Int, top: Int }

// The cheaper of two parts that make `total` has a sum in `first(total)..half(total)`.
fn Sums.first(self, total: Int) -> Int { max(@least, total - @top) }
fn half(total: Int) -> Int { (total + 1) / 2 }

// Adds the products of the parts below half of each probe's total.
simd fn add_halves(low: Low, high: High, sums: Sums, scale: Int, edit probes: [Probe]) {
  for at in 0..probes.size by batch {
    edit some_probes = probes[at..].first_items(batch)
    totals: [Int; batch] = arrays.filled_by(j => some_probes[min(j, some_probes.size - 1)].total)

    // The totals rise, so they all need the sums from the last one's first to the first one's half.
    start = sums.first(totals[batch - 1])
    end = max(start, half(totals[0]))
    shared = if start < end {
      products.for_totals(low, high, totals, start, end)
    } else {
      [0; batch]
    }

    for j, edit probe in some_probes {
      total = totals[j]
      before = products.for_total(low, high, total, sums.first(total), min(start, half(total)))
      after = products.for_total(low, high, total, end, half(total))
      probe.ways += scale * (before + shared[j] + after)
    }
  }
}

// An offset moves a total's half up a little, and this adds the products of the parts in between.
simd fn add_middles(
  low: Low,
  high: High,
  sums: Sums,
  scale: Int,
  offsets: [Size],
  edit probes: [Probe],
) {
  for offset in offsets[1..] {
    for edit probe in probes {
      total = probe.total + offset
      start = max(half(probe.total), sums.first(total))
      probe.ways += scale * products.for_total(low, high, total, start, half(total))
    }
  }
}
