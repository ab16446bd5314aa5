// Counts the sets of up to four of one buyer's invoices that make each of many totals, without
// visiting any set.
//
// Three lots are a single and a pair, and four are two pairs, so it compares the table of singles
// and pairs with itself. That meets each set several times, and also meets parts that share an
// invoice. With S(k) for the ways that k times one invoice makes a sum, and * for the ways that two
// tables make one together, inclusion and exclusion give
//
//   parts    = pairs + S(1) - S(2)
//   repeats  = S(3) * S(1) + S(1) + 3 S(2) + S(3) - 3 S(4)
//   6 sets[t] = (parts * parts)[t] + 4 parts[t] - 3 parts[t / 2] + 2 repeats[t]
//
// where t / 2 only counts if t is even. Nearly all the work is in `parts * parts`.
import sorted/numbers
import ./multiplying
import ./pair_table { PairTable }
import ./probes { Family, Probe, answer_of, probe_of, total_of }
import ./repeats { Repeats }
import ./rows
import ./stretch { within }

// `table.pairs` holds the parts. The first family is for totals that are tried alone.
pub type Counter { table: PairTable, families: List<Family> }

// `fees` are in cents, and all differ.
pub fn Counter.new(take table: PairTable, fees: [Int]) -> Counter {
  for single in table.singles {
    table.pairs[single.sum] += i16(single.size)
    table.pairs[2 * single.sum] -= i16(single.size)
  }

  var families: List<Family> = [Family { fee: 0, offsets: [0] }]

  // A total can only be a whole number of units with two fees if they differ by a whole number.
  for _, alike in fees.sorted().group_by(fee => fee % table.unit) {
    for some_fees in alike.chunks(rows.max_rows) {
      offsets = some_fees.filter_map(fee => table.in_units(fee - some_fees[0]))
      families.push(Family { fee: some_fees[0], offsets: offsets.map(offset => Size(offset)) })
    }
  }

  Counter { table, families }
}

// Has the sets that make `cents` counted in an answer.
pub fn Counter.ask(edit self, cents: Int, answer: Size) {
  total = @table.in_units(cents) else return
  @families[0].probes.push(probe_of(total, answer))
}

// The same for `cents` plus each of the fees.
pub fn Counter.ask_with_fees(edit self, cents: Int, answer: Size) {
  for at in 1..@families.size {
    total = @table.in_units(cents + @families[at].fee) else continue
    family = if @families[at].offsets.size > 1 { at } else { 0 }
    @families[family].probes.push(probe_of(total, answer))
  }
}

// Returns the answers that are numbered below `count`.
pub fn Counter.answers(take self, count: Size) -> List<Int> {
  with_fees = @families.split_off(1)
  @families.append(with_fees.into_filtered(family => not family.probes.is_empty()))
  for edit family in @families { numbers.sort_u64s(edit family.probes) }

  var sixfold = List.filled(count, 0)
  add_corrections(@table, @families, edit sixfold)
  least = @table.singles[0].sum
  ways = multiplying.multiply(take @table.pairs, least, @families)
  for f, family in @families {
    for at, probe in family.probes { sixfold[answer_of(probe)] += 2 * ways[f][at] }
  }

  sixfold.map(sets => sets / 6)
}

// How many sums' repeats are listed at once, so that they stay in the cache.
const window = 1 << 15

// Adds every term of the formula but the products of two parts with different sums.
fn add_corrections(table: PairTable, families: [Family], edit sixfold: [Int]) {
  parts = table.pairs[..]
  end = 2 * parts.size - 1
  repeats = Repeats(table)
  var buffer = List.filled(min(window, end), i32(0))
  for start in 0..end by window {
    edit listed = buffer.first_items(end - start)
    repeats.list(start, edit listed)
    for family in families {
      for offset in family.offsets {
        for probe in within(family.probes, start, listed.size, probe => total_of(probe) + offset) {
          total = total_of(probe) + offset
          half = Int(parts[total / 2]) * (1 - total % 2)
          whole = Int(parts.get(total) else 0)
          sixfold[answer_of(probe)] += half * (half - 3)
            + 4 * whole
            + 2 * Int(listed[total - start])
        }
      }
    }
  }
}
