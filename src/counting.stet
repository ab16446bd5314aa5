// Counts the sets of up to four of one buyer's invoices that make each of many totals, without
// visiting any set.
//
// Three lots are a single and a pair, and four are two pairs, so it compares the table of singles
// and pairs with itself. That meets each set several times, and also meets parts that share an
// invoice. With S(k) for the ways that k times one invoice makes a sum, and * for the ways that two
// tables make one together, inclusion and exclusion give
//
//   parts    = pairs + S(1) - S(2)
//   repeats  = S(3) * S(1) + S(1) + 3 S(2) + S(3) - 3 S(4)
//   6 sets[t] = (parts * parts)[t] + 4 parts[t] - 3 parts[t / 2] + 2 repeats[t]
//
// where t / 2 only counts if t is even. src/formula.stet proves that. Nearly all the work is in
// `parts * parts`, which src/multiplying.stet does.
part proofs/counting

import sorted/numbers
import ./formula { picks1 }
import ./model { matches }
import ./multiplying { is_mix, mix, table_of }
import ./pair_table { Count, PairTable, Single }
import ./probes { Family, Probe, answer_of, are_families, are_rising, probe_of, total_of }
import ./products { count_at, dot }
import ./repeats { Repeats, multiples }
import ./rows
import ./stretch { within }

// `table.pairs` holds the parts. The families after the first have each of the fees once.
pub type Counter {
  pub readonly table: PairTable,
  pub readonly fees: ProofOnly<List<Int>>,
  families: List<Family>,
}
  claim holds_parts(@table) and are_families(@families)
  claim cover_fees(@families[1..], @table, @fees)

// How many sets make the totals that have been asked about for this answer.
pub spec fn Counter.asked(self, answer: Int) -> Int {
  tally(@families, answer, match_table(@table))
}

// `fees` are in cents.
pub fn Counter.new(take table: PairTable, fees: [Int]) -> Counter {
  proved require table.is_ranked(), table.holds_pairs()
  claim result.table.cents() == (old table).cents() and result.fees == fees
  claim every answer: Size { result.asked(answer) == 0 }

  spec before = table
  add_singles(edit table.pairs, table.singles)
  prove every sum, count in table.pairs { count == formula.parts(table.amounts(), sum) } by {
    repeats.multiples_are_picks(before, 1, sum)
  }

  var families: List<Family> = [Family { fee: 0, offsets: [0] }]
  families.append(families_of(table, fees))
  Counter { table, fees: proof_only(fees), families }
}

// Turns the pairs into parts.
fn add_singles(edit pairs: [Count], singles: [Single]) {
  claim every sum, count in pairs {
    count == (old pairs)[sum] + multiples(singles, 1, sum) - multiples(singles, 2, sum)
  }

  for single in singles {
    pairs[single.sum] += i16(single.size)
    pairs[2 * single.sum] -= i16(single.size)
  }
}

// A total can only be a whole number of units with two fees if they differ by a whole number.
fn families_of(table: PairTable, fees: [Int]) -> List<Family> {
  proved require table.is_ranked()
  claim are_new(result) and cover_fees(result, table, fees)

  var families = List<Family>(), rest = fees.sorted()
  while not rest.is_empty() {
    invariant every cents: Int {
      covered(families, table, cents) + model.balanced(table.cents(), cents, rest)
        == model.balanced(table.cents(), cents, fees)
    }

    (family, others) = first_family(table, rest)
    families.push(family)
    rest = others
  }

  families
}

// Returns the family of the least fee, and the fees that aren't in it.
fn first_family(table: PairTable, fees: [Int]) -> (Family, List<Int>) {
  require not fees.is_empty()
  proved require table.is_ranked()
  claim are_new([result.0])
  claim every cents: Int {
    with_offsets(result.0.offsets, table, cents + result.0.fee)
        + model.balanced(table.cents(), cents, result.1)
      == model.balanced(table.cents(), cents, fees)
  }

  var offsets: List<Size> = [0], others = List<Int>()
  for at in 1..fees.size {
    if offsets.size < rows.max_rows and table.in_units(fees[at] - fees[0]) is some(offset) {
      offsets.push(offset)
    } else {
      others.push(fees[at])
    }
  }

  (Family { fee: fees[0], offsets }, others)
}

// Has the sets that make `cents` counted in an answer.
pub fn Counter.ask(edit self, cents: Int, answer: Size) {
  claim @table == old @table and @fees == old @fees
  claim every other: Size {
    @asked(other)
      == (old self).asked(other) + if other == answer { matches(@table.cents(), cents) } else { 0 }
  }

  add_probe(@table, edit @families, 0, cents, answer)
}

// The same for `cents` plus each of the fees.
pub fn Counter.ask_with_fees(edit self, cents: Int, answer: Size) {
  claim @table == old @table and @fees == old @fees
  claim every other: Size {
    @asked(other)
      == (old self).asked(other)
        + if other == answer { model.balanced(@table.cents(), cents, @fees) } else { 0 }
  }

  spec before = @families
  for at in 1..@families.size {
    invariant every other: Size {
      tally(@families, other, match_table(@table))
        == tally(before, other, match_table(@table))
          + if other == answer { covered(before[1..at], @table, cents) } else { 0 }
    }

    family = if @families[at].offsets.size > 1 { at } else { 0 }
    sent = cents + @families[at].fee
    add_probe(@table, edit @families, family, sent, answer)
  }
}

inline fn add_probe(table: PairTable, edit families: [Family], at: Int, cents: Int, answer: Size) {
  proved require table.is_ranked(), 0 <= at < families.size
  claim have_same_fees(families, old families)
  claim every other: Size {
    tally(families, other, match_table(table))
      == tally(old families, other, match_table(table))
        + if other == answer { with_offsets(families[at].offsets, table, cents) } else { 0 }
  }

  spec offsets = families[at].offsets
  if table.in_units(cents) is some(total) {
    families[at].probes.push(probe_of(total, answer))
    proof offsets_in_units(table, offsets, total)
  } else {
    proof nothing_matches(table, offsets, cents)
  }
}

// Returns the answers that are numbered below `count`.
pub fn Counter.answers(take self, count: Size) -> List<Int> {
  claim result.size == count and every answer, sets in result { sets == (old self).asked(answer) }

  Counter { table, families, .. } = take self
  count_sets(table, in_order(families), count)
}

// Sorts each family's probes, and leaves out the families of fees that have none.
fn in_order(take families: List<Family>) -> List<Family> {
  proved require are_families(families)
  claim are_families(result) and every family in result { are_rising(family.probes) }
  claim every q: Question {
    tally(result, q.answer, q.table) == tally(old families, q.answer, q.table)
  }

  var kept = List<Family>()
  for at, family in take families {
    invariant if at == 0 { kept.size == 0 } else { are_families(kept) }
    invariant every q: Question {
      tally(kept, q.answer, q.table) == tally((old families)[..at], q.answer, q.table)
    }

    var sorted = family
    numbers.sort_u64s(edit sorted.probes)
    if at == 0 or not sorted.probes.is_empty() { kept.push(sorted) }
  }

  kept
}

fn count_sets(take table: PairTable, families: [Family], count: Size) -> List<Int> {
  proved require holds_parts(table),
    are_families(families),
    every family in families { are_rising(family.probes) }
  claim result.size == count
    and every answer, sets in result { sets == tally(families, answer, match_table(old table)) }

  spec whole = table
  var sixfold = List.filled(count, 0)
  add_corrections(table, families, edit sixfold)
  least = table.sums[0]
  ways = multiplying.multiply(take table.pairs, least, families)
  spec corrected = sixfold
  for at, family in families {
    invariant every answer, sum in sixfold {
      sum == corrected[answer] + 2 * tally(families[..at], answer, ways_table(whole))
    }

    prove every i, probe in family.probes {
      ways[at][i] == products.folded_count(ways_table(whole), family.offsets, total_of(probe))
    } by {
      ways_are_in_table(whole, family.offsets, total_of(probe))
    }

    add_ways(family, ways[at], proof_only(whole), edit sixfold)
  }

  prove every answer, sum in sixfold { sum == 6 * tally(families, answer, match_table(whole)) } by {
    terms_add_up(whole, families, answer)
  }

  sixfold.map(sets => sets / 6)
}

// Two parts with different sums can come in either order, so each of these ways counts twice.
fn add_ways(family: Family, ways: [Int], table: ProofOnly<PairTable>, edit sixfold: [Int]) {
  proved require ways.size == family.probes.size
  proved require every i, probe in family.probes {
    ways[i] == products.folded_count(ways_table(table), family.offsets, total_of(probe))
  }

  claim every answer, sum in sixfold {
    sum
      == (old sixfold)[answer]
        + 2 * family_tally(family.probes, family.offsets, answer, ways_table(table))
  }

  for at, probe in family.probes { sixfold[answer_of(probe)] += 2 * ways[at] }
}

// How many sums' repeats are listed at once, so that they stay in the cache.
const window = 1 << 15

// Adds every term of the formula but the products of two parts with different sums.
fn add_corrections(table: PairTable, families: [Family], edit sixfold: [Int]) {
  proved require holds_parts(table), every family in families { are_rising(family.probes) }
  claim every answer, sum in sixfold {
    sum
      == (old sixfold)[answer]
        + tally(families, answer, corrections(table, 0, 2 * table.pairs.size - 1))
  }

  end = 2 * table.pairs.size - 1
  source = Repeats(table)
  var buffer = List.filled(min(window, end), i32(0))
  prove every answer in 0..sixfold.size {
    tally(families, answer, corrections(table, 0, 0)) == 0
  } by {
    windows_add_up(table, families, answer, 0, 0)
  }

  for start in 0..end by window {
    invariant min(window, end - start) <= buffer.size <= window
    invariant every answer, sum in sixfold {
      sum == (old sixfold)[answer] + tally(families, answer, corrections(table, 0, min(start, end)))
    }

    buffer.truncate(end - start)
    source.list(start, edit buffer)
    spec (before, terms) = (sixfold, corrections(table, start, start + buffer.size))
    for at, family in families {
      invariant every answer, sum in sixfold {
        sum == before[answer] + tally(families[..at], answer, terms)
      }

      correct_family(table, family, start, buffer, edit sixfold)
    }

    prove every answer, sum in sixfold {
      sum
        == (old sixfold)[answer]
          + tally(families, answer, corrections(table, 0, start + buffer.size))
    } by {
      windows_add_up(table, families, answer, start, start + buffer.size)
    }
  }
}

// The same for one family's totals in one window, whose repeats are `listed`.
inline fn correct_family(
  table: PairTable,
  family: Family,
  start: Int,
  listed: [i32],
  edit sixfold: [Int],
) {
  proved require are_rising(family.probes), start >= 0
  proved require every i, count in listed { count == formula.repeats(table.amounts(), start + i) }
  spec terms = corrections(table, start, start + listed.size)
  claim every answer, sum in sixfold {
    sum == (old sixfold)[answer] + family_tally(family.probes, family.offsets, answer, terms)
  }

  parts = table.pairs[..]
  for done, offset in family.offsets {
    invariant every answer, sum in sixfold {
      sum
        == (old sixfold)[answer]
          + family_tally(family.probes, family.offsets[..done], answer, terms)
    }

    spec before = sixfold
    reached = within(family.probes, start - offset, listed.size, probe => total_of(probe))
    for at, probe in reached {
      invariant every answer, sum in sixfold {
        sum == before[answer] + offset_tally(reached[..at], offset, answer, terms)
      }

      total = total_of(probe) + offset
      half = Int(parts[total / 2]) * (1 - total % 2)
      term = half * (half - 3) + 4 * Int(parts.get(total) else 0) + 2 * Int(listed[total - start])
      prove half == half_of(table_of(table.pairs), total)
      sixfold[answer_of(probe)] += term
    }
  }
}
