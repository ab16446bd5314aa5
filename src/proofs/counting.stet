// Why the probes' terms add up to the plain search's counts.
part of counting

spec fn holds_parts(table: PairTable) -> Bool {
  table.is_ranked()
    and every sum, count in table.pairs { count == formula.parts(table.amounts(), sum) }
}

// How many sets make `cents`, plus each of `offsets` in units.
spec fn with_offsets(offsets: [Size], table: PairTable, cents: Int) -> Int {
  offsets.sum(offset => matches(table.cents(), cents + offset * table.unit))
}

spec fn covered(families: [Family], table: PairTable, cents: Int) -> Int {
  families.sum(family => with_offsets(family.offsets, table, cents + family.fee))
}

spec fn cover_fees(families: [Family], table: PairTable, fees: [Int]) -> Bool {
  every cents: Int {
    covered(families, table, cents) == model.balanced(table.cents(), cents, fees)
  }
}

spec fn are_new(families: [Family]) -> Bool {
  every family in families { family.probes.size == 0 and family.offsets.first() == 0 }
}

spec fn have_same_fees(a: [Family], b: [Family]) -> Bool {
  a.size == b.size
    and every at, family in a { family.fee == b[at].fee and family.offsets == b[at].offsets }
}

// Adds up what a table has at each of an answer's totals.
spec fn tally(families: [Family], answer: Int, table: [Int]) -> Int {
  families.sum(family => family_tally(family.probes, family.offsets, answer, table))
}

spec fn family_tally(probes: [Probe], offsets: [Size], answer: Int, table: [Int]) -> Int {
  probes.sum(probe => if answer_of(probe) == answer {
    products.folded_count(table, offsets, total_of(probe))
  } else {
    0
  })
}

spec fn offset_tally(probes: [Probe], offset: Int, answer: Int, table: [Int]) -> Int {
  probes.sum(probe => if answer_of(probe) == answer {
    count_at(table, total_of(probe) + offset)
  } else {
    0
  })
}

// Something to tally.
spec data Question { answer: Int, table: List<Int> }

// The next three tables have the formula's left side, and the two parts of its right side.
spec fn match_table(table: PairTable) -> [Int] {
  opaque

  claim result.size == max(2 * table.pairs.size - 1, 0)
  claim every total, count in result { count == matches(table.amounts(), total) }

  range_list(0, 2 * table.pairs.size - 1).map(total => matches(table.amounts(), total))
}

spec fn ways_table(table: PairTable) -> [Int] {
  opaque

  claim result.size == max(2 * table.pairs.size - 1, 0)
  claim every total, count in result {
    count == multiplying.ways_to_make(table_of(table.pairs), total)
  }

  range_list(0, 2 * table.pairs.size - 1)
    .map(total => multiplying.ways_to_make(table_of(table.pairs), total))
}

// This one is 0 outside `start..end`.
spec fn corrections(table: PairTable, start: Int, end: Int) -> [Int] {
  opaque

  claim result.size == max(end, 0)
  claim every total, count in result {
    count == if total < start { 0 } else { correction(table, total) }
  }

  range_list(0, end).map(total => if total < start { 0 } else { correction(table, total) })
}

spec fn correction(table: PairTable, total: Int) -> Int {
  half = half_of(table_of(table.pairs), total)
  half * (half - 3)
    + 4 * count_at(table_of(table.pairs), total)
    + 2 * formula.repeats(table.amounts(), total)
}

spec fn half_of(parts: [Int], total: Int) -> Int {
  if total % 2 == 0 { count_at(parts, total / 2) } else { 0 }
}

proof fn matches_in_units(table: PairTable, total: Int, remainder: Int) {
  require table.is_ranked(), 0 <= remainder < table.unit
  claim matches(table.cents(), total * table.unit + remainder)
    == if remainder == 0 { count_at(match_table(table), total) } else { 0 }

  prove every lots in 1..=4 {
    model.sets(table.cents(), lots, total * table.unit + remainder)
      == if remainder == 0 and 0 <= total < 2 * table.pairs.size - 1 {
        model.sets(table.amounts(), lots, total)
      } else {
        0
      }
  } by {
    model.unit_is_ignored(table.cents(), table.amounts(), table.unit, lots, total, remainder)
    if total < 0 or total >= 2 * table.pairs.size - 1 {
      model.none_out_of_reach(table.amounts(), table.pairs.size / 2, lots, total)
    }
  }
}

proof fn offsets_in_units(table: PairTable, offsets: [Size], total: Int) {
  require table.is_ranked()
  claim with_offsets(offsets, table, total * table.unit)
    == products.folded_count(match_table(table), offsets, total)

  prove every offset in offsets {
    matches(table.cents(), total * table.unit + offset * table.unit)
      == count_at(match_table(table), total + offset)
  } by {
    matches_in_units(table, total + offset, 0)
  }
}

proof fn nothing_matches(table: PairTable, offsets: [Size], cents: Int) {
  require table.is_ranked(),
    cents % table.unit != 0 or cents > 2 * (table.pairs.size - 1) * table.unit
  claim with_offsets(offsets, table, cents) == 0

  (quotient, rest) = (cents / table.unit, cents % table.unit)
  (total, remainder) = if rest < 0 { (quotient - 1, rest + table.unit) } else { (quotient, rest) }
  prove every offset in offsets { matches(table.cents(), cents + offset * table.unit) == 0 } by {
    matches_in_units(table, total + offset, remainder)
  }
}

proof fn no_part_outside(amounts: [Int], least: Int, most: Int, sum: Int) {
  require 0 < least <= most, every amount in amounts { least <= amount <= most }
  require sum < least or sum > 2 * most
  claim formula.parts(amounts, sum) == 0

  if sum < least {
    model.none_below_cheapest(amounts, 2, sum)
  } else {
    model.none_out_of_reach(amounts, most, 2, sum)
  }
}

proof fn table_has_all_parts(table: PairTable, sum: Int) {
  require holds_parts(table)
  claim count_at(table_of(table.pairs), sum) == formula.parts(table.amounts(), sum)

  if sum < 0 or sum >= table.pairs.size {
    no_part_outside(table.amounts(), 1, table.pairs.size / 2, sum)
  }
}

proof fn ways_are_in_table(table: PairTable, offsets: [Size], total: Int) {
  require total >= 0
  claim multiplying.ways_with_offsets(table_of(table.pairs), offsets, total)
    == products.folded_count(ways_table(table), offsets, total)

  parts = table_of(table.pairs)
  prove every offset in offsets {
    multiplying.ways_to_make(parts, total + offset) == count_at(ways_table(table), total + offset)
  }
}

// The first `count` products are the last `count` again, in the opposite order.
proof fn dot_mirrors(parts: [Int], total: Int, count: Int) {
  require count >= 0
  decreases count
  claim dot(parts, parts, total, 0, count) == dot(parts, parts, total, total + 1 - count, total + 1)

  if count > 0 {
    dot_mirrors(parts, total, count - 1)
    products.dot_splits(parts, parts, total, total + 1 - count, total + 2 - count, total + 1)
  }
}

proof fn dot_is_two_parts(table: PairTable, total: Int, end: Int) {
  require holds_parts(table), total >= 0
  decreases max(end, 0)
  claim dot(table_of(table.pairs), table_of(table.pairs), total, 0, min(end, total + 1))
    == formula.two_parts(table.amounts(), total, end)

  if end > 0 {
    dot_is_two_parts(table, total, end - 1)
    table_has_all_parts(table, total - (end - 1))
  }
}

proof fn one_total_adds_up(table: PairTable, total: Int) {
  require holds_parts(table), 0 <= total < 2 * table.pairs.size
  claim 6 * matches(table.amounts(), total)
    == correction(table, total) + 2 * multiplying.ways_to_make(table_of(table.pairs), total)

  (parts, middle) = (table_of(table.pairs), (total + 1) / 2)
  formula.counts_sets(table.amounts(), total, 2 * parts.size)
  dot_is_two_parts(table, total, 2 * parts.size)
  table_has_all_parts(table, total)
  dot_mirrors(parts, total, middle)
  products.dot_splits(parts, parts, total, 0, total + 1 - middle, total + 1)

  // Between the two mirrored halves there's only the middle of an even total.
  prove dot(parts, parts, total, middle, total + 1 - middle)
    == half_of(parts, total) * half_of(parts, total)
}

proof fn offsets_of_mix(
  offsets: [Size],
  total: Int,
  whole: [Int],
  base: [Int],
  scale: Int,
  more: [Int],
) {
  require is_mix(whole, base, scale, more)
  claim products.folded_count(whole, offsets, total)
    == products.folded_count(base, offsets, total)
      + scale * products.folded_count(more, offsets, total)

  if offsets.last() is some(offset) {
    others = offsets[..offsets.size - 1]
    offsets_of_mix(others, total, whole, base, scale, more)
  }
}

proof fn family_of_mix(
  probes: [Probe],
  offsets: [Size],
  answer: Int,
  whole: [Int],
  base: [Int],
  scale: Int,
  more: [Int],
) {
  require is_mix(whole, base, scale, more)
  claim family_tally(probes, offsets, answer, whole)
    == family_tally(probes, offsets, answer, base)
      + scale * family_tally(probes, offsets, answer, more)

  if probes.last() is some(probe) {
    others = probes[..probes.size - 1]
    family_of_mix(others, offsets, answer, whole, base, scale, more)
    offsets_of_mix(offsets, total_of(probe), whole, base, scale, more)
  }
}

proof fn tally_of_mix(
  families: [Family],
  answer: Int,
  whole: [Int],
  base: [Int],
  scale: Int,
  more: [Int],
) {
  require is_mix(whole, base, scale, more)
  claim tally(families, answer, whole)
    == tally(families, answer, base) + scale * tally(families, answer, more)

  if families.last() is some(family) {
    others = families[..families.size - 1]
    tally_of_mix(others, answer, whole, base, scale, more)
    family_of_mix(family.probes, family.offsets, answer, whole, base, scale, more)
  }
}

proof fn terms_add_up(table: PairTable, families: [Family], answer: Int) {
  require holds_parts(table)

  spec terms = corrections(table, 0, 2 * table.pairs.size - 1)
  claim 6 * tally(families, answer, match_table(table))
    == tally(families, answer, terms) + 2 * tally(families, answer, ways_table(table))

  sixfold = mix(match_table(table), 5, match_table(table))
  prove every total in 0..terms.size {
    count_at(sixfold, total) == terms[total] + 2 * ways_table(table)[total]
  } by {
    one_total_adds_up(table, total)
  }

  tally_of_mix(families, answer, sixfold, match_table(table), 5, match_table(table))
  tally_of_mix(families, answer, sixfold, terms, 2, ways_table(table))
}

proof fn windows_add_up(table: PairTable, families: [Family], answer: Int, start: Int, end: Int) {
  require 0 <= start <= end
  claim tally(families, answer, corrections(table, 0, end))
    == tally(families, answer, corrections(table, 0, start))
      + tally(families, answer, corrections(table, start, end))

  tally_of_mix(
    families,
    answer,
    corrections(table, 0, end),
    corrections(table, 0, start),
    1,
    corrections(table, start, end),
  )
}
