// One buyer's single invoices, and a table that says how many pairs of them make each sum.
//
// Amounts are measured in the largest unit that divides them all, which keeps the table short. If
// lots come in twenties of bags, that's 20 cents.
part proofs/pair_table

import ./combinations
import ./model { matches, sets }
import ./money { Amount }

// How many pairs make a sum. The room below 0 and above `max_pairs` is for src/counting.stet.
pub type Count = i16 where -1 <= it < 1 << 14
const max_pairs = 16_000

// The invoices that have one amount. They're ranked from `first` on.
pub data Single { sum: u32, first: u32, size: u8 }

// The invoices are ranked by amount, and `positions` and `sums` say which has each rank, and its
// amount. `singles` has each amount once, and `pairs` runs from 0 to twice the dearest.
pub data PairTable {
  unit: Int,
  positions: List<Size>,
  sums: List<u32>,
  singles: List<Single>,
  pairs: List<Count>,
}

// The invoices' amounts in units, and in cents.
pub spec fn PairTable.amounts(self) -> [Int] { numbers(@sums) }
pub spec fn PairTable.cents(self) -> [Int] { @amounts().map(amount => amount * @unit) }

pub spec fn numbers(sums: [u32]) -> [Int] { sums.map(sum => Int(sum)) }

// All that the comment above says, apart from what `pairs` holds.
pub spec fn PairTable.is_ranked(self) -> Bool {
  @unit > 0
    and @sums.size > 0
    and @sums.sorted((a, b) => a < b)
    and @pairs.size % 2 == 1
    and (every sum in @sums { 0 < sum <= @pairs.size / 2 })
    and are_runs(@singles, @sums)
}

pub spec fn PairTable.holds_pairs(self) -> Bool {
  every sum, count in @pairs { count == sets(@amounts(), 2, sum) }
}

// Returns none if the table would be longer than `max_size`, or too many pairs make the same sum.
pub fn PairTable.of(amounts: [Amount], max_size: u32) -> PairTable? {
  claim if result is some(table) {
    table.is_ranked()
      and is_permutation(table.cents(), model.in_cents(amounts))
      and table.holds_pairs()
  }

  unit = common_unit(amounts)
  dearest = (try amounts.max()).units
  size = 2 * (dearest / unit) + 1
  if size > max_size { return none }

  (positions, cents) = combinations.ranked(amounts)
  proof division_keeps_order(cents, unit, dearest)
  sums = cents.map(amount => u32(amount / unit))
  singles = try singles_of(sums)
  PairTable { unit, positions, pairs: try pairs_of(singles, sums, size), sums, singles }
}

fn common_unit(amounts: [Amount]) -> Int {
  claim every amount in amounts { result > 0 and amount.units % result == 0 }

  var unit = 0
  for amount in amounts {
    smaller = amount.units.gcd(unit)

    unit = smaller
  }

  unit
}

fn singles_of(sums: [u32]) -> List<Single>? {
  proved require sums.sorted((a, b) => a < b)
  claim if result is some(singles) { are_runs(singles, sums) }

  var singles = List<Single>(), first: Size = 0
  while first < sums.size {
    invariant first <= sums.size
      and are_first_runs(singles, sums)
      and rank_after(singles, singles.size) == first
    invariant first == sums.size or every single in singles { single.sum < sums[first] }

    var end = first + 1
    while end < sums.size and sums[end] == sums[first] { end += 1 }

    singles.push(Single { sum: sums[first], first: u32(first), size: try u8.of(end - first) })
    first = end
  }

  singles
}

fn pairs_of(singles: [Single], sums: [u32], size: Size) -> List<Count>? {
  proved require are_runs(singles, sums)
  claim if result is some(pairs) {
    pairs.size == size and every sum, count in pairs { count == sets(numbers(sums), 2, sum) }
  }

  var pairs = List<Count>.filled(size, 0)
  for at, single in singles {
    invariant every sum, count in pairs {
      count == sets(numbers(sums), 2, sum) - sets(numbers(sums)[rank_after(singles, at)..], 2, sum)
    }

    dearer = sums[single.first + single.size..]
    equal = Int(single.size) * (Int(single.size) - 1) / 2
    prove numbers(dearer) == numbers(sums)[single.first + single.size..]
    prove every sum in 0..size {
      sets(numbers(sums)[single.first..], 2, sum)
        == sets(numbers(dearer), 2, sum)
          + single.size * sets(numbers(dearer), 1, sum - single.sum)
          + if sum == 2 * single.sum { equal } else { 0 }
    } by {
      pairs_of_run(numbers(sums), single.first, single.size, single.sum, sum)
    }

    pairs[2 * Int(single.sum)] = try plus(pairs[2 * Int(single.sum)], equal)
    spec before = pairs
    if not add_to_each(edit pairs[single.sum..], dearer, single.size) { return none }
    prove every sum, count in pairs {
      count == before[sum] + single.size * sets(numbers(dearer), 1, sum - single.sum)
    } by {
      singles_are_counted(dearer, sum - single.sum)
    }
  }

  pairs
}

// Returns false if a count gets too large.
fn add_to_each(edit counts: [Count], places: [u32], more: u8) -> Bool {
  claim if result {
    every sum, count in counts {
      count == (old counts)[sum] + more * sets(numbers(places), 1, sum)
    }
  }

  for done, at in places {
    invariant every sum, count in counts {
      count == (old counts)[sum] + more * places[..done].count(place => place == sum)
    }

    counts[at] = plus(counts[at], more) else return false
  }

  prove every sum in 0..counts.size {
    sets(numbers(places), 1, sum) == places.count(place => place == sum)
  } by {
    singles_are_counted(places, sum)
  }

  true
}

fn plus(count: Count, more: Size) -> Count? {
  if count + more > max_pairs { none } else { Count(i16(count + more)) }
}

// Returns a total in units, or none if that alone shows that no four invoices make it.
pub fn PairTable.in_units(self, cents: Int) -> u32? {
  proved require @unit > 0
  claim if result is some(units) {
    cents == units * @unit
  } else {
    cents % @unit != 0 or cents > 2 * (@pairs.size - 1) * @unit
  }

  units = cents / @unit
  if units * @unit != cents or units > 2 * (@pairs.size - 1) { none } else { u32(units) }
}
