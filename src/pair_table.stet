// One buyer's single invoices, and a table that says how many pairs of them make each sum.
//
// Amounts are measured in the largest unit that divides them all, which keeps the table short. If
// lots come in twenties of bags, that's 20 cents.
import ./money { Amount }

// How many pairs make a sum. The room below 0 and above `max_pairs` is for src/counting.stet.
pub type Count = i16 where -1 <= it < 1 << 14
const max_pairs = 16_000

// The invoices that have one amount. They're ranked from `first` on.
pub data Single { sum: u32, first: u32, size: u8 }

// The invoices are ranked by amount, and `positions` and `sums` say which has each rank, and its
// amount. `singles` has each amount once, and `pairs` runs from 0 to twice the dearest.
pub data PairTable {
  unit: Int,
  positions: List<Size>,
  sums: List<u32>,
  singles: List<Single>,
  pairs: List<Count>,
}

// Returns none if the table would be longer than `max_size`, or too many pairs make the same sum.
pub fn PairTable.of(amounts: [Amount], max_size: u32) -> PairTable? {
  var unit = 0
  for amount in amounts { unit = amount.units.gcd(unit) }
  size = 2 * ((try amounts.max()).units / unit) + 1
  if size > max_size { return none }

  var positions: List<Size> = List.filled_by(amounts.size, position => position)
  positions.sort_by_int(position => amounts[position].units)
  sums = positions.map(position => u32(amounts[position].units / unit))
  var singles = List<Single>()
  for rank, sum in sums {
    if singles.last()?.sum != sum { singles.push(Single { sum, first: u32(rank), size: 0 }) }
    edit single = singles[singles.size - 1]
    single.size = try single.size.checked_add(1)
  }

  var pairs = List<Count>.filled(size, 0)
  for single in singles {
    edit above = pairs[single.sum..]
    equal = Int(single.size) * (Int(single.size) - 1) / 2
    above[single.sum] = try plus(above[single.sum], equal)
    if not add_to_each(edit above, sums[single.first + single.size..], single.size) { return none }
  }

  PairTable { unit, positions, sums, singles, pairs }
}

// Returns false if a count gets too large.
fn add_to_each(edit counts: [Count], places: [u32], more: u8) -> Bool {
  for at in places { counts[at] = plus(counts[at], more) else return false }
  true
}

fn plus(count: Count, more: Size) -> Count? {
  if count + more > max_pairs { none } else { Count(i16(count + more)) }
}

// Returns a total in units, or none if that alone shows that no four invoices make it.
pub fn PairTable.in_units(self, cents: Int) -> u32? {
  units = cents / @unit
  if units * @unit != cents or units > 2 * (@pairs.size - 1) { none } else { u32(units) }
}
