// One buyer's single invoices, and a table that says how many pairs of them make each sum.
//
// Amounts are measured in the largest unit that divides them all, which keeps the table short. If
// lots come in twenties of bags, that's 20 cents.
import ./money { Amount }

// How many pairs make a sum. The room below 0 and above `max_pairs` is for src/counting.stet.
pub type Count = i16 where -1 <= it < 1 << 14
const max_pairs = 16_000

// The invoices that have one amount. They're ranked from `first` on.
pub data Single { sum: u32, first: u32, size: u32 }

// The invoices are ranked by amount, and `positions` says which has each rank. `singles` rises, and
// `pairs` runs from 0 to twice the dearest.
pub data PairTable { unit: Int, positions: List<Size>, singles: List<Single>, pairs: List<Count> }

// Returns none if the table would be longer than `max_size`, or too many pairs make the same sum.
pub fn PairTable.of(amounts: [Amount], max_size: u32) -> PairTable? {
  var unit = 0
  for amount in amounts { unit = amount.units.gcd(unit) }
  size = 2 * ((try amounts.max()).units / unit) + 1
  if size > max_size { return none }

  var positions: List<Size> = List.filled_by(amounts.size, position => position)
  positions.sort_by_int(position => amounts[position].units)
  var singles = List<Single>()
  for rank, position in positions {
    sum = u32(amounts[position].units / unit)
    if singles.last()?.sum != sum { singles.push(Single { sum, first: u32(rank), size: 0 }) }
    singles[singles.size - 1].size += 1
  }

  PairTable { unit, positions, pairs: try count_pairs(singles, size), singles }
}

fn count_pairs(singles: [Single], size: Size) -> List<Count>? {
  var pairs = List<Count>.filled(size, 0)
  for at, cheaper in singles {
    edit sums = pairs[cheaper.sum..]
    equal = Int(cheaper.size) * (Int(cheaper.size) - 1) / 2
    sums[cheaper.sum] = try plus(sums[cheaper.sum], equal)
    for dearer in singles[at + 1..] {
      sums[dearer.sum] = try plus(sums[dearer.sum], Int(cheaper.size) * dearer.size)
    }
  }

  pairs
}

fn plus(count: Count, more: Size) -> Count? {
  if count + more > max_pairs { none } else { Count(i16(count + more)) }
}

// Returns a total in units, or none if that alone shows that no four invoices make it.
pub fn PairTable.in_units(self, cents: Int) -> u32? {
  units = cents / @unit
  if units * @unit != cents or units > 2 * (@pairs.size - 1) { none } else { u32(units) }
}
