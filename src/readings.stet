// The totals that a payment may have been meant to cover, given fees and swapped digits.
part proofs/readings

import ./model { swaps, units }
import ./money { Amount, Money }

// A suspected typing error.
pub data Swap { typed: Money, meant: Money }

// Which amount had two digits swapped.
pub type Slip = in_received | in_sent

// One account of a payment: it was for invoices worth `total`, and a bank kept `fee`, which may
// be 0.
pub data Reading { total: Money, fee: Money, slip: Slip? = none }

pub fn Reading.swap(self, received: Amount) -> Swap? {
  match try @slip {
    :in_received => Swap { typed: received, meant: @total - @fee }
    :in_sent => Swap { typed: received + @fee, meant: @total }
  }
}

pub spec fn totals(readings: [Reading]) -> [Int] { readings.map(reading => reading.total.units) }

// Returns 0, and each of the listed fees once. The other functions take these.
pub fn fees_to_try(listed: [Amount]) -> List<Money> {
  claim units(result) == model.possible_fees(listed) and result.first() == 0

  var fees: List<Money> = [0]
  for fee in listed { fees.push_unique(fee) }

  fees
}

// Returns the readings that need no typing error.
pub fn exact(received: Amount, fees: [Money]) -> List<Reading> {
  claim totals(result) == units(fees).map(fee => received.units + fee)

  fees.map(fee => Reading { total: received + fee, fee })
}

// The digits may be swapped in the amount that was received, or in the one that was sent, before
// the fee came off. Where both give the same total, that's one reading.
pub fn mistyped(received: Amount, fees: [Money]) -> List<Reading> {
  claim totals(result) == units(fees).flat_map(fee => model.mistyped_totals(received.units, fee))

  changes = swap_changes(received)
  var readings = List<Reading>(), others = List<Money>()
  for at, fee in fees {
    invariant totals(readings)
      == units(fees)[..at].flat_map(done => model.mistyped_totals(received.units, done))

    list_changes(received + fee, changes, edit others)
    proof changes_give_totals(received.units, fee.units)
    add_readings(edit readings, received + fee, changes, fee, :in_received)
    add_readings(edit readings, received + fee, others, fee, :in_sent)
  }

  readings
}

inline fn add_readings(
  edit readings: List<Reading>,
  sent: Money,
  changes: [Money],
  fee: Money,
  slip: Slip,
) {
  claim totals(readings) == totals(old readings) + units(changes).map(change => sent.units + change)

  for change in changes { readings.push(Reading { total: sent + change, fee, slip }) }
}

// What the swaps from `place` on would add to `typed`, apart from those in `known`.
pub spec fn new_changes(typed: Int, place: Int, known: [Int]) -> [Int] {
  swaps(typed, place).map(meant => meant - typed).filter(change => not known.has(change))
}

// Returns what each swap of digits would add to `typed`.
pub fn swap_changes(typed: Money) -> List<Money> {
  claim units(result) == new_changes(typed.units, 1, [])

  var changes = List<Money>()
  list_changes(typed, [], edit changes)
  changes
}

// Sets `changes` to what `typed` gains when two neighboring digits change places, even across the
// point, unless that's one of `known`.
pub inline fn list_changes(typed: Money, known: [Money], edit changes: List<Money>) {
  claim units(changes) == new_changes(typed.units, 1, units(known))

  changes.clear()
  var digits = u64(typed.units), place = 1
  while digits >= 10 or place < 100 {  // An amount has at least three digits, as 0.05 does.
    invariant units(changes) + new_changes(typed.units, place, units(known))
      == new_changes(typed.units, 1, units(known))

    proof next_place(typed.units, place, digits, units(known))
    right = Int(digits % 10)
    digits /= 10
    change = Money.units(9 * place * (right - Int(digits % 10)))
    has_leading_zero = place >= 100 and digits < 10 and right == 0
    prove known.has(change) == units(known).has(change.units)
    if change != 0 and not has_leading_zero and not known.has(change) { changes.push(change) }
    place *= 10
  }
}
