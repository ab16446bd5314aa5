// The totals that a payment may have been meant to cover, given fees and swapped digits.
import ./money { Amount, Money }

// A suspected typing error.
pub data Swap { typed: Money, meant: Money }

// Which amount had two digits swapped.
pub type Slip = in_received | in_sent

// One account of a payment: it was for invoices worth `total`, and a bank kept `fee`, which may
// be 0.
pub data Reading { total: Money, fee: Money, slip: Slip? = none }

pub fn Reading.swap(self, received: Amount) -> Swap? {
  match try @slip {
    :in_received => Swap { typed: received, meant: @total - @fee }
    :in_sent => Swap { typed: received + @fee, meant: @total }
  }
}

// Returns 0, and each of the listed fees once. The other functions take these.
pub fn fees_to_try(listed: [Amount]) -> List<Money> {
  var fees: List<Money> = [0]
  for fee in listed { fees.push_unique(fee) }
  fees
}

// Returns the readings that need no typing error.
pub fn exact(received: Amount, fees: [Money]) -> List<Reading> {
  fees.map(fee => Reading { total: received + fee, fee })
}

// The digits may be swapped in the amount that was received, or in the one that was sent, before
// the fee came off. Where both give the same total, that's one reading.
pub fn mistyped(received: Amount, fees: [Money]) -> List<Reading> {
  changes = swap_changes(received)
  var readings = List<Reading>()
  for fee in fees {
    for change in changes {
      readings.push(Reading { total: received + change + fee, fee, slip: :in_received })
    }

    each_other_swap(received + fee, changes, meant => {
      readings.push(Reading { total: meant, fee, slip: :in_sent })
    })
  }

  readings
}

// Returns what each swap of digits would add to `typed`.
pub fn swap_changes(typed: Money) -> List<Money> {
  var changes = List<Money>()
  each_other_swap(typed, [], meant => changes.push(meant - typed))
  changes
}

// Visits what `typed` becomes when two neighboring digits change places, even across the point,
// unless that changes it by one of `known`.
pub inline fn each_other_swap(typed: Money, known: [Money], visit: fn(Money)) {
  var digits = u64(typed.units), place = 1
  while digits >= 10 or place < 100 {  // An amount has at least three digits, as 0.05 does.
    right = Int(digits % 10)
    digits /= 10
    change = Money.units(9 * place * (right - Int(digits % 10)))
    has_leading_zero = place >= 100 and digits < 10 and right == 0
    if change != 0 and not has_leading_zero and not known.has(change) { visit(typed + change) }
    place *= 10
  }
}
