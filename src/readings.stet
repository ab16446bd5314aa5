// The totals that a payment may have been meant to cover, given fees and swapped digits.
import ./money { Amount, Money }

// A suspected typing error.
pub data Swap { typed: Money, meant: Money }

// One account of a payment: it was for invoices worth `total`, and a bank kept `fee`, which may
// be 0.
pub data Reading { total: Money, fee: Money, swap: Swap? = none }

// Returns each reading of a payment once, with those that need no typing error first.
pub fn of(received: Amount, listed_fees: [Amount]) -> List<Reading> {
  var fees: List<Money> = [0]
  for fee in listed_fees { fees.push_unique(fee) }

  var readings = fees.map(fee => Reading { total: received + fee, fee })
  for fee in fees { readings.append(mistyped_readings(received, fee)) }

  readings
}

// The digits may be swapped in the amount that was received, or in the one that was sent, before
// the fee came off. Where both give the same total, that's one reading.
fn mistyped_readings(received: Amount, fee: Money) -> List<Reading> {
  var readings = swaps(received).map(swap => Reading { total: swap.meant + fee, fee, swap })
  for swap in swaps(received + fee) {
    if readings.all(reading => reading.total != swap.meant) {
      readings.push(Reading { total: swap.meant, fee, swap })
    }
  }

  readings
}

// Returns what `typed` becomes when two neighboring digits change places, even across the point.
fn swaps(typed: Money) -> List<Swap> {
  cents = typed.units
  var found = List<Swap>(), place = 1
  while place * 10 <= max(cents, 100) {  // An amount has at least three digits, as 0.05 does.
    right = cents / place % 10
    left = cents / (place * 10) % 10
    meant = cents + 9 * place * (right - left)
    has_leading_zero = place >= 100 and meant < place * 10
    if left != right and not has_leading_zero {
      found.push(Swap { typed, meant: Money.units(meant) })
    }

    place *= 10
  }

  found
}
