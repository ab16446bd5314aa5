// The plain search that the fast one is compared with. It shares no code with it.
import ./ledger { Ledger, Payment }
import ./money { Amount, Money }

// Every set of one to four positions below `size`.
pub fn every_set(size: Size) -> List<List<Size>> {
  var sets = List<List<Size>>()
  for a in 0..size {
    sets.push([a])
    for b in a + 1..size {
      sets.push([a, b])
      for c in b + 1..size {
        sets.push([a, b, c])
        for d in c + 1..size { sets.push([a, b, c, d]) }
      }
    }
  }

  sets
}

// Swaps digits in the written number.
fn swapped(amount: Money) -> List<Money> {
  written = amount.units.zero_pad(3)
  var amounts = List<Money>()
  for at in 1..written.size {
    var digits = copy written.bytes
    digits.swap(at - 1, at)
    cents = digits.to_int() else panic("those are all digits")
    if cents != amount.units and cents.zero_pad(3).bytes == digits {
      amounts.push(Money.units(cents))
    }
  }

  amounts
}

// Each total that a payment could be for, with the fee, and whether it takes a typing error.
pub fn totals(received: Amount, fees: [Amount]) -> Set<(Money, Money, Bool)> {
  var found = Set<(Money, Money, Bool)>()
  for at in 0..=fees.size {
    fee: Money = if at < fees.size { fees[at] } else { 0 }
    found.add((received + fee, fee, false))
    for meant in swapped(received) { found.add((meant + fee, fee, true)) }
    for meant in swapped(received + fee) { found.add((meant, fee, true)) }
  }

  found
}

// Each explanation of a payment: its invoices, its fee, and whether it takes a typing error.
pub fn explanations(books: Ledger, payment: Payment) -> List<(List<Size>, Money, Bool)> {
  possible = totals(payment.amount, books.fees)
  var found = List<(List<Size>, Money, Bool)>()
  for set in every_set(books.invoices.size) {
    buyer = payment.buyer else books.invoices[set[0]].buyer
    if set.any(at => books.invoices[at].buyer.key != buyer.key) { continue }

    cents = set.sum(at => books.invoices[at].amount.units)
    for (total, fee, is_mistyped) in possible {
      if total.units == cents { found.push((set, fee, is_mistyped)) }
    }
  }

  found
}

// Says how many sets of 0 to 4 lots make each total, where there are too many sets to visit. Each
// invoice joins all the smaller sets of the ones before it.
pub fn tally(cents: [Int]) -> List<Map<Int, Int>> {
  var by_lots = List.filled(5, Map<Int, Int>())
  by_lots[0][0] = 1
  for amount in cents {
    for lots in reverse 1..=4 {
      by_lots.edit_two(lots - 1, lots, (edit smaller, edit larger) => {
        for total, count in smaller { larger.get_or_insert(total + amount, 0) += count }
      })
    }
  }

  by_lots
}
