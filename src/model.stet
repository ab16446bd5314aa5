// What a plain search counts. The claims on the real search are in these terms, and none of this
// is built into the program.
part proofs/model

import ./ledger { Invoice, Ledger, Payment }
import ./money { Amount, Money }

// How many explanations a payment has that need swapped digits, or that balance to the cent. One
// with no name is tried against each buyer.
pub spec fn explanations(books: Ledger, payment: Payment, is_mistyped: Bool) -> Int {
  if payment.buyer is some(buyer) { return from_buyer(books, buyer.key, payment, is_mistyped) }
  buyers(books.invoices).sum(key => from_buyer(books, key, payment, is_mistyped))
}

pub spec fn from_buyer(books: Ledger, key: Text, payment: Payment, is_mistyped: Bool) -> Int {
  explained(owed(books.invoices, key), payment.amount.units, possible_fees(books.fees), is_mistyped)
}

// Each buyer's key, once.
pub spec fn buyers(invoices: [Invoice]) -> [Text] {
  last = invoices.last() else return []
  others = buyers(invoices[..invoices.size - 1])
  if others.has(last.buyer.key) { others } else { others + [last.buyer.key] }
}

// A buyer's invoices, in cents.
pub spec fn owed(invoices: [Invoice], key: Text) -> [Int] {
  invoices.filter(invoice => invoice.buyer.key == key).map(invoice => invoice.amount.units)
}

// How many sets of `lots` invoices make `total`. A set either leaves out the first or takes it.
pub spec fn sets(cents: [Int], lots: Int, total: Int) -> Int {
  claim result >= 0

  if lots <= 0 { return Int(lots == 0 and total == 0) }
  if cents.size == 0 { return 0 }
  sets(cents[1..], lots, total) + sets(cents[1..], lots - 1, total - cents[0])
}

// How many sets of one to four invoices make `total`.
pub spec fn matches(cents: [Int], total: Int) -> Int {
  sets(cents, 1, total) + sets(cents, 2, total) + sets(cents, 3, total) + sets(cents, 4, total)
}

pub spec fn all_matches(cents: [Int], totals: [Int]) -> Int {
  totals.sum(total => matches(cents, total))
}

// What `typed` becomes when two neighboring digits that differ change places, from the digit that's
// worth `place` on. An amount has at least three digits, as 0.05 does, and otherwise no leading 0.
pub spec fn swaps(typed: Int, place: Int) -> [Int] {
  decreases max(typed + 100 - place, 0)

  if place < 1 or (place >= 100 and typed < 10 * place) or typed < 0 { return [] }
  (left, right) = (typed / place / 10 % 10, typed / place % 10)
  meant = typed - (10 * left + right) * place + (10 * right + left) * place
  has_leading_zero = place >= 100 and typed < 100 * place and right == 0
  (if left == right or has_leading_zero { [] } else { [meant] }) + swaps(typed, 10 * place)
}

// The totals that take a swap, in the amount received or in the amount sent. Each comes once.
pub spec fn mistyped_totals(received: Int, fee: Int) -> [Int] {
  in_received = swaps(received, 1).map(meant => meant + fee)
  in_received + swaps(received + fee, 1).filter(total => not in_received.has(total))
}

// No fee, and each of the listed ones once.
pub spec fn possible_fees(listed: [Amount]) -> [Int] {
  last = listed.last() else return [0]
  others = possible_fees(listed[..listed.size - 1])
  if others.has(last.units) { others } else { others + [last.units] }
}

// How many explanations among one buyer's invoices balance to the cent.
pub spec fn balanced(cents: [Int], received: Int, fees: [Int]) -> Int {
  fees.sum(fee => matches(cents, received + fee))
}

// How many need swapped digits.
pub spec fn mistyped(cents: [Int], received: Int, fees: [Int]) -> Int {
  fees.sum(fee => all_matches(cents, mistyped_totals(received, fee)))
}

pub spec fn explained(cents: [Int], received: Int, fees: [Int], is_mistyped: Bool) -> Int {
  if is_mistyped { mistyped(cents, received, fees) } else { balanced(cents, received, fees) }
}

pub spec fn units(amounts: [Money]) -> [Int] { amounts.map(amount => amount.units) }

pub spec fn in_cents(amounts: [Amount]) -> [Int] { amounts.map(amount => amount.units) }
