// Sorts a ledger's invoices and payments by buyer, ready to search.
part proofs/plan

import ./ledger { Invoice, Ledger, Payment }
import ./model
import ./money { Amount, Money }
import ./readings

// A buyer's invoices, as positions in the ledger, and their amounts.
pub data Debtor { invoices: List<Size> = [], amounts: List<Amount> = [] }

// The debtors are in the order of their first invoices. `named` has the positions of the payments
// in each one's name, and `unnamed` those with no name. `received` has every payment's amount.
pub data Plan {
  debtors: List<Debtor>,
  named: List<List<Size>>,
  unnamed: List<Size>,
  received: List<Amount>,
  fees: List<Money>,
}

// The payments that a debtor's search is for.
pub spec fn Plan.asked(self, debtor: Int) -> [Size] { (@named.get(debtor) else []) + @unnamed }

// What a debtor's search adds to a payment's count.
pub spec fn Plan.share(self, debtor: Int, payment: Int, is_mistyped: Bool) -> Int {
  if not (0 <= debtor < @debtors.size and 0 <= payment < @received.size) { return 0 }
  count = model.explained(
    model.in_cents(@debtors[debtor].amounts),
    @received[payment].units,
    model.units(@fees),
    is_mistyped,
  )
  @asked(debtor).sum(asked => if asked == payment { count } else { 0 })
}

pub spec fn Plan.all_shares(self, payment: Int, is_mistyped: Bool) -> Int {
  range_list(0, @debtors.size).sum(debtor => @share(debtor, payment, is_mistyped))
}

pub fn Plan.new(books: Ledger) -> Plan {
  claim result.received.size == books.payments.size
  claim every at, payment in books.payments {
    every is_mistyped: Bool {
      result.all_shares(at, is_mistyped) == model.explanations(books, payment, is_mistyped)
    }
  }

  (debtors, numbers) = debtors_of(books.invoices)
  var named = List.filled(debtors.size, List<Size>()), unnamed = List<Size>()
  for at, payment in books.payments {
    invariant every number, key in model.buyers(books.invoices) {
      has_payments(named[number], books.payments, at, key)
    }

    if payment.buyer is not some(buyer) {
      unnamed.push(at)
    } else if numbers.get(buyer.key) is some(number) {
      named[number].push(at)
    }
  }

  received = books.payments.map(payment => payment.amount)
  plan = Plan { debtors, named, unnamed, received, fees: readings.fees_to_try(books.fees) }
  prove every at, payment in books.payments {
    every is_mistyped: Bool {
      plan.all_shares(at, is_mistyped) == model.explanations(books, payment, is_mistyped)
    }
  } by {
    shares_add_up(plan, books, at, is_mistyped)
  }

  plan
}

// Also returns each debtor's number, by the buyer's key.
fn debtors_of(invoices: [Invoice]) -> (List<Debtor>, Map<Text, Size>) {
  claim are_debtors(result.0, invoices) and are_numbers(result.1, model.buyers(invoices))

  var debtors = List<Debtor>(), numbers = Map<Text, Size>()
  for at, invoice in invoices {
    invariant are_debtors(debtors, invoices[..at])
      and are_numbers(numbers, model.buyers(invoices[..at]))

    proof one_more_invoice(invoices, at)
    proof stranger_owes_nothing(invoices[..at], invoice.buyer.key)
    number = numbers.get_or_insert(invoice.buyer.key, debtors.size)
    if number == debtors.size { debtors.push(Debtor {}) }
    debtors[number].invoices.push(at)
    debtors[number].amounts.push(invoice.amount)
  }

  prove invoices[..invoices.size] == invoices
  (debtors, numbers)
}

pub fn Plan.needs_search(self, debtor: Size) -> Bool {
  claim result == (@asked(debtor).size > 0)

  @named[debtor].size + @unnamed.size > 0
}

// Returns the positions of the debtor's own payments, and then of all those with no name.
pub fn Plan.payments(self, debtor: Size) -> List<Size> {
  claim result == @asked(debtor)

  @named[debtor] + @unnamed
}
