// The clerk's choices of which invoices a payment is for.
part proofs/choices

import ./label { Label, LabelKey }
import ./ledger { Invoice, Ledger, Payment }
import ./money { Amount, Money }
import ./record { Record }
import ./settlements { Settlement }
import ./sheets { BadLine, Sheet }

data Row { line: Size, payment: Label, invoice: Label }

// The file's rows, by their invoices' keys.
pub type Choices { rows: Map<LabelKey, Row> }

pub fn read(text: Str) -> Choices {
  var sheet = Sheet(text), rows = Map<LabelKey, Row>()
  payment = sheet.required("payment")
  invoice = sheet.required("invoice")
  while sheet.next_row() {
    row = Row {
      line: sheet.line(),
      payment: Label(sheet.filled(payment)),
      invoice: Label(sheet.filled(invoice)),
    }

    sheet.refuse_repeat(invoice, rows.put(row.invoice.key(), row)?.line, "is already chosen")
  }

  Choices { rows }
}

// Returns what's chosen, in the payments' order, and the rest of the books. `books` has only what
// isn't recorded, so a choice that the record already has is passed over.
pub fn Choices.apply(self, books: Ledger, recorded: Record) -> (List<Settlement>, Ledger) {
  proved require books.has_no_repeats()

  // Each choice balances, and nothing in it can be released again by the search.
  claim if succeeds {
    settlements.are_sound(result.0)
      and every choice in result.0 { choice.is_from(books) and choice.is_outside(result.1) }
  }

  claim if succeeds { result.1.has_no_repeats() and result.1.is_part_of(books) }

  // A choice has just the invoices that the clerk gave it.
  claim if succeeds {
    every choice in result.0 {
      every invoice in books.invoices {
        choice.invoices.has(invoice) == (@payment_for(invoice) == choice.payment.id.key())
      }
    }
  }

  // No choice is dropped.
  claim if succeeds {
    every payment in books.payments {
      every invoice in books.invoices {
        if @payment_for(invoice) == payment.id.key() {
          any choice in result.0 { choice.payment == payment }
        }
      }
    }
  }

  // Nothing else is kept from the search.
  claim if succeeds {
    every payment in books.payments {
      result.1.payments.has(payment) or any choice in result.0 { choice.payment == payment }
    }
  }

  claim if succeeds {
    every invoice in books.invoices {
      @payment_for(invoice) is not none or result.1.invoices.has(invoice)
    }
  }

  @check_names(books, recorded)

  by_payment = @by_payment(books.invoices)
  chosen = @settle_each(by_payment, books)
  rest = @unchosen(by_payment, books)
  prove every choice in chosen { choice.is_outside(rest) } by {
    // Both have only invoices of the books, and none of those share an id or a lot.
    no_lot_is_shared(choice.invoices, rest.invoices, books.invoices)
  }

  (chosen, rest)
}

// Invoices, by the key of the payment that they're chosen for, if any.
type Groups = Map<LabelKey?, List<Invoice>>

fn Choices.by_payment(self, invoices: [Invoice]) -> Groups {
  proved require ledger.are_distinct(invoices)
  claim @are_groups(result, invoices)

  invoices.group_by(invoice => @payment_for(invoice))
}

fn Choices.settle_each(self, groups: Groups, books: Ledger) -> List<Settlement> {
  proved require books.has_no_repeats(), @are_groups(groups, books.invoices)
  claim if succeeds {
    settlements.are_sound(result)
      and (every choice in result { choice.is_from(books) })
      and are_for(result, groups, books.payments, books.payments.size)
  }

  var chosen = List<Settlement>()
  for at, payment in books.payments {
    invariant settlements.are_sound(chosen)
      and (every choice in chosen { choice.is_from(books) })
      and are_for(chosen, groups, books.payments, at)

    invoices = groups.get(payment.id.key()) else continue
    @check_buyer(payment, invoices)
    next = Settlement { payment, invoices, fee: @fee_of(payment, invoices, books.fees) }
    prove every choice in chosen { settlements.are_apart(choice, next) } by {
      prove choice.payment.id.key() != payment.id.key()
      no_lot_is_shared(choice.invoices, invoices, books.invoices)
    }

    proof settlements.one_more(chosen, next)
    chosen.push(next)
  }

  chosen
}

fn Choices.unchosen(self, groups: Groups, take books: Ledger) -> Ledger {
  proved require books.has_no_repeats()
  claim result.has_no_repeats() and result.is_part_of(old books)
  claim every invoice in (old books).invoices {
    result.invoices.has(invoice) == (@payment_for(invoice) is none)
  }

  claim every payment in (old books).payments {
    result.payments.has(payment) != groups.has(payment.id.key())
  }

  books.invoices.retain(invoice => @payment_for(invoice) is none)
  books.payments.retain(payment => not groups.has(payment.id.key()))
  books
}

// Returns the key of the payment that this invoice is chosen for.
pub fn Choices.payment_for(self, invoice: Invoice) -> LabelKey? {
  row = try @rows.get(invoice.id.key())
  row.payment.key()
}

// Fails if a new choice names a payment or an invoice that's recorded or unknown.
fn Choices.check_names(self, books: Ledger, recorded: Record) {
  payments = Set.of(books.payments.map(payment => payment.id.key()))
  invoices = Set.of(books.invoices.map(invoice => invoice.id.key()))
  for payment, rows in @rows.values().group_by(row => row.payment.key()) {
    first = rows[0]
    if recorded.has_choice(first.payment, rows.map(row => row.invoice)) { continue }
    if recorded.has_payment(first.payment) {
      fail BadLine(first.line, "payment {first.payment.str()} is recorded with other invoices")
    }

    if not payments.has(payment) {
      fail BadLine(first.line, "there is no payment {first.payment.str()}")
    }

    for row in rows {
      id = row.invoice.str()
      if recorded.has_invoice(row.invoice) {
        fail BadLine(row.line, "invoice {id} is already recorded")
      }

      if not invoices.has(row.invoice.key()) { fail BadLine(row.line, "there is no invoice {id}") }
    }
  }
}

fn Choices.line_of(self, invoice: Invoice) -> Size {
  @rows.get(invoice.id.key())?.line else panic("the invoice was chosen")
}

fn Choices.check_buyer(self, payment: Payment, invoices: [Invoice]) {
  claim if succeeds {
    invoices.size > 0
      and (every invoice in invoices { invoice.buyer.key == invoices[0].buyer.key })
      and if payment.buyer is some(payer) { payer.key == invoices[0].buyer.key }
  }

  first = invoices.min_by(invoice => @line_of(invoice)) else panic("a choice has an invoice")
  buyer = payment.buyer else first.buyer
  other = invoices.first_where(invoice => invoice.buyer.key != buyer.key) else return
  problem = "invoice {other.id.str()} is for {other.buyer.name}, and not for {buyer.name}"
  fail BadLine(@line_of(other), problem)
}

// Returns the listed fee, or 0, with which the payment equals the invoices.
fn Choices.fee_of(self, payment: Payment, invoices: [Invoice], fees: [Amount]) -> Money {
  claim if succeeds {
    invoices.sum(invoice => invoice.amount.units) == payment.amount.units + result.units
      and (result == 0 or fees.any(listed => listed == result))
  }

  var cents: i128 = 0
  for invoice in invoices { cents += invoice.amount.units }
  shortfall = cents - payment.amount.units
  if shortfall == 0 { return 0 }
  if fees.first_where(listed => listed.units == shortfall) is some(fee) { return fee }

  total = "the invoices chosen for {payment.id.str()} come to {money.format_total(cents)}"
  received = "{money.format(payment.amount)} was received"
  line = invoices.map(invoice => @line_of(invoice)).min() else panic("a choice has an invoice")
  fail BadLine(line, "{total}, but {received}, and no listed fee explains that")
}
