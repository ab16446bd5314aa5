// The clerk's choices of which invoices a payment is for.
import ./label { Label, key_of }
import ./ledger { Invoice, Ledger, Payment }
import ./money { Amount, Money }
import ./record { Record }
import ./settlements { Settlement }
import ./sheets { BadLine, Sheet }

data Row { line: Size, payment: Label, invoice: Label }

fn Row.bad_line(self, take problem: Text) -> BadLine { BadLine { line: @line, problem } }

// The file's rows, by `key_of` their invoices.
pub type Choices { rows: Map<Label, Row> }

pub fn read(text: Str) -> Choices {
  var sheet = Sheet(text), rows = Map<Label, Row>()
  payment = sheet.required("payment")
  invoice = sheet.required("invoice")
  while sheet.next_row() {
    row = Row {
      line: sheet.line(),
      payment: Label(sheet.filled(payment)),
      invoice: Label(sheet.filled(invoice)),
    }

    key = key_of(row.invoice.str())
    if rows.get(key) is some(first) {
      fail row.bad_line("invoice {row.invoice.str()} is already chosen on line {first.line}")
    }

    rows[key] = row
  }

  Choices { rows }
}

// Returns what's chosen, in the payments' order, and the rest of the books. `books` has only what
// isn't recorded, so a choice that the record already has is passed over.
pub fn Choices.apply(self, books: Ledger, recorded: Record) -> (List<Settlement>, Ledger) {
  @check_names(books, recorded)

  by_payment = books.invoices.group_by(invoice => @payment_for(invoice))
  var chosen = List<Settlement>()
  for payment in books.payments {
    invoices = by_payment.get(key_of(payment.id.str())) else continue
    @check_buyer(payment, invoices)
    chosen.push(Settlement { payment, invoices, fee: @fee_of(payment, invoices, books.fees) })
  }

  rest = Ledger {
    invoices: books.invoices.filter(invoice => @payment_for(invoice) is none),
    payments: books.payments.filter(payment => not by_payment.has(key_of(payment.id.str()))),
    fees: books.fees,
  }

  (chosen, rest)
}

// Returns the key of the payment that this invoice is chosen for.
pub fn Choices.payment_for(self, invoice: Invoice) -> Label? {
  row = try @rows.get(key_of(invoice.id.str()))
  key_of(row.payment.str())
}

// Fails if a new choice names a payment or an invoice that's recorded or unknown.
fn Choices.check_names(self, books: Ledger, recorded: Record) {
  payments = Set.of(books.payments.map(payment => key_of(payment.id.str())))
  invoices = Set.of(books.invoices.map(invoice => key_of(invoice.id.str())))
  for payment, rows in @rows.values().group_by(row => key_of(row.payment.str())) {
    first = rows[0]
    if recorded.has_choice(first.payment, rows.map(row => row.invoice)) { continue }
    if recorded.has_payment(first.payment) {
      fail first.bad_line("payment {first.payment.str()} is recorded with other invoices")
    }

    if not payments.has(payment) {
      fail first.bad_line("there is no payment {first.payment.str()}")
    }

    for row in rows {
      id = row.invoice.str()
      if recorded.has_invoice(row.invoice) { fail row.bad_line("invoice {id} is already recorded") }
      if not invoices.has(key_of(id)) { fail row.bad_line("there is no invoice {id}") }
    }
  }
}

fn Choices.line_of(self, invoice: Invoice) -> Size {
  @rows.get(key_of(invoice.id.str()))?.line else panic("the invoice was chosen")
}

fn Choices.check_buyer(self, payment: Payment, invoices: [Invoice]) {
  first = invoices.min_by(invoice => @line_of(invoice)) else panic("a choice has an invoice")
  buyer = payment.buyer else first.buyer
  other = invoices.first_where(invoice => invoice.buyer.key != buyer.key) else return
  fail BadLine {
    line: @line_of(other),
    problem: "invoice {other.id.str()} is for {other.buyer.name}, and not for {buyer.name}",
  }
}

// Returns the listed fee, or 0, with which the payment equals the invoices.
fn Choices.fee_of(self, payment: Payment, invoices: [Invoice], fees: [Amount]) -> Money {
  var cents: i128 = 0
  for invoice in invoices { cents += invoice.amount.units }
  shortfall = cents - payment.amount.units
  if shortfall == 0 { return 0 }
  if fees.first_where(listed => listed.units == shortfall) is some(fee) { return fee }

  total = "the invoices chosen for {payment.id.str()} come to {money.format_total(cents)}"
  received = "{money.format(payment.amount)} was received"
  fail BadLine {
    line: invoices.map(invoice => @line_of(invoice)).min() else panic("a choice has an invoice"),
    problem: "{total}, but {received}, and no listed fee explains that",
  }
}
