// The record of settlements, which has a row for each lot that an earlier run released.
import ./label { Label, key_of }
import ./ledger { Buyers, Invoice, Ledger, Payment }
import ./money { Amount, Money }
import ./names
import ./sheets { BadLine, Sheet }

const headings: List<Text> = ["payment", "invoice", "buyer", "lot", "amount", "received", "fee"]

data Row { line: Size, payment: Label, invoice: Invoice }

// A recorded payment. Its rows have this many `lots`, which come to this many `cents`.
data Receipt { first: Row, received: Amount, fee: Money, lots: Size = 0, cents: i128 = 0 }

// The maps are by `key_of` each name.
pub type Record {
  invoices: Map<Label, Row> = Map(),
  lots: Map<Label, Row> = Map(),
  payments: Map<Label, Receipt> = Map(),
}

pub fn Record.new() -> Record { Record {} }

pub fn Record.lot_count(self) -> Size { @lots.size }

pub fn read(text: Str) -> Record {
  var sheet = Sheet(text), recorded = Record(), buyers = Buyers()
  if sheet.headings.is_empty() { return recorded }

  payment = sheet.required("payment")
  invoice = sheet.required("invoice")
  buyer = sheet.required("buyer")
  lot = sheet.required("lot")
  amount = sheet.required("amount")
  received = sheet.required("received")
  fee = sheet.required("fee")
  if sheet.headings.size != headings.size {
    fail sheet.bad_line("a record has only the columns {headings.join(", ")}")
  }

  while sheet.next_row() {
    row = Row {
      line: sheet.line(),
      payment: Label(sheet.filled(payment)),
      invoice: Invoice {
        id: Label(sheet.filled(invoice)),
        buyer: ledger.shared_buyer(sheet.filled(buyer), edit buyers),
        lot: Label(sheet.filled(lot)),
        amount: sheet.amount(amount),
      },
    }

    add_once(edit recorded.invoices, "invoice", row.invoice.id.str(), row)
    add_once(edit recorded.lots, "lot", row.invoice.lot.str(), row)
    edit receipt = recorded.payments.get_or_insert_by(key_of(row.payment.str()), () => {
      Receipt { first: row, received: sheet.amount(received), fee: sheet.fee(fee) }
    })

    has_money = not names.is_blank(sheet.cell(received)) or not names.is_blank(sheet.cell(fee))
    receipt.add(row, has_money)
  }

  for _, receipt in recorded.payments { receipt.check_balance() }

  recorded
}

fn add_once(edit rows: Map<Label, Row>, noun: Str, name: Str, row: Row) {
  first = rows.get_or_insert(key_of(name), row)
  if first.line != row.line {
    fail row.bad_line("{noun} {name} is already on line {first.line}")
  }
}

fn Row.bad_line(self, take problem: Text) -> BadLine { BadLine { line: @line, problem } }

fn Receipt.add(edit self, row: Row, has_money: Bool) {
  id = row.payment.str()
  if has_money and @lots > 0 {
    fail row.bad_line("payment {id} already has its received and fee on line {@first.line}")
  }

  if row.invoice.buyer.key != @first.invoice.buyer.key {
    fail row.bad_line("payment {id} has another buyer on line {@first.line}")
  }

  @lots += 1
  @cents += row.invoice.amount.units
}

fn Receipt.check_balance(self) {
  if @cents == @received.units + @fee.units { return }
  total = "the lots of payment {@first.payment.str()} come to {money.format_total(@cents)}"
  paid = "{money.format(@received)} was received, with a fee of {money.format(@fee)}"
  fail @first.bad_line("{total}, but {paid}")
}

// Returns the books without what's recorded. It fails, with a line of the record, if they disagree
// with it.
pub fn Record.unsettled(self, take books: Ledger) -> Ledger {
  if @invoices.is_empty() and @lots.is_empty() and @payments.is_empty() { return books }
  for invoice in books.invoices { @check_invoice(invoice) }
  for payment in books.payments { @check_payment(payment) }

  books.invoices.retain(invoice => not @has_invoice(invoice.id))
  books.payments.retain(payment => not @has_payment(payment.id))
  books
}

pub fn Record.has_invoice(self, id: Label) -> Bool { @invoices.has(key_of(id.str())) }

pub fn Record.has_payment(self, id: Label) -> Bool { @payments.has(key_of(id.str())) }

fn Record.check_invoice(self, now: Invoice) {
  (id, lot) = (now.id.str(), now.lot.str())
  if @invoices.get(key_of(id)) is some(row) {
    if difference(row.invoice, now) is some(change) {
      fail row.bad_line("invoice {id} now has another {change}")
    }
  } else if @lots.get(key_of(lot)) is some(row) {
    fail row.bad_line("lot {lot} now has another invoice, {id}")
  }
}

// Says what `now` has that `was` doesn't, other than its id.
fn difference(was: Invoice, now: Invoice) -> Text? {
  if now.buyer.key != was.buyer.key { return "buyer, {now.buyer.name}" }
  if key_of(now.lot.str()) != key_of(was.lot.str()) { return "lot, {now.lot.str()}" }
  if now.amount != was.amount { return "amount, {money.format(now.amount)}" }
  none
}

fn Record.check_payment(self, now: Payment) {
  id = now.id.str()
  receipt = @payments.get(key_of(id)) else return
  if now.amount != receipt.received {
    fail receipt.first.bad_line("payment {id} now has another amount, {money.format(now.amount)}")
  }

  if now.buyer is some(payer) and payer.key != receipt.first.invoice.buyer.key {
    fail receipt.first.bad_line("payment {id} now names another buyer, {payer.name}")
  }
}
