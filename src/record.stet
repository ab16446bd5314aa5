// The record of settlements, which has a row for each lot that an earlier run released.
import csv
import ./label { Label, LabelKey }
import ./ledger { Buyers, Invoice, Ledger, Payment }
import ./money { Amount, Money }
import ./names
import ./settlements { Settlement }
import ./sheets { BadLine, Sheet }

const headings: List<Text> = ["payment", "invoice", "buyer", "lot", "amount", "received", "fee"]

data Row { line: Size, payment: Label, invoice: Invoice }

// A recorded payment. Its rows have this many `lots`, which come to this many `cents`.
data Receipt { first: Row, received: Amount, fee: Money, lots: Size = 0, cents: i128 = 0 }

// `columns` has the headings in the file's order. The maps are by each id's or lot's key.
pub type Record {
  pub readonly text: Text = "",
  columns: List<Text> = [],
  invoices: Map<LabelKey, Row> = Map(),
  lots: Map<LabelKey, Row> = Map(),
  payments: Map<LabelKey, Receipt> = Map(),
}

pub fn Record.new() -> Record { Record {} }

pub fn Record.lot_count(self) -> Size { @lots.size }

pub fn read(text: Str) -> Record {
  claim if succeeds { result.text == text }

  var sheet = Sheet(text), buyers = Buyers()
  var recorded = Record { text, columns: sheet.headings }
  if sheet.headings.is_empty() { return recorded }

  payment = sheet.required("payment")
  invoice = sheet.required("invoice")
  buyer = sheet.required("buyer")
  lot = sheet.required("lot")
  amount = sheet.required("amount")
  received = sheet.required("received")
  fee = sheet.required("fee")
  if sheet.headings.size != headings.size {
    fail sheet.bad_line("a record has only the columns {headings.join(", ")}")
  }

  while sheet.next_row() {
    row = Row {
      line: sheet.line(),
      payment: Label(sheet.filled(payment)),
      invoice: Invoice {
        id: Label(sheet.filled(invoice)),
        // This isn't `checked_buyer`. Older versions saved ditto marks as buyers, and a recorded
        // row is never changed, so refusing one would stop every later run.
        buyer: ledger.shared_buyer(sheet.filled(buyer), edit buyers),
        lot: Label(sheet.filled(lot)),
        amount: sheet.amount(amount),
      },
    }

    sheet.refuse_repeat(invoice, recorded.invoices.put(row.invoice.id.key(), row)?.line)
    sheet.refuse_repeat(lot, recorded.lots.put(row.invoice.lot.key(), row)?.line)
    edit receipt = recorded.payments.get_or_insert_by(row.payment.key(), () => {
      Receipt { first: row, received: sheet.amount(received), fee: sheet.fee(fee) }
    })

    has_money = not names.is_blank(sheet.cell(received)) or not names.is_blank(sheet.cell(fee))
    receipt.add(row, has_money)
  }

  for _, receipt in recorded.payments { receipt.check_balance() }

  recorded
}

fn Receipt.add(edit self, row: Row, has_money: Bool) {
  id = row.payment.str()
  if has_money and @lots > 0 {
    fail BadLine(row.line, "payment {id} already has its received and fee on line {@first.line}")
  }

  if row.invoice.buyer.key != @first.invoice.buyer.key {
    fail BadLine(row.line, "payment {id} has another buyer on line {@first.line}")
  }

  @lots += 1
  @cents += row.invoice.amount.units
}

fn Receipt.check_balance(self) {
  if @cents == @received.units + @fee.units { return }
  total = "the lots of payment {@first.payment.str()} come to {money.format_total(@cents)}"
  paid = "{money.format(@received)} was received, with a fee of {money.format(@fee)}"
  fail BadLine(@first.line, "{total}, but {paid}")
}

// Returns the books without what's recorded. It fails, with a line of the record, if they disagree
// with it.
pub fn Record.unsettled(self, take books: Ledger) -> Ledger {
  claim if succeeds {
    result.invoices == (old books).invoices.filter(invoice => not @has_invoice(invoice.id))
      and result.payments == (old books).payments.filter(payment => not @has_payment(payment.id))
      and result.is_part_of(old books)
      and (result.has_no_repeats() or not (old books).has_no_repeats())
  }

  // A recorded lot can't come back on another invoice.
  claim if succeeds {
    every invoice in result.invoices { not @has_lot(invoice.lot) }
  }

  if @invoices.is_empty() and @lots.is_empty() and @payments.is_empty() { return books }
  for invoice in books.invoices { @check_invoice(invoice) }
  for payment in books.payments { @check_payment(payment) }

  books.invoices.retain(invoice => not @has_invoice(invoice.id))
  books.payments.retain(payment => not @has_payment(payment.id))
  books
}

pub fn Record.has_invoice(self, id: Label) -> Bool { @invoices.has(id.key()) }

pub fn Record.has_lot(self, lot: Label) -> Bool { @lots.has(lot.key()) }

pub fn Record.has_payment(self, id: Label) -> Bool { @payments.has(id.key()) }

// Whether the payment is recorded with just these invoices, of which no two may be the same.
pub fn Record.has_choice(self, payment: Label, invoices: [Label]) -> Bool {
  key = payment.key()
  @payments.get(key)?.lots == invoices.size and invoices.all(id => {
    @invoices.get(id.key()) is some(row) and row.payment.key() == key
  })
}

fn Record.check_invoice(self, now: Invoice) {
  (id, lot) = (now.id.str(), now.lot.str())
  if @invoices.get(now.id.key()) is some(row) {
    if difference(row.invoice, now) is some(change) {
      fail BadLine(row.line, "invoice {id} now has another {change}")
    }
  } else if @lots.get(now.lot.key()) is some(row) {
    fail BadLine(row.line, "lot {lot} now has another invoice, {id}")
  }
}

// Says what `now` has that `was` doesn't, other than its id.
fn difference(was: Invoice, now: Invoice) -> Text? {
  if now.buyer.key != was.buyer.key { return "buyer, {now.buyer.name}" }
  if now.lot.key() != was.lot.key() { return "lot, {now.lot.str()}" }
  if now.amount != was.amount { return "amount, {money.format(now.amount)}" }
  none
}

fn Record.check_payment(self, now: Payment) {
  id = now.id.str()
  receipt = @payments.get(now.id.key()) else return
  line = receipt.first.line
  if now.amount != receipt.received {
    fail BadLine(line, "payment {id} now has another amount, {money.format(now.amount)}")
  }

  if now.buyer is some(payer) and payer.key != receipt.first.invoice.buyer.key {
    fail BadLine(line, "payment {id} now names another buyer, {payer.name}")
  }
}

// Returns the file's text, followed by a row for each released lot.
pub fn Record.text_with(self, released: [Settlement]) -> Text {
  claim result.bytes.starts_with(@text.bytes)
  claim released.is_empty()
    or (last read(written) returned saved
      and written == result
      and saved.keeps(self)
      and every release in released { saved.has(release) })

  if released.is_empty() { return @text }

  // A record that can't be read would stop every later run, so it's read before it's saved.
  text = @text + @new_rows(released)
  saved = read(text) catch _ { panic("the new record can't be read") }
  if not saved.keeps(self) or not released.all(release => saved.has(release)) {
    panic("the new record lacks a settlement")
  }

  text
}

fn Record.new_rows(self, released: [Settlement]) -> Text {
  has_crlf = @text.cut('\n').0.ends_with("\r")
  var writer = csv.Writer.for_programs(',', if has_crlf { :crlf } else { :lf })
  columns = if @columns.is_empty() { headings } else { @columns }
  if @columns.is_empty() { writer.write_row(headings) }

  order = columns.map(name => headings.find(name) else panic("a record has no other column"))
  for release in released {
    for place in 0..release.invoices.size {
      cells = cells_of(release, place)
      for at in order { writer.write_cell(cells[at]) }
      writer.end_row()
    }
  }

  is_mid_line = not @columns.is_empty() and not @text.ends_with("\n")
  line_end = if not is_mid_line { "" } else if has_crlf { "\r\n" } else { "\n" }
  line_end + writer.take_text()
}

// These are in the order of `headings`.
fn cells_of(release: Settlement, place: Size) -> List<Text> {
  invoice = release.invoices[place]
  [
    release.payment.id.str(),
    invoice.id.str(),
    invoice.buyer.name,
    invoice.lot.str(),
    "{invoice.amount}",
    if place == 0 { "{release.payment.amount}" } else { "" },
    if place == 0 { "{release.fee}" } else { "" },
  ]
}

// Whether this payment is recorded, with just these lots and this money.
pub fn Record.has(self, settlement: Settlement) -> Bool {
  payment = settlement.payment.id.key()
  receipt = @payments.get(payment) else return false
  receipt.received == settlement.payment.amount
    and receipt.fee == settlement.fee
    and receipt.lots == settlement.invoices.size
    and settlement.invoices.all(invoice => {
      @lots.has(invoice.lot.key())
        and @invoices.get(invoice.id.key()) is some(row)
        and row.payment.key() == payment
        and difference(row.invoice, invoice) is none
    })
}

// Whether all that was in `earlier` is still here, unchanged.
pub fn Record.keeps(self, earlier: Record) -> Bool {
  earlier.invoices.all((id, row) => @invoices.get(id) == row)
    and earlier.lots.all((lot, row) => @lots.get(lot) == row)
    and earlier.payments.all((id, receipt) => @payments.get(id) == receipt)
}

// Neither the payment nor any of its invoices or lots is recorded.
pub spec fn Record.has_none_of(self, settlement: Settlement) -> Bool {
  not @has_payment(settlement.payment.id) and every invoice in settlement.invoices {
    not @has_invoice(invoice.id) and not @has_lot(invoice.lot)
  }
}

// What one run saves is in every later record, so no later run can release any of it.
pub proof fn is_settled_once(first: Settlement, saved: Record, later: Record, second: Settlement) {
  require saved.has(first), later.keeps(saved)
  claim if later.has(first) returns is_there { is_there }
  claim if later.has_none_of(second) { settlements.are_apart(first, second) }
}
