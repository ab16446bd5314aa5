// The warehouse's unpaid invoices, the payments that it received, and the banks' transfer fees, as
// read from CSV.
import ./label { Label, Seen }
import ./money { Amount }
import ./names
import ./sheets { Sheet }

// `name` is as it was typed, and `key` is its `names.key`, by which buyers are compared.
pub data Buyer { name: Text, key: Text }

pub fn Buyer.named(name: Str) -> Frozen<Buyer> { Frozen.of(Buyer { name, key: names.key(name) }) }

pub data Invoice { id: Label, buyer: Frozen<Buyer>, lot: Label, amount: Amount }

// `amount` is what arrived, after any fee. `buyer` is none if nobody knows who paid.
pub data Payment { id: Label, buyer: Frozen<Buyer>?, amount: Amount, reference: Label = Label("") }

pub data Ledger { invoices: List<Invoice>, payments: List<Payment>, fees: List<Amount> }

// No invoice or lot is listed twice.
pub spec fn are_distinct(invoices: [Invoice]) -> Bool {
  every j in 0..invoices.size {
    every i in 0..j {
      invoices[i].id.key() != invoices[j].id.key()
        and invoices[i].lot.key() != invoices[j].lot.key()
    }
  }
}

// No payment is listed twice.
pub spec fn payments_are_distinct(payments: [Payment]) -> Bool {
  every j in 0..payments.size {
    every i in 0..j { payments[i].id.key() != payments[j].id.key() }
  }
}

pub spec fn Ledger.has_no_repeats(self) -> Bool {
  are_distinct(@invoices) and payments_are_distinct(@payments)
}

// These books have the same fees as `whole`, and some of its invoices and payments.
pub spec fn Ledger.is_part_of(self, whole: Ledger) -> Bool {
  @fees == whole.fees
    and (every invoice in @invoices { whole.invoices.has(invoice) })
    and every payment in @payments { whole.payments.has(payment) }
}

pub fn read_invoices(text: Str) -> List<Invoice> {
  claim if succeeds { are_distinct(result) }

  var sheet = Sheet.new(text)
  id = sheet.required("invoice")
  buyer = sheet.required("buyer")
  lot = sheet.required("lot")
  amount = sheet.required("amount")

  rows = max_rows(text)
  var invoices = List<Invoice>(), buyers = Buyers(), ids = Seen(rows), lots = Seen(rows)
  invoices.reserve_exact(rows)
  while sheet.next_row() {
    invariant ids.keys.size == invoices.size
      and lots.keys.size == invoices.size
      and are_distinct(invoices)
    invariant every at, invoice in invoices {
      ids.keys[at] == invoice.id.key() and lots.keys[at] == invoice.lot.key()
    }

    invoices.push(Invoice {
      id: sheet.unique(id, edit ids),
      buyer: checked_buyer(sheet, sheet.filled(buyer), edit buyers),
      lot: sheet.unique(lot, edit lots),  // Or paying one of its invoices would release a lot.
      amount: sheet.amount(amount),
    })
  }

  invoices
}

pub fn read_payments(text: Str) -> List<Payment> {
  claim if succeeds { payments_are_distinct(result) }

  var sheet = Sheet.new(text)
  id = sheet.required("payment")
  buyer = sheet.required("buyer")
  amount = sheet.required("amount")
  reference = sheet.column("reference")

  rows = max_rows(text)
  var payments = List<Payment>(), buyers = Buyers(), ids = Seen(rows)
  payments.reserve_exact(rows)
  while sheet.next_row() {
    invariant ids.keys.size == payments.size and payments_are_distinct(payments)
    invariant every at, payment in payments { ids.keys[at] == payment.id.key() }

    name = sheet.cell(buyer)
    payments.push(Payment {
      id: sheet.unique(id, edit ids),
      buyer: if names.is_blank(name) { none } else { checked_buyer(sheet, name, edit buyers) },
      amount: sheet.amount(amount),
      reference: Label(if reference is some(column) { sheet.cell(column) } else { "" }),
    })
  }

  payments
}

// A fee of 0 is left out, since every payment is tried with no fee anyway.
pub fn read_fees(text: Str) -> List<Amount> {
  var fees = List<Amount>(), sheet = Sheet.new(text)
  amount = sheet.required("amount")
  while sheet.next_row() {
    if Amount.of(sheet.fee(amount)) is some(fee) { fees.push(fee) }
  }

  fees
}

// Every row but the header comes after an LF.
fn max_rows(text: Str) -> Size { text.count("\n") }

// The buyers so far, by their names as written.
pub type Buyers = Map<Text, Frozen<Buyer>>

// Returns the Buyer that all the rows with this name share.
pub fn shared_buyer(name: Str, edit buyers: Buyers) -> Frozen<Buyer> {
  buyers.get_or_insert_by(name, () => Buyer.named(name))
}

// Refuses a name such as a ditto mark, which would part a buyer's lots. Each is checked only once.
fn checked_buyer(sheet: Sheet, name: Str, edit buyers: Buyers) -> Frozen<Buyer> {
  already_checked = buyers.size
  buyer = shared_buyer(name, edit buyers)
  if buyers.size > already_checked and not names.has_letter_or_digit(name) {
    fail sheet.bad_line("the buyer has no letter or digit")
  }

  buyer
}
