// The warehouse's unpaid invoices, the payments that it received, and the banks' transfer fees, as
// read from CSV.
import csv
import unicode
import ./label { Label, Seen }
import ./money { Amount }

// `key` is the same for names that differ only in case.
pub data Buyer { name: Text, key: Text }

pub fn Buyer.named(name: Str) -> Frozen<Buyer> {
  Frozen.of(Buyer { name, key: unicode.name_key(name) })
}

pub data Invoice { id: Label, buyer: Frozen<Buyer>, lot: Label, amount: Amount }

// `amount` is what arrived, after any fee. `buyer` is none if nobody knows who paid.
pub data Payment { id: Label, buyer: Frozen<Buyer>?, amount: Amount, reference: Label = Label("") }

pub data Ledger { invoices: List<Invoice>, payments: List<Payment>, fees: List<Amount> }

pub data BadLine { line: Size, problem: Text }

pub fn read_invoices(text: Str) -> List<Invoice> {
  var sheet = Sheet.new(text)
  id = sheet.required("invoice")
  buyer = sheet.required("buyer")
  lot = sheet.required("lot")
  amount = sheet.required("amount")

  rows = max_rows(text)
  var invoices = List<Invoice>(), buyers = Buyers(), ids = Seen(rows), lots = Seen(rows)
  invoices.reserve_exact(rows)
  while sheet.next_row() {
    invoices.push(Invoice {
      id: sheet.unique(id, edit ids),
      buyer: shared_buyer(sheet.filled(buyer), edit buyers),
      lot: sheet.unique(lot, edit lots),  // Or paying one of its invoices would release a lot.
      amount: sheet.amount(amount),
    })
  }

  invoices
}

pub fn read_payments(text: Str) -> List<Payment> {
  var sheet = Sheet.new(text)
  id = sheet.required("payment")
  buyer = sheet.required("buyer")
  amount = sheet.required("amount")
  reference = sheet.column("reference")

  rows = max_rows(text)
  var payments = List<Payment>(), buyers = Buyers(), ids = Seen(rows)
  payments.reserve_exact(rows)
  while sheet.next_row() {
    name = sheet.cell(buyer)
    payments.push(Payment {
      id: sheet.unique(id, edit ids),
      buyer: if name.is_empty() { none } else { shared_buyer(name, edit buyers) },
      amount: sheet.amount(amount),
      reference: Label(if reference is some(column) { sheet.cell(column) } else { "" }),
    })
  }

  payments
}

// A fee of 0 is left out, since every payment is tried with no fee anyway.
pub fn read_fees(text: Str) -> List<Amount> {
  var fees = List<Amount>(), sheet = Sheet.new(text)
  amount = sheet.required("amount")
  while sheet.next_row() {
    if money.parse(sheet.cell(amount)) != 0 { fees.push(sheet.amount(amount)) }
  }

  fees
}

// Every row but the header comes after an LF.
fn max_rows(text: Str) -> Size { text.count("\n") }

// The buyers so far, by their names as written.
type Buyers = Map<Text, Frozen<Buyer>>

fn shared_buyer(name: Str, edit buyers: Buyers) -> Frozen<Buyer> {
  buyers.get_or_insert_by(name, () => Buyer.named(name))
}

data Column { name: Text, at: Int }

// A CSV file with a header, read a row at a time.
type Sheet { text: Str, reader: csv.Reader }

fn bad_csv(error: csv.ParseError) -> BadLine {
  BadLine { line: error.line, problem: "{error.kind.message()}" }
}

fn Sheet.new(text: Str) -> Sheet {
  var reader = csv.named_reader(text, ',') catch e { fail bad_csv(e) }
  reader.rename_columns(name => unicode.name_key(name)) catch e { fail bad_csv(e) }
  Sheet { text, reader }
}

fn Sheet.column(self, name: Str) -> Column? { Column { name, at: try @reader.names.find(name) } }

fn Sheet.required(self, name: Str) -> Column {
  @column(name) else fail @bad_line("there is no {name} column")
}

// Passes over the rows of empty cells that a spreadsheet leaves behind.
fn Sheet.next_row(edit self) -> Bool {
  loop {
    has_row = @reader.next() catch e { fail bad_csv(e) }
    if not has_row { return false }
    if @reader.row.any(cell => not cell.is_blank()) { return true }
  }
}

fn Sheet.bad_line(self, take problem: Text) -> BadLine { BadLine { line: @reader.line, problem } }

fn Sheet.cell(self, column: Column) -> Str { unicode.trim(@reader.row[column.at]) }

fn Sheet.filled(self, column: Column) -> Str {
  cell = @cell(column)
  if cell.is_empty() { fail @bad_line("the {column.name} is blank") }
  cell
}

fn Sheet.unique(self, column: Column, edit seen: Seen) -> Label {
  label = Label(@filled(column))
  if not seen.add(label) and @earlier_line(column) is some(line) {
    fail @bad_line("{column.name} {label.str()} is already on line {line}")
  }

  label
}

// Reads the file again, to find an earlier row that has the same in this column.
fn Sheet.earlier_line(self, column: Column) -> Size? {
  key = unicode.name_key(@cell(column))
  var again = Sheet.new(@text)
  while again.next_row() and again.reader.line < @reader.line {
    if unicode.name_key(again.cell(column)) == key { return again.reader.line }
  }

  none
}

fn Sheet.amount(self, column: Column) -> Amount {
  cell = @filled(column)
  number = money.parse(cell) else fail @bad_line("{cell} isn't an amount such as 1234.50")
  Amount.of(number) else fail @bad_line("an amount has to be from 0.01 to 999,999,999,999,999.99")
}
