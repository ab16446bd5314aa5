// The warehouse's unpaid invoices, the payments that it received, and the banks' transfer fees, as
// read from CSV.
import csv
import unicode
import ./money { Amount }

// `key` is the same for names that differ only in case.
pub data Buyer { name: Text, key: Text }

pub fn Buyer.new(name: Str) -> Buyer { Buyer { name, key: unicode.name_key(name) } }

pub data Invoice { id: Text, buyer: Buyer, lot: Text, amount: Amount }

// `amount` is what arrived, after any fee. `buyer` is none if nobody knows who paid.
pub data Payment { id: Text, buyer: Buyer?, amount: Amount, reference: Text = "" }

pub data Ledger { invoices: List<Invoice>, payments: List<Payment>, fees: List<Amount> }

pub data BadLine { line: Size, problem: Text }

pub fn read_invoices(text: Str) -> List<Invoice> {
  var invoices = List<Invoice>(), ids = Map<Text, Size>(), lots = Map<Text, Size>()
  var sheet = Sheet.new(text, ["invoice", "buyer", "lot", "amount"])
  while sheet.next_row() {
    invoices.push(Invoice {
      id: sheet.unique("invoice", edit ids),
      buyer: Buyer.new(sheet.filled("buyer")),
      lot: sheet.unique("lot", edit lots),  // Or paying one of its invoices would release a lot.
      amount: sheet.amount(),
    })
  }

  invoices
}

pub fn read_payments(text: Str) -> List<Payment> {
  var payments = List<Payment>(), ids = Map<Text, Size>()
  var sheet = Sheet.new(text, ["payment", "buyer", "amount"])
  while sheet.next_row() {
    name = sheet.cell("buyer")
    payments.push(Payment {
      id: sheet.unique("payment", edit ids),
      buyer: if name.is_empty() { none } else { Buyer.new(name) },
      amount: sheet.amount(),
      reference: sheet.cell("reference"),
    })
  }

  payments
}

// A fee of 0 is left out, since every payment is tried with no fee anyway.
pub fn read_fees(text: Str) -> List<Amount> {
  var fees = List<Amount>(), sheet = Sheet.new(text, ["amount"])
  while sheet.next_row() {
    if money.parse(sheet.cell("amount")) != 0 { fees.push(sheet.amount()) }
  }

  fees
}

// A CSV file with a header, read a row at a time.
type Sheet { reader: csv.Reader }

fn bad_csv(error: csv.ParseError) -> BadLine {
  BadLine { line: error.line, problem: "{error.kind.message()}" }
}

fn Sheet.new(text: Str, columns: [Str]) -> Sheet {
  var reader = csv.named_reader(text, ',') catch e { fail bad_csv(e) }
  reader.rename_columns(name => unicode.name_key(name)) catch e { fail bad_csv(e) }
  for column in columns {
    if not reader.names.has(column) {
      fail BadLine { line: reader.line, problem: "there is no {column} column" }
    }
  }

  Sheet { reader }
}

// Passes over the rows of empty cells that a spreadsheet leaves behind.
fn Sheet.next_row(edit self) -> Bool {
  loop {
    has_row = @reader.next() catch e { fail bad_csv(e) }
    if not has_row { return false }
    if @reader.row.any(cell => not cell.is_blank()) { return true }
  }
}

fn Sheet.bad_line(self, take problem: Text) -> BadLine { BadLine { line: @reader.line, problem } }

// An optional column that isn't there reads as empty.
fn Sheet.cell(self, column: Str) -> Str { unicode.trim(@reader.get(column) else "") }

fn Sheet.filled(self, column: Str) -> Str {
  cell = @cell(column)
  if cell.is_empty() { fail @bad_line("the {column} is blank") }
  cell
}

// `seen` has the line of each earlier value in this column.
fn Sheet.unique(self, column: Str, edit seen: Map<Text, Size>) -> Text {
  cell = @filled(column)
  key = unicode.name_key(cell)
  if seen.get(key) is some(line) { fail @bad_line("{column} {cell} is already on line {line}") }
  seen[key] = @reader.line
  cell
}

fn Sheet.amount(self) -> Amount {
  cell = @filled("amount")
  number = money.parse(cell) else fail @bad_line("{cell} isn't an amount such as 1234.50")
  Amount.of(number) else fail @bad_line("an amount has to be from 0.01 to 999,999,999,999,999.99")
}
