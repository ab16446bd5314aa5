// The warehouse's unpaid invoices, the payments that it received, and the banks' transfer fees, as
// read from CSV.
import csv
import unicode
import ./label { Label, Seen, key_of }
import ./money { Amount }
import ./names

// `key` is the same for names that differ only in case, spacing or invisible characters.
pub data Buyer { name: Text, key: Text }

pub fn Buyer.named(name: Str) -> Frozen<Buyer> { Frozen.of(Buyer { name, key: names.key(name) }) }

pub data Invoice { id: Label, buyer: Frozen<Buyer>, lot: Label, amount: Amount }

// `amount` is what arrived, after any fee. `buyer` is none if nobody knows who paid.
pub data Payment { id: Label, buyer: Frozen<Buyer>?, amount: Amount, reference: Label = Label("") }

pub data Ledger { invoices: List<Invoice>, payments: List<Payment>, fees: List<Amount> }

pub data BadLine { line: Size, problem: Text }

// No invoice or lot is listed twice.
pub spec fn are_distinct(invoices: [Invoice]) -> Bool {
  every j in 0..invoices.size {
    every i in 0..j {
      key_of(invoices[i].id.str()) != key_of(invoices[j].id.str())
        and key_of(invoices[i].lot.str()) != key_of(invoices[j].lot.str())
    }
  }
}

pub fn read_invoices(text: Str) -> List<Invoice> {
  claim if succeeds { are_distinct(result) }

  var sheet = Sheet.new(text)
  id = sheet.required("invoice")
  buyer = sheet.required("buyer")
  lot = sheet.required("lot")
  amount = sheet.required("amount")

  rows = max_rows(text)
  var invoices = List<Invoice>(), buyers = Buyers(), ids = Seen(rows), lots = Seen(rows)
  invoices.reserve_exact(rows)
  while sheet.next_row() {
    invariant ids.keys.size == invoices.size
      and lots.keys.size == invoices.size
      and are_distinct(invoices)
    invariant every at, invoice in invoices {
      ids.keys[at] == key_of(invoice.id.str()) and lots.keys[at] == key_of(invoice.lot.str())
    }

    invoices.push(Invoice {
      id: sheet.unique(id, edit ids),
      buyer: shared_buyer(sheet.filled(buyer), edit buyers),
      lot: sheet.unique(lot, edit lots),  // Or paying one of its invoices would release a lot.
      amount: sheet.amount(amount),
    })
  }

  invoices
}

pub fn read_payments(text: Str) -> List<Payment> {
  claim if succeeds {
    every j in 0..result.size {
      every i in 0..j { key_of(result[i].id.str()) != key_of(result[j].id.str()) }
    }
  }

  var sheet = Sheet.new(text)
  id = sheet.required("payment")
  buyer = sheet.required("buyer")
  amount = sheet.required("amount")
  reference = sheet.column("reference")

  rows = max_rows(text)
  var payments = List<Payment>(), buyers = Buyers(), ids = Seen(rows)
  payments.reserve_exact(rows)
  while sheet.next_row() {
    invariant ids.keys.size == payments.size
      and every at, payment in payments { ids.keys[at] == key_of(payment.id.str()) }
    invariant every j in 0..payments.size {
      every i in 0..j { ids.keys[i] != ids.keys[j] }
    }

    name = sheet.cell(buyer)
    payments.push(Payment {
      id: sheet.unique(id, edit ids),
      buyer: if names.is_blank(name) { none } else { shared_buyer(name, edit buyers) },
      amount: sheet.amount(amount),
      reference: Label(if reference is some(column) { sheet.cell(column) } else { "" }),
    })
  }

  payments
}

// A fee of 0 is left out, since every payment is tried with no fee anyway.
pub fn read_fees(text: Str) -> List<Amount> {
  var fees = List<Amount>(), sheet = Sheet.new(text)
  amount = sheet.required("amount")
  while sheet.next_row() {
    if money.parse(sheet.cell(amount)) != 0 { fees.push(sheet.amount(amount)) }
  }

  fees
}

// Every row but the header comes after an LF.
fn max_rows(text: Str) -> Size { text.count("\n") }

// The buyers so far, by their names as written.
type Buyers = Map<Text, Frozen<Buyer>>

fn shared_buyer(name: Str, edit buyers: Buyers) -> Frozen<Buyer> {
  buyers.get_or_insert_by(name, () => Buyer.named(name))
}

data Column { name: Text, at: Int }

// A CSV file with a header, read a row at a time.
type Sheet { text: Str, reader: csv.Reader, headings: List<Text> }

fn bad_csv(error: csv.ParseError) -> BadLine {
  BadLine { line: error.line, problem: "{error.kind.message()}" }
}

// `csv.named_reader` would refuse a heading that comes twice, even if it isn't used.
fn Sheet.new(text: Str) -> Sheet {
  var reader = csv.reader(text, ',')
  _ = reader.next() catch e { fail bad_csv(e) }
  if may_hide_row(reader.row, reader.row.size) or may_hide_every_row(reader) {
    fail stray_quote_on(reader.line)
  }

  headings = reader.row.map(heading => names.key(heading))
  Sheet { text, reader, headings }
}

fn stray_quote_on(line: Size) -> BadLine {
  BadLine { line, problem: "a stray quote may be hiding rows in a cell that has several lines" }
}

fn has_line_break(cell: Str) -> Bool { cell.has('\n') or cell.has('\r') }

// CSV reads all that's between two stray quotes as one cell. If they're on different rows and the
// joined row has the right length, that cell has a whole row's commas.
fn may_hide_row(cells: [Text], columns: Size) -> Bool {
  cells.any(cell => has_line_break(cell) and cell.count(",") >= columns - 1)
}

// If no row follows the header, nothing checks its length. So it could be a shorter header that a
// quote has joined to the last row, if the joining cell's commas can make the two equally long.
fn may_hide_every_row(header: csv.Reader) -> Bool {
  for before, heading in header.row {
    after = header.row.size - 1 - before
    if has_line_break(heading) and heading.count(",") >= (before - after).abs() {
      var rest = copy header
      return not (rest.next() catch _ { true })
    }
  }

  false
}

fn Sheet.column(self, name: Str) -> Column? {
  if @headings.count(heading => heading == name) > 1 {
    fail @bad_line("two columns are named {name}")
  }

  Column { name, at: try @headings.find(name) }
}

fn Sheet.required(self, name: Str) -> Column {
  @column(name) else fail @bad_line("there is no {name} column")
}

// Passes over the rows of empty cells that a spreadsheet leaves behind.
fn Sheet.next_row(edit self) -> Bool {
  loop {
    has_row = @reader.next() catch e { fail bad_csv(e) }
    if not has_row { return false }
    if may_hide_row(@reader.row, @headings.size) { fail stray_quote_on(@reader.line) }
    if @reader.row.size != @headings.size {
      fail @bad_line("a row has a different number of cells than the header")
    }

    if @reader.row.any(cell => not cell.is_blank()) { return true }
  }
}

fn Sheet.bad_line(self, take problem: Text) -> BadLine { BadLine { line: @reader.line, problem } }

fn Sheet.cell(self, column: Column) -> Str { unicode.trim(@reader.row[column.at]) }

fn Sheet.filled(self, column: Column) -> Str {
  cell = @cell(column)
  if names.is_blank(cell) { fail @bad_line("the {column.name} is blank") }
  cell
}

fn Sheet.unique(self, column: Column, edit seen: Seen) -> Label {
  claim if succeeds {
    seen.keys == old seen.keys + [key_of(result.str())]
      and not (old seen.keys).has(key_of(result.str()))
  }

  cell = @filled(column)
  if seen.add(key_of(cell)) is some(row) {
    fail @bad_line("{column.name} {cell} is already on line {@line_of(row)}")
  }

  Label(cell)
}

// Reads the file again, to find the line of an earlier row. The rows are numbered from 0.
fn Sheet.line_of(self, row: Size) -> Size {
  var again = Sheet.new(@text)
  for _ in 0..=row { _ = again.next_row() }
  again.reader.line
}

fn Sheet.amount(self, column: Column) -> Amount {
  cell = @filled(column)
  number = money.parse(cell) else fail @bad_line("{cell} isn't an amount such as 1234.50")
  Amount.of(number) else fail @bad_line("an amount has to be from 0.01 to 999,999,999,999,999.99")
}
