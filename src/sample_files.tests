// CSV files for the readers' tests.
import csv
import sim
import ./ledger
import ./sheets { BadLine }

// Returns the rows with their columns in any order, and with other columns and empty rows among
// them. The first row is the header.
pub fn laid_out_anyhow(rows: [List<Text>]) -> List<List<Text>> {
  var sheet = List.filled(rows.size, List<Text>())
  for column in 0..rows[0].size {
    at = Sim.below(column + 1)
    for i, row in rows { sheet[i].insert(at, row[column]) }
  }

  others: List<Text> = ["", " ", "Date", "DATE", "amount due", "1,200.50", "a \"b\" c"]
  for _ in 0..Sim.below(4) {
    at = Sim.below(sheet[0].size + 1)
    for edit row in sheet { row.insert(at, sim.one_of(others)) }
  }

  columns = sheet[0].size
  for _ in 0..Sim.below(3) {
    sheet.insert(1 + Sim.below(sheet.size), List<Text>.filled(columns, ""))
  }

  sheet
}

pub fn csv_of(rows: [List<Text>]) -> Text {
  var writer = csv.Writer.for_programs(',', sim.one_of(csv.LineEnding.all))
  for row in rows { writer.write_row(row) }
  writer.take_text()
}

pub table FileKind | headings: Str {
  invoices         | "invoice,buyer,lot,amount"
  payments         | "payment,buyer,amount,reference"
  fees             | "amount"
}

// Returns a header and `count` rows. A row's number serves for each of its cells.
pub fn FileKind.sheet(self, count: Size) -> List<List<Text>> {
  var sheet: List<List<Text>> = [@headings.split(',').map(heading => copy heading)]
  for number in 1..=count { sheet.push(List.filled(sheet[0].size, "{number}")) }
  sheet
}

pub fn FileKind.count_rows(self, text: Str) -> Size {
  match self {
    :invoices => ledger.read_invoices(text).size
    :payments => ledger.read_payments(text).size
    :fees => ledger.read_fees(text).size
  }
}

pub type FewRows = Int where 1 <= it <= 3

// Puts two quotes in every pair of places. Each time, the reader has to find all the file's rows,
// or refuse it.
pub fn expect_two_quotes_lose_no_row(
  text: Str,
  rows: Size,
  count_rows: fn(Str) -> Size fails BadLine,
) {
  expect count_rows(text) == rows
  for second in 0..=text.size {
    for first in 0..=second {
      damaged = "{text[..first]}\"{text[first..second]}\"{text[second..]}"
      found = count_rows(damaged) catch _ { continue }
      expect (damaged, found) == (damaged, rows)
    }
  }
}
