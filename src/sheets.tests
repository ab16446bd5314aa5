// Most of these go through the ledger's readers, which use all of a sheet's rules.
import sim
import ./ledger { Payment, read_fees, read_invoices, read_payments }
import ./sample_files { FewRows, FileKind, csv_of, laid_out_anyhow }
import ./samples { Prices, any_ledger }

const stray_quote = "a stray quote may be hiding rows in a cell that has several lines"

// Returns the line of each row that's read.
fn lines_read(text: Str) -> List<Size> {
  var sheet = Sheet(text), lines = List<Size>()
  while sheet.next_row() { lines.push(sheet.line()) }
  lines
}

// Each line after the header has to be read as a row of its own, unless the file is refused.
fn expect_no_lost_row(text: Str, rows: Size) {
  found = lines_read(text) catch _ { return }
  expect (text, found) == (text, List<Size>.filled_by(rows, row => row + 2))
}

test "every row is read as it was written, whatever else the file has" (
  prices: Prices,
  _round: u16,
) {
  books = any_ledger(prices)
  var invoices: List<List<Text>> = [["invoice", "buyer", "lot", "amount"]]
  for row in books.invoices {
    invoices.push([row.id.str(), row.buyer.name, row.lot.str(), money.format(row.amount)])
  }

  var payments: List<List<Text>> = [["payment", "buyer", "amount"]]
  for row in books.payments {
    payments.push([
      row.id.str(),
      if row.buyer is some(buyer) { buyer.name } else { "" },
      money.format(row.amount),
    ])
  }

  var fees: List<List<Text>> = [["amount"]]
  for fee in books.fees { fees.push([money.format(fee)]) }

  expect read_invoices(csv_of(laid_out_anyhow(invoices))) == books.invoices
  expect read_payments(csv_of(laid_out_anyhow(payments))) == books.payments
  expect read_fees(csv_of(laid_out_anyhow(fees))) == books.fees
}

test "two amount columns are refused" {
  expect read_fees(each("amount,amount\n1,2\n", "amount,Amount\n1,2\n")) fails BadLine {
    line: 1,
    ..,
  }
}

test "a column that's used can't come twice" {
  name = each("Payment", "buyer", "amount ", "reference")
  expect read_payments("payment,buyer,amount,reference,{name}\n") fails BadLine { line: 1, .. }
}

test "columns that aren't used may have the same name" {
  expect read_payments("Date,Date,payment,buyer,amount\n7 Jan,8 Jan,P,,5\n")
    == [Payment { id: Label("P"), buyer: none, amount: 5 }]
}

test "a row can't be shorter or longer than the header" {
  row = each("P,x", "P,x,5", "P,x,5,,", ",,")
  expect read_payments("payment,buyer,amount,note\n{row}\n") fails BadLine {
    line: 2,
    problem: "a row has a different number of cells than the header",
  }
}

test "an amount that an unquoted comma splits isn't read as its first part" {
  expect read_invoices("invoice,buyer,lot,amount\nA,x,1,1,200.50") fails BadLine { line: 2, .. }
}

test "a repeat is found after many rows, however they end" {
  ending = each("\n", "\r\n")
  rows = List.filled_by(300, n => "{ending}Payment number {n},x,5").join("")
  expect read_payments("payment,buyer,amount{rows}").size == 300
  expect read_payments("payment,buyer,amount{rows}{ending}PAYMENT NUMBER 7,x,5") fails BadLine {
    line: 302,
    problem: "payment PAYMENT NUMBER 7 is already on line 9",
  }
}

test "no set of stray quotes in a small file makes a row disappear" {
  text = each("a\n1\n2\n3\n", "a,b\n1,\n,2\n", "a,,\n1,,\n2,,", "a,b\r\n1,\r\n2")
  for places in 0..2 << text.size {
    var damaged = copy text
    for at in reverse 0..=text.size {
      if (places >> at) & 1 == 1 { damaged.insert(at, "\"") }
    }

    expect_no_lost_row(damaged, text.lines().size - 1)
  }
}

type Few = Int where 1 <= it <= 6

test "nor do ditto marks and stray quotes in any columns" (columns: Few, rows: Few, _round: u16) {
  others: List<Text> = ["\"", "\"", "\"", "\"\"", "\"\"\"\"", "\"x", "x\"", "\"x,y\"", "x", ""]
  for _ in 0..100 {
    var lines: List<Text> = [List<Text>.filled(columns, "a").join(",")]
    for _ in 0..rows {
      var cells = List.filled_by(columns, _ => sim.one_of(others))
      cells[Sim.below(columns)] = "1"
      lines.push(cells.join(","))
    }

    expect_no_lost_row(lines.join(sim.one_of(csv.LineEnding.all).text()), rows)
  }
}

test "a cell is refused just when it has a line break, whatever its commas" (
  kind: FileKind,
  count: FewRows,
  _round: u16,
) {
  var sheet = kind.sheet(count)
  column = Sim.below(sheet[0].size + 1)
  for edit row in sheet { row.insert(column, "") }

  (columns, at) = (sheet[0].size, Sim.below(sheet.size))
  for commas in 0..=columns {
    for gap in ["\n", "\r\n", "\r", " "] {
      var cell = ",".repeat(commas)
      cell.insert(Sim.below(commas + 1), gap)
      sheet[at][column] = cell
      if gap != " " {
        expect kind.count_rows(csv_of(sheet)) fails BadLine { line: at + 1, problem: stray_quote }
      } else {
        expect kind.count_rows(csv_of(sheet)) == count
      }
    }
  }
}

test "no cell has a line break in a file of one column, even if it's blank" {
  expect read_fees("\"amount\n\"\n25\n") fails BadLine { line: 1, problem: stray_quote }
  expect read_fees(each("amount\n\"25\n\"\n", "amount\n\"\n\"\n25\n")) fails BadLine {
    line: 2,
    problem: stray_quote,
  }
}

test "a stray quote is reported on the line where its row begins, however that row ends" {
  rows = "P,x,5,\"a b\"\n\nQ,\"x\ny\",5,\"\nR,x,5,{each("\"", "", "\"z", "\",z\"", "\",z")}\n"
  expect read_payments("payment,buyer,amount,reference\n{rows}") fails BadLine {
    line: 4,
    problem: stray_quote,
  }
}

test "a quote in the header doesn't turn all the rows into headings" {
  expect read_fees(
    each("amount,\"bank\n25.00\",KCB\n", "amount,a,\"b\n10,c,d\n25\",e,f\n")
  ) fails BadLine { line: 1, problem: stray_quote }
}

test "a heading of two lines is refused, whether or not any row follows" {
  expect read_payments("payment,buyer,amount,\"Value\ndate\"\n") fails BadLine {
    line: 1,
    problem: stray_quote,
  }

  expect read_fees("amount,\"Value\ndate\",bank\n{each("", "25,,\n")}") fails BadLine {
    line: 1,
    problem: stray_quote,
  }
}
