import ./sample_files { FewRows, FileKind, csv_of, expect_two_quotes_lose_no_row, laid_out_anyhow }
import ./sheets { BadLine }

const header = "invoice,buyer,lot,amount\n"

test "reads a spreadsheet's export, with its columns in any order" {
  text = "\u{feff}Lot, Amount ,Grade,BUYER,Invoice\r\n7,\"1,200.50\",BP1, Pwani Tea ,A\r\n,,,,\r\n"
  expect read_invoices(text) == [
    Invoice { id: Label("A"), buyer: Buyer.named("Pwani Tea"), lot: Label("7"), amount: 1200.50 },
  ]
}

test "an invoice, a lot or a payment can be listed only once" {
  expect read_invoices("{header}A,x,1,5\na,y,2,6\n") fails BadLine {
    line: 3,
    problem: "invoice a is already on line 2",
  }

  expect read_invoices("{header}A,x,1,5\nB,y,1,6\n") fails BadLine {
    line: 3,
    problem: "lot 1 is already on line 2",
  }

  expect read_payments("payment,buyer,amount\nP,x,5\n\nP ,x,5\n") fails BadLine {
    line: 4,
    problem: "payment P is already on line 2",
  }
}

test "a mistake is reported with its line" {
  expect read_invoices("") fails BadLine { line: 1, problem: "there is no invoice column" }
  expect read_invoices("{header}A,,1,5") fails BadLine { line: 2, problem: "the buyer is blank" }
  expect read_invoices("{header}A,x,1,-5") fails BadLine {
    line: 2,
    problem: "-5 isn't an amount such as 1234.50",
  }

  expect read_invoices("{header}A,x,1,{each("0", "1000000000000000")}") fails BadLine {
    line: 2,
    problem: "an amount has to be from 0.01 to 999,999,999,999,999.99",
  }
}

test "a payment needs neither a buyer nor a reference" {
  expect read_payments("payment,buyer,amount\nP,,5\n")
    == [Payment { id: Label("P"), buyer: none, amount: 5 }]
  expect read_payments("payment,buyer,amount,reference\nP,x,5,TEA\n")
    == [Payment { id: Label("P"), buyer: Buyer.named("x"), amount: 5, reference: Label("TEA") }]
}

expect read_fees("name,amount\nSWIFT,25\nSame bank,0.00\nRTGS,7.50\n") == [25, 7.50]
expect Buyer.named("PWANI Tea").key == Buyer.named("Pwani tea").key

test "a damaged file is read or refused, with no panic" (position: u8, byte: u8) {
  var bytes = concat([header, "A,x,1,\"1,200.50\"\nB,y,2,3\n"])
  bytes[Int(position) % bytes.size] = byte
  _ = read_invoices(bytes.utf8_lossy()) catch e { expect 1 <= e.line <= 4 }
}

test "two stray quotes never make a row disappear" (kind: FileKind, count: FewRows, _round: u16) {
  text = csv_of(laid_out_anyhow(kind.sheet(count)))
  expect_two_quotes_lose_no_row(text, count, file => kind.count_rows(file))
}
