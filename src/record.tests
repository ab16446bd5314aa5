import sim
import ./sample_files { expect_two_quotes_lose_no_row }
import ./samples { ledger_of }

const header = "payment,invoice,buyer,lot,amount,received,fee\n"
const two_lots = "{header}P0,I0,ann,L0,100,105,25\nP0,I1,ann,L1,30,,\n"

test "a file with no rows is a new record" {
  expect read(each("", "\n", "\u{feff}", "\u{feff}\r\n", header)).lot_count() == 0
}

test "a record has just its seven columns, in any order" {
  expect read("Fee,received,amount,LOT,buyer,invoice, payment\n0,5,5,L,x,I,P").lot_count() == 1
  expect read("note,{header}") fails BadLine {
    line: 1,
    problem: "a record has only the columns payment, invoice, buyer, lot, amount, received, fee",
  }

  expect read("invoice,buyer,lot,amount\n") fails BadLine {
    line: 1,
    problem: "there is no payment column",
  }
}

test "a payment's rows needn't be together, or spelled alike" {
  expect read("{header}P,A,ann,1,5,9,0\nQ,B,bo,2,5,5,0\n,,,,,,\np ,C,ANN,3,4, ,\n").lot_count() == 3
}

test "a row that contradicts the record is refused" {
  cases: List<(Str, Str)> = [
    ("P1,i0,ann,L2,5,5,0", "invoice i0 is already on line 2"),
    ("P1,I2,ann,l1,5,5,0", "lot l1 is already on line 3"),
    ("p0,I2,bo,L2,5,,", "payment p0 has another buyer on line 2"),
    ("P0,I2,ann,L2,5,5,0", "payment P0 already has its received and fee on line 2"),
    ("P0,I2,ann,L2,5,5,", "payment P0 already has its received and fee on line 2"),
    ("P0,I2,ann,L2,5,,5", "payment P0 already has its received and fee on line 2"),
    ("P1,I2,ann,L2,5,,", "the received is blank"),
    ("P1,I2,ann,L2,5,5,", "the fee is blank"),
    ("P1,I2,ann,L2,5,5,00", "00 isn't an amount such as 1234.50"),
    ("P1,I2,,L2,5,5,0", "the buyer is blank"),
  ]

  for (row, expected) in cases {
    expect refusal("{two_lots}{row}\n") == BadLine { line: 4, problem: expected }
  }
}

fn refusal(text: Str, books: Ledger = Ledger { invoices: [], payments: [], fees: [] }) -> BadLine? {
  _ = read(text).unsettled(books) catch e { return e }
  none
}

test "a payment that's a cent out is refused on its first line" {
  expect read("{two_lots}P0,I2,ann,L2,0.01,,\n") fails BadLine {
    line: 2,
    problem: "the lots of payment P0 come to 130.01, but 105.00 was received, with a fee of 25.00",
  }
}

test "a payment's lots may come to more than an Int can hold" {
  rows = List.filled_by(200, n => "P0,{n},ann,{n},900000000000000,,\n").join("")
  expect refusal(two_lots + rows) is some(e) and e.problem.contains(" 180,000,000,000,000,130.00,")
}

test "what's recorded is left out, whether or not it's still listed" {
  books = ledger_of([("ANN", 100), ("ann", 30), ("ann", 7)], [(each("Ann", ""), 105), ("ann", 7)])
  rest = Ledger { invoices: books.invoices[2..], payments: books.payments[1..], fees: [] }
  expect read(two_lots).unsettled(books) == rest
  expect read(two_lots).unsettled(rest) == rest
}

test "books that disagree with the record are refused, on the record's line" {
  cases: List<(Str, Str, Size, Str)> = [
    ("I1,bo,L1,30", "", 3, "invoice I1 now has another buyer, bo"),
    ("I1,ann,L9,30", "", 3, "invoice I1 now has another lot, L9"),
    ("I1,ann,L0,30", "", 3, "invoice I1 now has another lot, L0"),
    ("i1,ann,L1,30.01", "", 3, "invoice i1 now has another amount, 30.01"),
    ("I9,ann,l1,30", "", 3, "lot l1 now has another invoice, I9"),
    ("", "P0,,130", 2, "payment P0 now has another amount, 130.00"),
    ("", "p0,bo,105", 2, "payment p0 now names another buyer, bo"),
  ]

  for (invoice, payment, line, problem) in cases {
    invoices = ledger.read_invoices("invoice,buyer,lot,amount\n{invoice}")
    payments = ledger.read_payments("payment,buyer,amount\n{payment}")
    expect refusal(two_lots, Ledger { invoices, payments, fees: [] }) == BadLine { line, problem }
  }
}

test "two stray quotes never make a recorded lot disappear" {
  text = "{two_lots}P1,I2,bo,L2,5,5,0\nP2,I3,bo,L3,5,5,0\n"
  expect_two_quotes_lose_no_row(text, 4, file => read(file).lot_count())
}

// The ledger's one payment settles all its invoices.
fn settling(books: Ledger, fee: Money = 0) -> Settlement {
  Settlement { payment: books.payments[0], invoices: books.invoices, fee }
}

test "a new record gets a header, and a payment's money is on its first row" {
  release = settling(ledger_of([("Ann, Ltd", 1000), ("ann, ltd", 0.50)], [("", 975.50)]), 25)
  rows = "P0,I0,\"Ann, Ltd\",L0,1000.00,975.50,25.00\nP0,I1,\"ann, ltd\",L1,0.50,,\n"
  before = each("", "\u{feff}", "\n")
  expect read(before).text_with([release]) == "{before}{header}{rows}"
  expect read(before).text_with([]) == before
}

test "new rows follow the file's columns and line endings, even if its last line has none" {
  ending = each("\n", "\r\n")
  before = "\u{feff}Fee,lot,received,amount,buyer,payment,invoice{ending}0,L,5,5,x,P,I"
  release = settling(ledger_of([("ann", 8)], [("ann", 7)]), 1)
  expect read(before + each("", ending)).text_with([release])
    == "{before}{ending}1.00,L0,7.00,8.00,ann,P0,I0{ending}"
}

fn odd_name(start: Str) -> Text {
  pieces: List<Str> = [
    "\u{b}",
    "\u{85}",
    "\u{2028}",
    ",",
    ",,,,,,",
    "\"",
    " ",
    "=",
    "\u{0}",
    "\u{feff}",
    "\u{301}",
    "\u{3a3}",
  ]
  front = sim.one_of(pieces)
  front + start + List.filled_by(Sim.below(6), _ => sim.one_of(pieces)).join("")
}

test "what's saved is left out of the next run, however odd its names" (text: Text, _round: u16) {
  word = text.replace("\r", " ").replace("\n", " ")  // No cell that's read has a line break.
  buyer = odd_name("b{word}")
  var books = ledger_of([(buyer, 5), (buyer, 6)], [(buyer, 11)])
  books.payments[0].id = Label(odd_name("p{word}"))
  for edit invoice in books.invoices {
    invoice.id = Label(odd_name(invoice.id.str()))
    invoice.lot = Label(odd_name(invoice.lot.str()))
  }

  saved = read(read("").text_with([settling(books)]))
  expect saved.unsettled(books) == ledger_of([], [])
}
