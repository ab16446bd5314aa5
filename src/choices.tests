import ./sample_files { expect_two_quotes_lose_no_row }
import ./samples { ledger_of }

// P9 has paid for I8 and I9, which are no longer listed.
const record_text = """
  payment,invoice,buyer,lot,amount,received,fee
  P9,I8,ann,L8,4,7,2
  P9,I9,ann,L9,5,,
  """

fn sample_books() -> Ledger {
  ledger_of(
    [("ann", 1000), ("ANN", 230), ("bo", 230), ("bo", 1000)],
    [("ann", 1205), ("", 1230), ("ann", 1320)],
    [25, 10],
  )
}

fn choose(rows: Str, books: Ledger) -> (List<Settlement>, Ledger) {
  read("payment,invoice\n{rows}").apply(books, record.read(record_text))
}

test "a choice has all its payment's rows, and is taken out of the books" {
  books = sample_books()
  (chosen, rest) = choose("P1,I3\np0, i1\nP1,I2\nP0,I0", books)
  expect chosen == [
    Settlement { payment: books.payments[0], invoices: books.invoices[..2], fee: 25 },
    Settlement { payment: books.payments[1], invoices: books.invoices[2..], fee: 0 },
  ]

  expect rest == Ledger { invoices: [], payments: books.payments[2..], fees: books.fees }
}

test "a choice that the record already has is passed over" {
  (chosen, rest) = choose(each("", "p9,i9\nP9,I8"), sample_books())
  expect chosen.is_empty() and rest == sample_books()
}

fn refusal(rows: Str, books: Ledger) -> BadLine? {
  _ = choose(rows, books) catch e { return e }
  none
}

test "a choice that breaks a rule is refused" {
  cases: List<(Str, Size, Str)> = [
    ("P0,I0\nP0,i0", 3, "invoice i0 is already chosen on line 2"),
    ("P0,I0\nP0,I1\nP1,I0\nP1,I1", 4, "invoice I0 is already chosen on line 2"),
    ("P9,I8\nP9,I8", 3, "invoice I8 is already chosen on line 2"),
    ("P9,I8", 2, "payment P9 is recorded with other invoices"),
    ("P9,I8\nP9,I0", 2, "payment P9 is recorded with other invoices"),
    ("P9,I8\nP9,I9\nP9,I0", 2, "payment P9 is recorded with other invoices"),
    ("P0,I0\nP0,I1\nP0,I9", 4, "invoice I9 is already recorded"),
    ("P0,I0\nP0,I1\nP0,I7", 4, "there is no invoice I7"),
    ("P7,I0", 2, "there is no payment P7"),
    ("P0,I2\nP0,I3", 2, "invoice I2 is for bo, and not for ann"),
    ("P1,I2\nP1,I0", 3, "invoice I0 is for ann, and not for bo"),
    ("P0,", 2, "the invoice is blank"),
    ("P0,I0\n\",I1\n\",I2", 3, "a stray quote may be hiding rows in a cell that has several lines"),
  ]

  for (rows, line, problem) in cases {
    expect refusal(rows, sample_books()) == BadLine { line, problem }
  }
}

test "a choice isn't balanced by a swap, a cent, two fees or a fee the wrong way" {
  var books = sample_books()
  books.payments[2].amount = each(1320, 1229.99, 1230.01, 1195, 1255)
  received =
    "{money.format(books.payments[2].amount)} was received, and no listed fee explains that"
  expect refusal("P2,I1\nP2,I0", books)
    == BadLine { line: 2, problem: "the invoices chosen for P2 come to 1,230.00, but {received}" }
}

test "a choice's total is given even if an Int can't hold it" {
  books = ledger_of(List<(Str, Amount)>.filled(210, ("ann", 900_000_000_000_000)), [("ann", 1)])
  rows = List.filled_by(200, n => "P0,I{10 + n}\n").join("")
  expect refusal(rows, books) is some(e) and e.problem.contains(" 180,000,000,000,000,000.00,")
}

test "two stray quotes never make a row of a choice disappear" {
  text = each("payment,invoice\nP,A\nP,B\nQ,C\n", "payment,invoice,note\nP,A,\nP,B,x\nQ,C,\n")
  expect_two_quotes_lose_no_row(text, 3, file => read(file).rows.size)
}
