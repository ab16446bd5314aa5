import ./sample_files { expect_two_quotes_lose_no_row }
import ./samples { ledger_of }

test "a lot may be repeated or spelled another way, and other columns are ignored" {
  stopped = read("reason, LOT\nwet, k40\u{200e}71\n,\n4202,K4071\n")
  expect stopped.has(Label("K4071")) and stopped.rows.size == 1
}

// L1 is recorded and still listed. L9 is recorded, and no longer listed.
const record_text = """
  payment,invoice,buyer,lot,amount,received,fee
  P9,I1,ann,L1,4,9,0
  P9,I9,ann,L9,5,,
  """

fn refusal(text: Str) -> BadLine? {
  books = ledger_of([("ann", 3), ("ann", 4)], [])
  read(text).check(books.invoices, record.read(record_text)) catch e { return e }
  none
}

test "a header alone is accepted, and so is a lot that nobody has paid for" {
  expect refusal(each("lot", "lot,reason\r\n", "lot\nl0")) is none
}

test "a stop that protects nothing is refused" {
  cases: List<(Str, Size, Str)> = [
    ("lot\nL0\nl1", 3, "lot l1 is already recorded"),
    ("lot\nL9", 2, "lot L9 is already recorded"),
    ("lot\nL0\n\nL7\nL1\nl7", 4, "lot L7 isn't among the invoices"),
    ("lot\nI0", 2, "lot I0 isn't among the invoices"),
    ("lot,reason\n,wet", 2, "the lot is blank"),
    ("L0\n", 1, "there is no lot column"),
    ("", 1, "there is no lot column"),
    ("lot,Lot\nL0,L1", 1, "two columns are named lot"),
  ]

  for (text, line, problem) in cases { expect refusal(text) == BadLine { line, problem } }
}

test "two stray quotes never make a stop disappear" {
  text = each("lot\nA\nB\nC\n", "lot,reason\nA,\nB,x\nC,\n", "reason,lot\r\nx,A\r\n,B\r\n,C")
  expect_two_quotes_lose_no_row(text, 3, file => read(file).rows.size)
}
