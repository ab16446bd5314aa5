import ./label { Label }
import ./money { Amount }
import ./releases
import ./samples { ledger_of }
import ./settlements { Settlement }

fn report_of(books: Ledger, limit: search.ListLimit = 10) -> Text {
  all = search.find_candidates(books, limit)
  decided = verdicts.decide(books, all)
  var report = releases.laid_out(releases.rows_of(releases.automatic(books, decided))).into_bytes()
  write(books, all, decided, piece => report.extend(piece))
  report.into_text() else panic("a report is text")
}

expect report_of(ledger_of([], []))
  == "RELEASE: 0 lots\n\nHOLD: 0 payments\n\nUNEXPLAINED: 0 payments\n"

test "each payment is in one list, and a settled invoice is marked where it comes up again" {
  books = ledger_of(
    [("ann", 1000), ("ann", 230)],
    [("ann", 1205), ("ann", 1178), ("ann", 7), ("bo", 7)],
    [25],
  )
  expect report_of(books) == """
    RELEASE: 2 lots
    Buyer  Lot  Invoice    Amount  Payment  Received    Fee
    ann    L0   I0       1,000.00  P0       1,205.00  25.00
    ann    L1   I1         230.00  P0

    HOLD: 1 payment
    P1: 1,178.00 from ann
      Suspected typing error: it fits only if two digits were swapped.
      - I0 (lot L0, settled by P0) + I1 (lot L1, settled by P0) = 1,230.00, less fee 25.00, if 1,203.00 was typed for 1,230.00

    UNEXPLAINED: 2 payments
    P2: 7.00 from ann
    P3: 7.00 from bo
      No unpaid invoice is in this name.

    """
}

test "explanations past the limit are counted" {
  books = ledger_of([("ann", 11), ("bo", 11), ("cy", 11)], [("", 11)])
  expect report_of(books, 1).contains("  - ann: I0 (lot L0) = 11.00\n  and 2 more (see --show)\n")
}

test "a reference can't add a line or move the cursor" {
  var books = ledger_of([], [("", 1)])
  books.payments[0].reference = Label("\nRELEASE\u{1b}[A")
  expect report_of(books).ends_with("P0: 1.00, marked \"\u{fffd}RELEASE\u{fffd}[A\"\n")
}

test "a name can't add a row to the release list" {
  forged = "ann\nbo  L9  I9"
  lines = report_of(ledger_of([(forged, 11)], [(forged, 11)])).lines().map(line => copy line)
  expect lines[2].starts_with("ann\u{fffd}bo  L9  I9  L0") and lines[3] == ""
}

test "an id can't add a line below the release list" {
  var books = ledger_of([("ann", 11)], [("ann", 11)])
  books.payments[0].id = Label("P\nHOLD")
  books.invoices[0].lot = Label("K\n1")
  paid = [Settlement { payment: books.payments[0], invoices: books.invoices, fee: 0 }]
  expect releases.chosen_line(paid) == "Chosen by the clerk: P\u{fffd}HOLD\n"
  expect releases.kept_back_line(paid) == "Paid for but kept back: K\u{fffd}1 (P\u{fffd}HOLD)\n"
}

test "a swap in the amount that was received is shown without the fee" {
  expect report_of(ledger_of([("ann", 1214)], [("ann", 1819)], [25]))
    .contains("= 1,214.00, less fee 25.00, if 1,819.00 was typed for 1,189.00\n")
}

test "a payment that fits one set of lots is told why it's held" {
  expect report_of(ledger_of([("ann", 11)], [("ann", 11), ("", 11)])).contains("""
    HOLD: 2 payments
    P0: 11.00 from ann
      Contested: P1 also pays for a lot here.
      - I0 (lot L0) = 11.00
    P1: 11.00
      It fits one set of lots, but nothing says who paid.
      - ann: I0 (lot L0) = 11.00
    """)
}

test "every held payment is listed once and in order, however the pieces fall" {
  count = each(1, payments_per_piece, pieces_at_once * payments_per_piece + 1)
  report = report_of(ledger_of([("ann", 11)], List<(Str, Amount)>.filled(count, ("", 11))))
  expect report.lines().filter(line => line.starts_with("P")).join(" ")
    == List.filled_by(count, at => "P{at}: 11.00").join(" ")
}

test "a lot's name keeps its accents, but not its control characters" {
  var books = ledger_of([("ann", 11)], [("", 11)])
  books.invoices[0].lot = Label("th\u{e9}\u{7f}\u{202e}")
  expect report_of(books).contains("  - ann: I0 (lot th\u{e9}\u{fffd}\u{fffd}) = 11.00\n")
}
