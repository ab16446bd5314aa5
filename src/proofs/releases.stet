// Why each released lot has just one row.
part of releases

spec fn Entry.is_before(self, payment: Int, place: Int) -> Bool {
  @payment < payment or (@payment == payment and @place < place)
}

// These are all the entries that come before this place of this payment, in order.
spec fn are_entries_before(entries: [Entry], decided: [Verdict], payment: Int, place: Int) -> Bool {
  (every entry: Entry {
    entries.has(entry)
      == (entry.is_before(payment, place)
        and entry.payment < decided.size
        and entry.place < lots_released(decided[entry.payment]))
  })
    and every j in 0..entries.size {
      every i in 0..j { entries[i].is_before(entries[j].payment, entries[j].place) }
    }
}

spec fn is_row_for(row: [Text], entry: Entry, books: Ledger, decided: [Verdict]) -> Bool {
  some(:released(accepted)) = decided.get(entry.payment) else return false
  payment = books.payments.get(entry.payment) else return false
  shows(row, books, payment, accepted, entry.place)
}

proof fn rows_differ(
  row: [Text],
  entry: Entry,
  later_row: [Text],
  later: Entry,
  books: Ledger,
  decided: [Verdict],
) {
  require verdicts.are_safe(books, decided), ledger.are_distinct(books.invoices)
  require is_row_for(row, entry, books, decided), is_row_for(later_row, later, books, decided)
  require entry.is_before(later.payment, later.place)
  claim row.get(1) != later_row.get(1) and row.get(2) != later_row.get(2)

  if decided[entry.payment] is :released(first) and decided[later.payment] is :released(second) {
    (a, b) = (first.invoices()[entry.place], second.invoices()[later.place])

    // One payment's invoices all differ, and two payments share none.
    prove a != b
  }
}
