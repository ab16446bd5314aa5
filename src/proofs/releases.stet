// Why each released lot has just one row.
part of releases

spec fn Entry.is_before(self, release: Int, place: Int) -> Bool {
  @release < release or (@release == release and @place < place)
}

// These are all the entries that come before this place of this release, in order.
spec fn are_entries_before(
  entries: [Entry],
  released: [Settlement],
  release: Int,
  place: Int,
) -> Bool {
  (every entry: Entry {
    entries.has(entry)
      == (entry.is_before(release, place)
        and entry.release < released.size
        and entry.place < released[entry.release].invoices.size)
  })
    and every j in 0..entries.size {
      every i in 0..j { entries[i].is_before(entries[j].release, entries[j].place) }
    }
}

spec fn is_row_for(row: [Text], entry: Entry, released: [Settlement]) -> Bool {
  release = released.get(entry.release) else return false
  shows(row, release, entry.place)
}

proof fn rows_differ(
  row: [Text],
  entry: Entry,
  later_row: [Text],
  later: Entry,
  released: [Settlement],
) {
  require settlements.are_sound(released)
  require is_row_for(row, entry, released), is_row_for(later_row, later, released)
  require entry.is_before(later.release, later.place)
  claim row.get(1) != later_row.get(1) and row.get(2) != later_row.get(2)

  first = released[entry.release].invoices[entry.place]
  second = released[later.release].invoices[later.place]

  // Two ids with one text would be one label, and so would have one key.
  label.equal_texts_have_equal_labels(first.id, second.id)
  label.equal_texts_have_equal_labels(first.lot, second.lot)  // So would two lots.
}

proof fn releases_are_apart(
  earlier: Settlement,
  next: Settlement,
  at: Int,
  books: Ledger,
  decided: [Verdict],
) {
  require verdicts.are_safe(books, decided), books.has_no_repeats(), 0 <= at < decided.size
  require any done in 0..at {
    decided[done] is :released(accepted) and is_for(earlier, books, books.payments[done], accepted)
  }

  require decided[at] is :released(accepted) and is_for(next, books, books.payments[at], accepted)
  claim settlements.are_apart(earlier, next)
}
