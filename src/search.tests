import ./plain
import ./samples { Prices, any_ledger, ledger_of }

const no_limit = 1 << 40

test "the candidates equal those from a plain search" (prices: Prices, _round: u16) {
  books = any_ledger(prices)
  all = find_candidates(books, no_limit)
  expect all.size == books.payments.size
  for at, candidates in all {
    expected = plain.explanations(books, books.payments[at])
    found = candidates.listed.map(e => (e.invoices, e.reading.fee, e.reading.swap is not none))
    expect found.sorted() == expected.sorted()
    expect candidates.mistyped == expected.count(((_, _, is_mistyped)) => is_mistyped)
    expect candidates.balanced + candidates.mistyped == expected.size
  }
}

test "a limit keeps the simplest explanations, and changes no count" (prices: Prices, n: u16) {
  books = any_ledger(prices)
  limit = 1 + Int(n) % 5
  all = find_candidates(books, no_limit)
  expect all.all(c => c.listed.map(e => (e.reading.swap is not none, e.invoices.size)).is_sorted())
  expect find_candidates(books, limit)
    == all.map(c => Candidates { ..c, listed: c.listed.first_items(limit) })
}

fn sets_found(books: Ledger) -> List<List<Size>> {
  find_candidates(books, no_limit)[0].listed.map(explanation => explanation.invoices)
}

test "an explanation never mixes buyers" {
  books = ledger_of([("ann", 1), ("bo", 10), ("ann", 11), ("bo", 11)], [("", 11)])
  expect sets_found(books) == [[2], [3]]
}

test "an explanation has at most four lots, and none of them twice" {
  books = ledger_of(
    [("a", 1), ("a", 10), ("a", 100), ("a", 1000), ("a", 10_000)],
    [("a", each(11_111, 22))],
  )
  expect sets_found(books).is_empty()
}
