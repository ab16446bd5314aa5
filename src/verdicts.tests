import sim
import tasks
import ./plain
import ./readings { Reading }
import ./samples { Prices, any_ledger, explanation_of, ledger_of, positions }

fn verdicts_of(books: Ledger) -> List<Verdict> { decide(books, search.find_candidates(books, 1)) }

test "a payment that only one set of lots explains releases them" {
  books = ledger_of([("ann", 1000), ("ann", 50), ("ann", 7000)], [("Ann", 7975)], [25])
  expect verdicts_of(books) == [:released(explanation_of([0, 2], Reading { total: 8000, fee: 25 }))]
}

test "a payment that's a cent out, over by a fee, or short by two fees is unexplained" {
  books = ledger_of([("ann", 1000)], [("ann", each(999.99, 1000.01, 974.99, 1025, 950))], [25])
  expect verdicts_of(books) == [:unexplained]
}

test "one buyer's money doesn't release another's tea" {
  expect verdicts_of(ledger_of([("ann", 1000)], [("bo", 1000)])) == [:unexplained]
  expect verdicts_of(ledger_of([("ann", 1000)], [("", 1000)])) == [:held(:no_buyer)]
}

test "a second explanation holds a payment, whether by an equal price, a fee or a swap" {
  books = ledger_of([("ann", 1230), ("ann", each(1230, 1255, 1320))], [("ann", 1230)], [25])
  expect verdicts_of(books) == [:held(:several)]
}

test "swapped digits hold a payment, even if nothing else explains it" {
  expect verdicts_of(ledger_of([("ann", 1230)], [("ann", 1320)])) == [:held(:mistyped)]
}

test "two payments for one invoice are both held" {
  books = ledger_of([("ann", 1000), ("ann", 77)], [("ann", 1000), ("ann", each(1000, 1077))])
  expect verdicts_of(books) == [:held(:contested(1)), :held(:contested(0))]
}

test "a payment in doubt doesn't hold up a clear one" {
  books = ledger_of([("ann", 1230)], [("ann", 1320), ("ann", 1230)])
  expect verdicts_of(books) is [:held(:mistyped), :released(_)]
}

test "a wrong answer from the search stops the run" {
  sim.allow_panics(1)
  books = ledger_of([("ann", 500), ("bo", 1000)], [("ann", 1000)])
  wrong_sets: List<List<Size>> = [[0], [0, 0], [1]]
  wrong = explanation_of(each(wrong_sets), Reading { total: 1000, fee: 0 })
  expect tasks.isolated(() => decide(books, [Candidates { balanced: 1, listed: [wrong] }])) fails _
}

fn released_sets(books: Ledger) -> List<List<Size>> {
  verdicts_of(books).map(verdict => {
    if verdict is :released(accepted) { positions(accepted) } else { List<Size>() }
  })
}

test "releases what a plain model does, in either order" (prices: Prices, _round: u16) {
  books = any_ledger(prices)
  claims = books.payments.map(payment => {
    if plain.explanations(books, payment) is [(set, _, false)] { copy set } else { List<Size>() }
  })

  var expected = copy claims
  for at, set in claims {
    is_shared = set.any(invoice => claims.count(other => other.has(invoice)) > 1)
    if is_shared or books.payments[at].buyer is none { expected[at].clear() }
  }

  expect released_sets(books) == expected
  expect released_sets(Ledger { ..books, payments: books.payments.reversed() })
    == expected.reversed()
}
