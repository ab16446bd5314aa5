import sim
import ./money { Amount }
import ./plain
import ./samples { Prices, any_ledger, ledger_of, positions }

const no_limit = 1 << 40

test "the candidates equal those from a plain search" (prices: Prices, _round: u16) {
  books = any_ledger(prices)
  all = find_candidates(books, no_limit)
  expect all.size == books.payments.size
  for at, candidates in all {
    expected = plain.explanations(books, books.payments[at])
    found = candidates.listed.map(e => (positions(e), e.reading.fee, e.reading.slip is not none))
    expect found.sorted() == expected.sorted()
    expect candidates.mistyped == expected.count(((_, _, is_mistyped)) => is_mistyped)
    expect candidates.balanced + candidates.mistyped == expected.size
  }
}

test "a limit keeps the simplest explanations, and changes no count" (prices: Prices, n: u16) {
  books = any_ledger(prices)
  limit = 1 + Int(n) % 5
  all = find_candidates(books, no_limit)
  expect all.all(
    c => c.listed.map(e => (e.reading.slip is not none, e.invoices().size)).is_sorted()
  )
  expect find_candidates(books, limit)
    == all.map(c => Candidates { ..c, listed: c.listed.first_items(limit) })
}

test "searches can overlap, and start and finish in any order" (prices: Prices, n: u16) {
  books = any_ledger(prices)
  limit = 1 + Int(n) % 5
  search = Search { ..Search.new(books, limit), max_pairs: sim.one_of([1, 10, many_pairs]) }
  var waiting: List<Size> = List.filled_by(search.debtors.size, at => at)
  if n % 2 == 0 { waiting.reverse() }
  var agenda = Agenda { waiting, all: List.filled(books.payments.size, Candidates {}) }
  var running = List<Job>()
  while agenda.waiting.size + running.size > 0 {
    if Sim.below(2) == 0 and search.next_job(edit agenda) is some(job) {
      running.push(job)
    } else if not running.is_empty() {
      job = running.remove(Sim.below(running.size))
      search.finish(edit agenda, job.debtor, search.run(job))
    } else {
      running.push(search.next_job(edit agenda) else panic("one is waiting"))
    }
  }

  expect agenda.all == find_candidates(books, limit)
  expect agenda.pairs == 0 and agenda.finished == search.debtors.size
}

test "a buyer who has to wait for a very large one is still searched" {
  set_time_limit(120s)
  lots = 4097
  expect account.pair_count(lots) >= many_pairs

  var invoices = List.filled_by(lots, at => ("ann"[..], Amount(Money.units(1 + at))))
  invoices.push(("bo", 777))
  all = find_candidates(ledger_of(invoices, [("ann", 0.01), ("bo", 777)]), 1)
  expect all.map(candidates => candidates.listed.map(positions)) == [[[0]], [[lots]]]
}

test "a payment with no name lists equal explanations by buyer, whoever is searched first" {
  books = ledger_of([("ann", 11), ("bo", 11), ("bo", 7), ("cy", 11)], [("", 11)])
  expect find_candidates(books, 2)[0].listed.map(positions) == [[0], [1]]
}

fn sets_found(books: Ledger) -> List<List<Size>> {
  find_candidates(books, no_limit)[0].listed.map(positions)
}

test "an explanation never mixes buyers" {
  books = ledger_of([("ann", 1), ("bo", 10), ("ann", 11), ("bo", 11)], [("", 11)])
  expect sets_found(books) == [[2], [3]]
}

test "an explanation has at most four lots, and none of them twice" {
  books = ledger_of(
    [("a", 1), ("a", 10), ("a", 100), ("a", 1000), ("a", 10_000)],
    [("a", each(11_111, 22))],
  )
  expect sets_found(books).is_empty()
}
