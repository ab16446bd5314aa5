import sim
import tasks
import ./ledger { Payment }
import ./plain
import ./samples { Prices, Trade, any_ledger, any_sale, ledger_of, positions }

const no_limit = max_listed  // No small ledger has so many explanations.

test "the candidates equal those from a plain search" (prices: Prices, _round: u16) {
  books = any_ledger(prices)
  all = find_candidates(books, no_limit)
  expect all.size == books.payments.size
  for at, candidates in all {
    expected = plain.explanations(books, books.payments[at])
    found = candidates.listed.map(e => (positions(e), e.reading.fee, e.reading.slip is not none))
    expect found.sorted() == expected.sorted()
    expect candidates.mistyped == expected.count(((_, _, is_mistyped)) => is_mistyped)
    expect candidates.balanced + candidates.mistyped == expected.size
  }
}

// Checks that the listed explanations all differ, and that each is one that a plain search finds.
fn expect_real(books: Ledger, payment: Payment, listed: [Explanation]) {
  possible = plain.totals(payment.amount, books.fees)
  expect Set.of(listed.map(e => (positions(e), e.reading.fee))).size == listed.size
  for explanation in listed {
    (set, reading) = (positions(explanation), explanation.reading)
    buyer = payment.buyer else books.invoices[set[0]].buyer
    expect Set.of(set).size == set.size and set.all(at => books.invoices[at].buyer.key == buyer.key)
    expect set.sum(at => books.invoices[at].amount.units) == reading.total.units
    expect possible.has((reading.total, reading.fee, reading.slip is not none))
  }
}

test "so do those of a sale with many buyers and hundreds of lots" (trade: Trade, seed: u32) {
  set_time_limit(120s)
  books = any_sale(trade, seed)
  limit = ListLimit([1, 10, 100][seed % 3])
  var tallies = Map<Text, List<Map<Int, Int>>>()
  for key, owed in books.invoices.group_by(invoice => copy invoice.buyer.key) {
    tallies[key] = plain.tally(owed.map(invoice => invoice.amount.units))
  }

  for at, candidates in find_candidates(books, limit) {
    payment = books.payments[at]
    var counts = [[0; 5]; 2]  // by whether digits were swapped, and then by lots
    for key, tally in tallies {
      if payment.buyer is some(buyer) and buyer.key != key { continue }
      for (total, _, is_mistyped) in plain.totals(payment.amount, books.fees) {
        for lots in 1..=4 {
          counts[Int(is_mistyped)][lots] += tally[lots].get(total.units) else 0
        }
      }
    }

    var simplest = List<(Bool, Int)>()
    for is_mistyped in [false, true] {
      for lots, count in counts[Int(is_mistyped)] {
        simplest.grow_by(min(count, limit - simplest.size), (is_mistyped, lots))
      }
    }

    expect candidates.balanced == counts[0].sum() and candidates.mistyped == counts[1].sum()
    expect candidates.listed.map(e => (e.reading.slip is not none, Int(e.lots))) == simplest
    expect_real(books, payment, candidates.listed)
  }
}

test "a limit keeps the simplest explanations, and changes no count" (prices: Prices, n: u16) {
  books = any_ledger(prices)
  limit = 1 + Int(n) % 5
  all = find_candidates(books, no_limit)
  expect all.all(
    c => c.listed.map(e => (e.reading.slip is not none, e.invoices().size)).is_sorted()
  )
  expect find_candidates(books, limit)
    == all.map(c => Candidates { ..c, listed: c.listed.first_items(limit) })
}

test "searches can overlap, and start and finish in any order" (prices: Prices, n: u16) {
  books = any_ledger(prices)
  limit = 1 + Int(n) % 5
  search = Search { ..Search.new(Plan(books), limit), max_pairs: sim.one_of([1, 10, many_pairs]) }
  var waiting: List<Size> = List.filled_by(search.plan.debtors.size, at => at)
  if n % 2 == 0 { waiting.reverse() }
  var agenda = Agenda(search.plan, waiting)
  var running = List<Job>()
  while agenda.waiting.size + running.size > 0 {
    if Sim.below(2) == 0 and search.next_job(edit agenda) is some(job) {
      running.push(job)
    } else if not running.is_empty() {
      job = running.remove(Sim.below(running.size))
      search.finish(edit agenda, search.run(job))
    } else {
      running.push(search.next_job(edit agenda) else panic("one is waiting"))
    }
  }

  expect agenda.all == find_candidates(books, limit)
  expect agenda.pairs == 0 and not agenda.is_finished.has(false)
}

type Mishap = lost | repeated | misfiled | unlisted

fn results_despite(mishap: Mishap?) -> List<Candidates> {
  search = Search.new(Plan(ledger_of([("ann", 11), ("bo", 77)], [("", 11)])), 1)
  var agenda = Agenda(search.plan, [0, 1])
  while search.next_job(edit agenda) is some(job) {
    var outcome = search.run(job)
    if mishap == :lost and outcome.job.debtor == 1 { continue }
    if mishap == :repeated { search.finish(edit agenda, copy outcome) }
    if mishap == :misfiled { outcome.job.debtor = 1 - outcome.job.debtor }
    if mishap == :unlisted { outcome.found[0].listed.clear() }
    search.finish(edit agenda, outcome)
  }

  search.results(agenda)
}

test "a search that's lost, repeated, misfiled or short of its list stops the run" {
  sim.allow_panics(1)
  mishap = each(Mishap.all)
  expect results_despite(none)[0].balanced == 1
  expect tasks.isolated(() => results_despite(mishap)) fails _
}

test "a buyer who has to wait for a very large one is still searched" {
  set_time_limit(120s)
  lots = 4097
  expect account.pair_count(lots) >= many_pairs

  var invoices = List.filled_by(lots, at => ("ann"[..], Amount(Money.units(1 + at))))
  invoices.push(("bo", 777))
  all = find_candidates(ledger_of(invoices, [("ann", 0.01), ("bo", 777)]), 1)
  expect all.map(candidates => candidates.listed.map(positions)) == [[[0]], [[lots]]]
}

test "a payment with no name lists equal explanations by buyer, whoever is searched first" {
  books = ledger_of([("ann", 11), ("bo", 11), ("bo", 7), ("cy", 11)], [("", 11)])
  expect find_candidates(books, 2)[0].listed.map(positions) == [[0], [1]]
}

fn sets_found(books: Ledger) -> List<List<Size>> {
  find_candidates(books, no_limit)[0].listed.map(positions)
}

test "an explanation never mixes buyers" {
  books = ledger_of([("ann", 1), ("bo", 10), ("ann", 11), ("bo", 11)], [("", 11)])
  expect sets_found(books) == [[2], [3]]
}

test "an explanation has at most four lots, and none of them twice" {
  books = ledger_of(
    [("a", 1), ("a", 10), ("a", 100), ("a", 1000), ("a", 10_000)],
    [("a", each(11_111, 22))],
  )
  expect sets_found(books).is_empty()
}
