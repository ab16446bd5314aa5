// Finds every explanation of every payment.
part proofs/search

import parallel
import ./account { Account, Request }
import ./ledger { Ledger }
import ./combinations { LotCount, max_lots }
import ./model
import ./money { Amount, Money }
import ./plan { Plan }
import ./readings { Reading }

// Invoices of one buyer that add up to a reading's total. There are tens of thousands of these, so
// they own no memory. The slots from `lots` on hold `unused`.
pub type Explanation { slots: [u32; max_lots], lots: u8 where it <= max_lots, pub reading: Reading }

const unused = u32.max_value()

// `position_of` gives each invoice's position in the ledger, in any order.
pub inline fn Explanation.new(
  lots: LotCount,
  position_of: fn(Int) -> Int,
  reading: Reading,
) -> Explanation {
  var slots = [unused; max_lots]
  for at in 0..lots { slots[at] = u32(position_of(at)) }
  for (a, b) in [(0, 1), (2, 3), (0, 2), (1, 3), (1, 2)] {  // These swaps sort any four numbers.
    (slots[a], slots[b]) = (min(slots[a], slots[b]), max(slots[a], slots[b]))
  }

  Explanation { slots, lots: u8(lots), reading }
}

// Returns rising positions in the ledger.
pub fn Explanation.invoices(self) -> [u32] { @slots[..@lots] }

// All of a payment's explanations are counted, though there may be too many to list.
pub data Candidates {
  balanced: Size = 0,              // how many balance to the cent
  mistyped: Size = 0,              // how many need swapped digits
  listed: List<Explanation> = [],  // the simplest: those that balance, and then by fewest lots
}

// The lists are all kept in memory, so a longer one can't be asked for.
pub const max_listed = 10_000

pub type ListLimit = Int where 1 <= it <= max_listed

// Each payment has the counts that a plain search of the ledger gives.
pub spec fn have_plain_counts(all: [Candidates], books: Ledger) -> Bool {
  all.size == books.payments.size and every at, payment in books.payments {
    all[at].balanced == model.explanations(books, payment, is_mistyped: false)
      and all[at].mistyped == model.explanations(books, payment, is_mistyped: true)
  }
}

// One debtor's search. It's for the debtor's own payments, and then all those with no name.
data Job { debtor: Size, requests: List<Request> }

// A proof can't see inside `parallel.work_through`, and only knows the types of what comes out. So
// an Outcome and an Agenda each carry the question that they answer, which is checked on arrival.
type Outcome { job: Job, amounts: List<Amount>, fees: List<Money>, found: List<Candidates> }
  claim account.have_plain_counts(@found, @job.requests, model.in_cents(@amounts), @fees)

// `waiting` has the debtors that are yet to be searched, with the largest last. `pairs` is how many
// the ones that are being searched have.
type Agenda {
  plan: Plan,
  waiting: List<Size>,
  pairs: Int = 0,
  is_finished: List<Bool>,
  all: List<Candidates>,
}
  claim has_shares(@all, @plan, @is_finished)

const max_jobs = 8

// Lists of this many pairs take some 200 MB, so no other search starts beside them.
const many_pairs = 1 << 23

// Returns each payment's candidates, and lists up to `limit` of them. A payment with no buyer is
// tried against every buyer.
pub fn find_candidates(books: Ledger, limit: ListLimit) -> List<Candidates> {
  claim have_plain_counts(result, books)
  claim every candidates in result { candidates.listed.size <= 10_000 }

  search = Search.new(Plan(books), limit)
  waiting = List
    .filled_by(search.plan.debtors.size, at => Size(at))
    .filter(at => search.plan.needs_search(at))
    .sorted_by(at => search.plan.debtors[at].invoices.size)

  search.results(
    parallel.work_through(
      Agenda(search.plan, waiting),
      at_once: max_jobs,
      next: (edit agenda) => search.next_job(edit agenda),
      run: (take job) => search.run(job),
      finish: (edit agenda, take outcome) => search.finish(edit agenda, outcome),
    )
  )
}

fn Agenda.new(take plan: Plan, take waiting: List<Size>) -> Agenda {
  is_finished = List.filled(plan.debtors.size, false)
  all = List.filled(plan.received.size, Candidates {})
  Agenda { plan, waiting, is_finished, all }
}

// `debtor_of` has each invoice's debtor.
type Search { plan: Plan, limit: ListLimit, debtor_of: List<u32>, max_pairs: Int = many_pairs }

fn Search.new(take plan: Plan, limit: ListLimit) -> Search {
  claim result.plan == old plan

  var debtor_of = List.filled(plan.debtors.sum(debtor => debtor.invoices.size), u32(0))
  for number, debtor in plan.debtors {
    for at in debtor.invoices { debtor_of[at] = u32(number) }
  }

  Search { plan, limit, debtor_of }
}

fn Search.pairs(self, debtor: Size) -> Int {
  account.pair_count(@plan.debtors[debtor].invoices.size)
}

fn Search.next_job(self, edit agenda: Agenda) -> Job? {
  if agenda.pairs >= @max_pairs { return none }
  debtor = try agenda.waiting.pop()
  agenda.pairs += @pairs(debtor)

  // Once a payment's list is full, only what would come before its last item is worth listing.
  requests = @plan.payments(debtor).map(payment => {
    received = @plan.received[payment]
    last = agenda.all[payment].listed.get(@limit - 1)
      else return Request { received, kinds: account.kinds }
    (kind, last_debtor) = @place_in_list(last)
    Request { received, kinds: kind + Int(debtor < last_debtor) }
  })

  Job { debtor, requests }
}

fn Search.run(self, take job: Job) -> Outcome {
  debtor = @plan.debtors[job.debtor]
  found = Account {
    invoices: debtor.invoices,
    amounts: debtor.amounts,
    fees: @plan.fees,
    limit: @limit,
  }.explain(job.requests)

  Outcome { job, amounts: debtor.amounts, fees: @plan.fees, found }
}

// Jobs finish in any order, and that mustn't affect the result.
fn Search.finish(self, edit agenda: Agenda, take outcome: Outcome) {
  Outcome { job, amounts, fees, found } = take outcome
  payments = agenda.plan.payments(job.debtor)
  is_as_planned = amounts == agenda.plan.debtors[job.debtor].amounts
    and fees == agenda.plan.fees
    and job.requests.map(request => request.received)
      == payments.map(at => agenda.plan.received[at])
  if agenda.is_finished[job.debtor] or not is_as_planned { panic("a search wasn't in the plan") }

  spec (before, shares) = (agenda.all, found)
  @merge(edit agenda.all, payments, found)
  proof one_more_debtor(agenda.all, before, agenda.plan, agenda.is_finished, job, shares)
  agenda.is_finished[job.debtor] = true
  agenda.pairs -= @pairs(job.debtor)
}

// Adds what was found for each of `payments` to its candidates.
fn Search.merge(self, edit all: [Candidates], payments: [Size], take found: List<Candidates>) {
  proved require found.size == payments.size
  claim has_merged(all, old all, payments, old found, payments.size)

  for i, candidates in take found {
    edit merged = all[payments[i]]
    merged.balanced += candidates.balanced
    merged.mistyped += candidates.mistyped
    @merge_lists(edit merged.listed, candidates.listed)
  }
}

fn Search.merge_lists(self, edit listed: List<Explanation>, take more: List<Explanation>) {
  if listed.is_empty() {
    listed = more
  } else if not more.is_empty() {
    listed.append(more)
    listed.sort_by(explanation => @place_in_list(explanation))
    listed.truncate(@limit)
  }
}

fn Search.place_in_list(self, explanation: Explanation) -> (Int, Int) {
  kind = account.kind_of(explanation.reading.slip is not none, explanation.lots)
  (kind, @debtor_of[explanation.invoices()[0]])
}

// The work ends as soon as no job is running and none is offered, even if some are still waiting.
fn Search.results(self, take agenda: Agenda) -> List<Candidates> {
  claim result.size == @plan.received.size
  claim every candidates in result { candidates.listed.size <= @limit }
  claim every at, candidates in result {
    candidates.balanced == @plan.all_shares(at, false)
      and candidates.mistyped == @plan.all_shares(at, true)
  }

  if agenda.plan != @plan { panic("the plan has changed") }
  for debtor, is_finished in agenda.is_finished {
    invariant every done in 0..debtor { agenda.is_finished[done] or @plan.asked(done).size == 0 }

    if not is_finished and @plan.needs_search(debtor) { panic("a buyer wasn't searched") }
  }

  // The counts are proved, so a list that's shorter than they say has missed something.
  if agenda.all.any(found => found.listed.size != min(found.balanced + found.mistyped, @limit)) {
    panic("an explanation was counted but not listed")
  }

  prove every at in 0..agenda.all.size {
    every is_mistyped: Bool {
      finished_shares(@plan, agenda.is_finished, at, is_mistyped)
        == @plan.all_shares(at, is_mistyped)
    }
  } by {
    none_is_left(@plan, agenda.is_finished, at, is_mistyped)
  }

  take agenda.all
}
