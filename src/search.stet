// Finds every explanation of every payment.
import parallel
import ./account { Account, Request }
import ./ledger { Ledger }
import ./combinations { LotCount, max_lots }
import ./money { Money }
import ./readings { Reading }

// Invoices of one buyer that add up to a reading's total. There are tens of thousands of these, so
// they own no memory. The slots from `lots` on hold `unused`.
pub type Explanation { slots: [u32; max_lots], lots: u8 where it <= max_lots, pub reading: Reading }

const unused = u32.max_value()

// `position_of` gives each invoice's position in the ledger, in any order.
pub inline fn Explanation.new(
  lots: LotCount,
  position_of: fn(Int) -> Int,
  reading: Reading,
) -> Explanation {
  var slots = [unused; max_lots]
  for at in 0..lots { slots[at] = u32(position_of(at)) }
  for (a, b) in [(0, 1), (2, 3), (0, 2), (1, 3), (1, 2)] {  // These swaps sort any four numbers.
    (slots[a], slots[b]) = (min(slots[a], slots[b]), max(slots[a], slots[b]))
  }

  Explanation { slots, lots: u8(lots), reading }
}

// Returns rising positions in the ledger.
pub fn Explanation.invoices(self) -> [u32] { @slots[..@lots] }

// All of a payment's explanations are counted, though there may be too many to list.
pub data Candidates {
  balanced: Size = 0,              // how many balance to the cent
  mistyped: Size = 0,              // how many need swapped digits
  listed: List<Explanation> = [],  // the simplest: those that balance, and then by fewest lots
}

pub type ListLimit = Int where it >= 1

// A buyer's invoices and the payments in that name, as positions in the ledger.
data Debtor { invoices: List<Size> = [], payments: List<Size> = [] }

// One debtor's search. It's for the debtor's own payments, and then all those with no name.
data Job { debtor: Size, unnamed_kinds: List<Int> }

// `waiting` has the debtors that are yet to be searched, with the largest last. `pairs` is how many
// the ones that are being searched have, and `finished` counts the rest.
data Agenda { waiting: List<Size>, pairs: Int = 0, finished: Size = 0, all: List<Candidates> }

const max_jobs = 8

// Lists of this many pairs take some 200 MB, so no other search starts beside them.
const many_pairs = 1 << 23

// Returns each payment's candidates, and lists up to `limit` of them. A payment with no buyer is
// tried against every buyer.
pub fn find_candidates(books: Ledger, limit: ListLimit) -> List<Candidates> {
  search = Search.new(books, limit)
  waiting = List
    .filled_by(search.debtors.size, at => Size(at))
    .filter(at => search.debtors[at].payments.size + search.unnamed.size > 0)
    .sorted_by(at => search.debtors[at].invoices.size)

  due = waiting.size
  outcome = parallel.work_through(
    Agenda { waiting, all: List.filled(books.payments.size, Candidates {}) },
    at_once: max_jobs,
    next: (edit agenda) => search.next_job(edit agenda),
    run: (take job) => (job.debtor, search.run(job)),
    finish: (edit agenda, take done) => {
      (debtor, found) = take done
      search.finish(edit agenda, debtor, found)
    },
  )

  // The work ends as soon as no job is running and none is offered, even if some are still waiting.
  if outcome.finished != due { panic("a buyer wasn't searched") }
  outcome.all
}

// The debtors are in the order of their first invoices, and `debtor_of` has each invoice's.
type Search {
  books: read Ledger,
  limit: ListLimit,
  fees: List<Money>,
  debtors: List<Debtor>,
  debtor_of: List<u32>,
  unnamed: List<Size>,
  max_pairs: Int = many_pairs,
}

fn Search.new(books: Ledger, limit: ListLimit) -> Search {
  var numbers = Map<Str, Size>(), debtors = List<Debtor>(), debtor_of = List<u32>()
  for at, invoice in books.invoices {
    number = numbers.get_or_insert(invoice.buyer.key, debtors.size)
    if number == debtors.size { debtors.push(Debtor {}) }
    debtors[number].invoices.push(at)
    debtor_of.push(u32(number))
  }

  var unnamed = List<Size>()
  for at, payment in books.payments {
    if payment.buyer is not some(buyer) {
      unnamed.push(at)
    } else if numbers.get(buyer.key) is some(number) {
      debtors[number].payments.push(at)
    }
  }

  Search { books, limit, fees: readings.fees_to_try(books.fees), debtors, debtor_of, unnamed }
}

fn Search.pairs(self, debtor: Size) -> Int { account.pair_count(@debtors[debtor].invoices.size) }

fn Search.next_job(self, edit agenda: Agenda) -> Job? {
  if agenda.pairs >= @max_pairs { return none }
  debtor = try agenda.waiting.pop()
  agenda.pairs += @pairs(debtor)

  // Once a payment's list is full, only what would come before its last item is worth listing.
  unnamed_kinds = @unnamed.map(payment => {
    last = agenda.all[payment].listed.get(@limit - 1) else return account.kinds
    (kind, last_debtor) = @place_in_list(last)
    kind + Int(debtor < last_debtor)
  })

  Job { debtor, unnamed_kinds }
}

fn Search.run(self, job: Job) -> List<Candidates> {
  debtor = @debtors[job.debtor]
  var requests = debtor.payments.map(at => {
    Request { received: @books.payments[at].amount, kinds: account.kinds }
  })

  for i, at in @unnamed {
    requests.push(Request { received: @books.payments[at].amount, kinds: job.unnamed_kinds[i] })
  }

  amounts = debtor.invoices.map(at => @books.invoices[at].amount)
  Account { invoices: debtor.invoices, amounts, fees: @fees, limit: @limit }.explain(requests)
}

// Jobs finish in any order, and that mustn't affect the result.
fn Search.finish(self, edit agenda: Agenda, debtor: Size, take found: List<Candidates>) {
  agenda.pairs -= @pairs(debtor)
  agenda.finished += 1
  named = @debtors[debtor].payments[..]
  for i, candidates in take found {
    if i < named.size {
      agenda.all[named[i]] = candidates
      continue
    }

    edit merged = agenda.all[@unnamed[i - named.size]]
    merged.balanced += candidates.balanced
    merged.mistyped += candidates.mistyped
    if candidates.listed.is_empty() { continue }
    merged.listed.append(candidates.listed)
    merged.listed.sort_by(explanation => @place_in_list(explanation))
    merged.listed.truncate(@limit)
  }
}

fn Search.place_in_list(self, explanation: Explanation) -> (Int, Int) {
  kind = account.kind_of(explanation.reading.slip is not none, explanation.lots)
  (kind, @debtor_of[explanation.invoices()[0]])
}
