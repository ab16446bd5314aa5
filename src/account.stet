// Searches one buyer's invoices for the explanations of some payments.
//
// Where the buyer's sums are close together, as they are for many lots at similar prices, they go
// in a table. Otherwise they go in sorted lists. Both give the same answers in the same order.
part proofs/account

import parallel
import ./combinations { Index, LotCount, max_lots }
import ./counting { Counter }
import ./listing { Lister }
import ./model { all_matches, matches, sets, units }
import ./money { Amount, Money }
import ./pair_table { PairTable }
import ./readings { Reading }
import ./search { Candidates, Explanation, ListLimit }

// Explanations are listed by kind: the exact ones with 1 to 4 lots, and then the mistyped ones.
pub const kinds = 2 * max_lots

pub fn kind_of(is_mistyped: Bool, lots: Int) -> Int { Int(is_mistyped) * max_lots + lots - 1 }

// A payment to explain. All its explanations are counted, but only the first `kinds` are listed.
pub data Request { received: Amount, kinds: Int }

// `invoices` has the positions in the ledger of the invoices with these `amounts`.
pub data Account { invoices: [Size], amounts: [Amount], fees: [Money], limit: ListLimit }

// Each request has the counts that a plain search of these invoices gives.
pub spec fn have_plain_counts(
  found: [Candidates],
  requests: [Request],
  cents: [Int],
  fees: [Money],
) -> Bool {
  found.size == requests.size
    and every at, request in requests { has_plain_counts(found[at], request, cents, fees) }
}

pub spec fn has_plain_counts(
  found: Candidates,
  request: Request,
  cents: [Int],
  fees: [Money],
) -> Bool {
  found.balanced == model.balanced(cents, request.received.units, units(fees))
    and found.mistyped == model.mistyped(cents, request.received.units, units(fees))
}

pub fn Account.explain(self, requests: [Request]) -> List<Candidates> {
  require @fees.first() == 0
  claim have_plain_counts(result, requests, model.in_cents(@amounts), @fees)

  if PairTable.of(@amounts, @max_table_size(requests)) is some(table) {
    proof ranking_keeps_counts(table.cents(), model.in_cents(@amounts), requests, units(@fees))
    @explain_by_table(table, requests)
  } else {
    index = Index.new(@amounts)
    proof ranking_keeps_counts(index.cents, model.in_cents(@amounts), requests, units(@fees))
    @explain_by_lists(index, requests)
  }
}

pub fn pair_count(invoices: Size) -> Int { invoices * (invoices - 1) / 2 }

// About 11,600 lots make this many pairs. More don't get a longer table, so none is over 2^28 sums.
const max_counted_pairs = 1 << 26

// The most sums that this buyer's table may have. A longer one would take more time than the lists,
// or else far more memory. This only chooses the search, so a poor estimate changes no answer.
fn Account.max_table_size(self, requests: [Request]) -> u32 {
  pairs = min(pair_count(@amounts.size), max_counted_pairs)
  u32(max(i128(cheap_table_size(pairs, requests.size)), @worthwhile_table_size(pairs, requests)))
}

const sums_per_pair_searched = 25  // the sums that take as long as one payment spends on a pair
const overhead_in_pairs = 200      // what the lists spend on a payment, apart from their pairs
const max_counted_payments = 16    // beyond this many, payments don't justify a longer table
const sums_per_pair_stored = 4     // the sums that may take the place of a pair in memory
const small_table_size = 1 << 22   // a table of this many sums is small enough for any buyer

// A table is cheap if it's roughly as quick as the lists, and roughly as small.
fn cheap_table_size(pairs: Int, payments: Size) -> Int {
  pairs_searched = min(payments, max_counted_payments) * (pairs + overhead_in_pairs)
  as_quick = sums_per_pair_searched * pairs_searched
  as_small = max(sums_per_pair_stored * pairs, small_table_size)
  min(as_quick, as_small)
}

const cents_per_table_step = 500  // a table was timed at one step for every this many cents paid
const margin_in_steps = 1 << 22   // it has to save this many more, so a close call keeps the lists
const long_table_size = 1 << 25   // this has room for a lot of 167,772.15, and takes over 100 MB

// A table that isn't cheap has to save a step for each of its sums. For each fee, and each payment
// that the buyer's lots could reach, the lists take a step for each pair.
fn Account.worthwhile_table_size(self, pairs: Int, requests: [Request]) -> i128 {
  reach = max_lots * (@amounts.max()?.units else 0)
  var saved_per_fee: i128 = 0
  for request in requests {
    cents = request.received.units
    if cents <= reach { saved_per_fee += pairs - cents / cents_per_table_step }
  }

  min(saved_per_fee * @fees.size - margin_in_steps, long_table_size)
}

fn Account.explain_by_table(self, take table: PairTable, requests: [Request]) -> List<Candidates> {
  proved require table.is_ranked(), table.holds_pairs(), @fees.first() == 0
  claim have_plain_counts(result, requests, (old table).cents(), @fees)

  lister = Lister.new(table)
  counts = count_by_table(table, @fees, requests)
  parallel.filled_by(requests.size, at => {
    @with_list(lister, requests[at], Size(counts[2 * at]), Size(counts[2 * at + 1]))
  })
}

// Returns two counts for each request: of its exact explanations, and of its mistyped ones.
fn count_by_table(take table: PairTable, fees: [Money], requests: [Request]) -> List<Int> {
  proved require table.is_ranked(), table.holds_pairs(), fees.first() == 0
  claim result.size == 2 * requests.size
  claim every at, request in requests {
    result[2 * at] == model.balanced((old table).cents(), request.received.units, units(fees))
      and result[2 * at + 1]
        == model.mistyped((old table).cents(), request.received.units, units(fees))
  }

  spec cents = table.cents()
  var counter = Counter.new(table, fees.map(fee => fee.units)), others = List<Money>()
  for at, request in requests {
    invariant every answer: Size {
      if answer >= 2 * at { counter.asked(answer) == 0 }
    }

    invariant every done in 0..at {
      counter.asked(2 * done) == model.balanced(cents, requests[done].received.units, units(fees))
        and counter.asked(2 * done + 1)
          == model.mistyped(cents, requests[done].received.units, units(fees))
    }

    counter.ask_with_fees(request.received.units, 2 * at)
    ask_mistyped(edit counter, request.received, fees, 2 * at + 1, edit others)
  }

  counter.answers(2 * requests.size)
}

// `others` is only scratch space.
fn ask_mistyped(
  edit counter: Counter,
  received: Amount,
  fees: [Money],
  answer: Size,
  edit others: List<Money>,
) {
  proved require counter.fees == units(fees), fees.first() == 0
  claim has_asked(
    counter,
    old counter,
    answer,
    model.mistyped(counter.table.cents(), received.units, units(fees)),
  )

  spec cents = counter.table.cents()
  changes = readings.swap_changes(received)
  for at, change in changes {
    invariant has_asked(
      counter,
      old counter,
      answer,
      swapped_in_received(cents, received.units, units(changes)[..at], units(fees)),
    )

    counter.ask_with_fees((received + change).units, answer)
  }

  spec in_received = swapped_in_received(cents, received.units, units(changes), units(fees))
  proof readings.changes_give_totals(received.units, 0)
  for at in 1..fees.size {
    invariant has_asked(
      counter,
      old counter,
      answer,
      in_received + swapped_in_sent(cents, received.units, units(fees)[..at]),
    )

    sent = received + fees[at]
    readings.list_changes(sent, changes, edit others)
    spec before = counter
    for done, change in others {
      invariant has_asked(
        counter,
        before,
        answer,
        changed(cents, sent.units, units(others)[..done]),
      )

      counter.ask((sent + change).units, answer)
    }
  }

  proof both_slips_add_up(cents, received.units, units(fees))
}

fn Account.with_list(
  self,
  lister: Lister,
  request: Request,
  balanced: Size,
  mistyped: Size,
) -> Candidates {
  claim result.balanced == balanced and result.mistyped == mistyped

  var listed = List<Explanation>()
  wanted = min(balanced + mistyped, @limit)
  if request.kinds == kinds { listed.reserve_exact(wanted) }
  @list(lister, request, false, min(balanced, @limit), edit listed)
  @list(lister, request, true, wanted, edit listed)
  Candidates { balanced, mistyped, listed }
}

// Adds the exact explanations or the mistyped ones to `listed`, until it has `wanted`.
fn Account.list(
  self,
  lister: Lister,
  request: Request,
  is_mistyped: Bool,
  wanted: Int,
  edit listed: List<Explanation>,
) {
  if listed.size >= wanted or kind_of(is_mistyped, 1) >= request.kinds { return }

  possible = @readings_of(request, is_mistyped)
  for lots in 1..=max_lots {
    if kind_of(is_mistyped, lots) >= request.kinds { return }
    for reading in possible {
      wants_more = lister.each_set(reading.total.units, lots, set => {
        listed.push(@explanation(set, reading))
        listed.size < wanted
      })

      if not wants_more { return }
    }
  }
}

fn Account.explain_by_lists(self, index: Index, requests: [Request]) -> List<Candidates> {
  claim have_plain_counts(result, requests, index.cents, @fees)

  parallel.map(requests, request => @look_up(index, request))
}

fn Account.look_up(self, index: Index, request: Request) -> Candidates {
  claim has_plain_counts(result, request, index.cents, @fees)

  var listed = List<Explanation>()
  balanced = @count_and_list(index, request, false, edit listed)
  mistyped = @count_and_list(index, request, true, edit listed)
  Candidates { balanced, mistyped, listed }
}

// Counts the exact explanations or the mistyped ones, and adds those that there's room for.
fn Account.count_and_list(
  self,
  index: Index,
  request: Request,
  is_mistyped: Bool,
  edit listed: List<Explanation>,
) -> Size {
  claim result == model.explained(index.cents, request.received.units, units(@fees), is_mistyped)

  possible = @readings_of(request, is_mistyped)
  spec totals = readings.totals(possible)
  var count: Size = 0
  for lots in 1..max_lots + 1 {
    invariant count == with_fewer_lots(index.cents, lots, totals)

    is_listed = kind_of(is_mistyped, lots) < request.kinds
    for at, reading in possible {
      invariant count
        == with_fewer_lots(index.cents, lots, totals) + with_lots(index.cents, lots, totals[..at])

      found = index.find(reading.total, lots, if is_listed { @limit - listed.size } else { 0 })
      count += found.count
      for set in found.listed { listed.push(@explanation(set, reading)) }
    }
  }

  proof lots_add_up(index.cents, totals)
  proof model.mistyped_by_totals(index.cents, request.received.units, units(@fees))
  count
}

fn Account.readings_of(self, request: Request, is_mistyped: Bool) -> List<Reading> {
  if is_mistyped {
    readings.mistyped(request.received, @fees)
  } else {
    readings.exact(request.received, @fees)
  }
}

// Which sets get listed isn't proved, so each one is added up again.
fn Account.explanation(self, set: [Size], reading: Reading) -> Explanation {
  require set.sum(at => @amounts[at].units) == reading.total.units

  Explanation(set.size, at => @invoices[set[at]], reading)
}
