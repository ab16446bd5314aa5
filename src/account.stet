// Searches one buyer's invoices for the explanations of some payments.
//
// Where the buyer's sums are close together, as they are for many lots at similar prices, they go
// in a table. Otherwise they go in sorted lists. Both give the same answers in the same order.
import parallel
import ./combinations { Index, LotCount, max_lots }
import ./counting { Counter }
import ./listing { Lister }
import ./money { Amount, Money }
import ./pair_table { PairTable }
import ./readings { Reading }
import ./search { Candidates, Explanation, ListLimit }

// Explanations are listed by kind: the exact ones with 1 to 4 lots, and then the mistyped ones.
pub const kinds = 2 * max_lots

pub fn kind_of(is_mistyped: Bool, lots: Int) -> Int { Int(is_mistyped) * max_lots + lots - 1 }

// A payment to explain. All its explanations are counted, but only the first `kinds` are listed.
pub data Request { received: Amount, kinds: Int }

// `invoices` has the positions in the ledger of the invoices with these `amounts`.
pub data Account { invoices: [Size], amounts: [Amount], fees: [Money], limit: ListLimit }

pub fn Account.explain(self, requests: [Request]) -> List<Candidates> {
  if PairTable.of(@amounts, max_table_size(@amounts.size, requests.size)) is some(table) {
    @explain_by_table(table, requests)
  } else {
    @explain_by_lists(requests)
  }
}

pub fn pair_count(invoices: Size) -> Int { invoices * (invoices - 1) / 2 }

// A longer table would take more time than the lists, or else far more memory.
fn max_table_size(invoices: Size, payments: Size) -> u32 {
  pairs = min(pair_count(invoices), 1 << 26)
  u32(min(25 * min(payments, 16) * (pairs + 200), max(4 * pairs, 1 << 22)))
}

fn Account.explain_by_table(self, take table: PairTable, requests: [Request]) -> List<Candidates> {
  lister = Lister.new(table)
  var counter = Counter.new(table, @fees.map(fee => fee.units)), others = List<Money>()
  for at, request in requests {
    (balanced, mistyped) = (2 * at, 2 * at + 1)
    changes = readings.swap_changes(request.received)
    counter.ask_with_fees(request.received.units, balanced)
    for change in changes {
      counter.ask_with_fees((request.received + change).units, mistyped)
    }

    for fee in @fees[1..] {
      readings.list_changes(request.received + fee, changes, edit others)
      for change in others {
        counter.ask((request.received + fee + change).units, mistyped)
      }
    }
  }

  counts = counter.answers(2 * requests.size)
  parallel.filled_by(requests.size, at => {
    var candidates = Candidates {
      balanced: Size(counts[2 * at]),
      mistyped: Size(counts[2 * at + 1]),
    }

    wanted = min(candidates.balanced + candidates.mistyped, @limit)
    if requests[at].kinds == kinds { candidates.listed.reserve_exact(wanted) }
    @list(lister, requests[at], false, min(candidates.balanced, @limit), edit candidates.listed)
    @list(lister, requests[at], true, wanted, edit candidates.listed)
    candidates
  })
}

// Adds the exact explanations or the mistyped ones to `listed`, until it has `wanted`.
fn Account.list(
  self,
  lister: Lister,
  request: Request,
  is_mistyped: Bool,
  wanted: Int,
  edit listed: List<Explanation>,
) {
  if listed.size >= wanted or kind_of(is_mistyped, 1) >= request.kinds { return }

  possible = @readings_of(request, is_mistyped)
  for lots in 1..=max_lots {
    if kind_of(is_mistyped, lots) >= request.kinds { return }
    for reading in possible {
      wants_more = lister.each_set(reading.total.units, lots, set => {
        listed.push(@explanation(set, reading))
        listed.size < wanted
      })

      if not wants_more { return }
    }
  }
}

fn Account.explain_by_lists(self, requests: [Request]) -> List<Candidates> {
  index = Index.new(@amounts)
  parallel.map(requests, request => {
    var candidates = Candidates {}
    for is_mistyped in [false, true] {
      possible = @readings_of(request, is_mistyped)
      edit count = if is_mistyped { candidates.mistyped } else { candidates.balanced }
      for lots in 1..=max_lots {
        is_listed = kind_of(is_mistyped, lots) < request.kinds
        for reading in possible {
          room = if is_listed { @limit - candidates.listed.size } else { 0 }
          found = index.find(reading.total, lots, room)
          count += found.count
          for set in found.listed { candidates.listed.push(@explanation(set, reading)) }
        }
      }
    }

    candidates
  })
}

fn Account.readings_of(self, request: Request, is_mistyped: Bool) -> List<Reading> {
  if is_mistyped {
    readings.mistyped(request.received, @fees)
  } else {
    readings.exact(request.received, @fees)
  }
}

fn Account.explanation(self, set: [Size], reading: Reading) -> Explanation {
  Explanation(set.size, at => @invoices[set[at]], reading)
}
