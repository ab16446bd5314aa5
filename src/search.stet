// Finds every explanation of every payment.
import parallel
import ./combinations { Index, max_lots }
import ./ledger { Ledger }
import ./readings { Reading }

// Invoices of one buyer that add up to a reading's total, as rising positions in the ledger.
pub data Explanation { invoices: List<Size>, reading: Reading }

// All of a payment's explanations are counted, though there may be too many to list.
pub data Candidates {
  balanced: Size = 0,              // how many balance to the cent
  mistyped: Size = 0,              // how many need swapped digits
  listed: List<Explanation> = [],  // the simplest: those that balance, and then by fewest lots
}

pub type ListLimit = Int where it >= 1

// Returns each payment's candidates, and lists up to `limit` of them. A payment with no buyer is
// tried against every buyer in turn.
pub fn find_candidates(books: Ledger, limit: ListLimit) -> List<Candidates> {
  var all = List.filled(books.payments.size, Candidates {})
  var named = Map<Text, List<Size>>(), unnamed = List<Size>(), owed = Map<Text, List<Size>>()
  for at, invoice in books.invoices { owed.get_or_insert(invoice.buyer.key, []).push(at) }
  for at, payment in books.payments {
    if payment.buyer is some(buyer) {
      named.get_or_insert(buyer.key, []).push(at)
    } else {
      unnamed.push(at)
    }
  }

  // A list of pairs is large, so there's one at a time, and the cores share it.
  for buyer, invoices in owed {
    var payments = named.swap_remove(buyer) else []
    payments.extend(unnamed)
    if payments.is_empty() { continue }

    index = Index.new(invoices.map(at => books.invoices[at].amount))
    found = parallel.map(payments, at => {
      explain(index, invoices, readings.of(books.payments[at].amount, books.fees), limit)
    })

    for i, candidates in take found { all[payments[i]].merge(candidates, limit) }
  }

  all
}

// Searches one buyer's invoices for one payment. `invoices` has their positions in the ledger.
fn explain(index: Index, invoices: [Size], possible: [Reading], limit: ListLimit) -> Candidates {
  var candidates = Candidates {}
  for is_mistyped in [false, true] {
    for lots in 1..=max_lots {
      for reading in possible {
        if (reading.swap is not none) != is_mistyped { continue }

        found = index.find(reading.total, lots, limit - candidates.listed.size)
        if is_mistyped {
          candidates.mistyped += found.count
        } else {
          candidates.balanced += found.count
        }

        for set in found.listed {
          candidates.listed.push(Explanation { invoices: set.map(at => invoices[at]), reading })
        }
      }
    }
  }

  candidates
}

fn Candidates.merge(edit self, take other: Candidates, limit: ListLimit) {
  @balanced += other.balanced
  @mistyped += other.mistyped
  @listed.append(other.listed)
  @listed.sort_by(found => (found.reading.swap is not none, found.invoices.size))
  @listed.truncate(limit)
}
