// Decides which payments release tea.
import ./ledger { Ledger, Payment }
import ./model
import ./search { Candidates, Explanation }

pub type Verdict = released(Explanation) | held(Doubt) | unexplained

// Why a payment is left to the clerk. A `rival` is another payment's position in the ledger.
pub type Doubt = several | mistyped | no_buyer | contested(rival: Size)

// The spec's rules for a release, in terms of the ledger alone.
pub spec fn are_safe(books: Ledger, decided: [Verdict]) -> Bool {
  decided.size == books.payments.size
    and (every at, verdict in decided {
      if verdict is :released(accepted) { may_release(books, books.payments[at], accepted) }
    })
    and settle_no_invoice_twice(decided)
}

pub spec fn settle_no_invoice_twice(decided: [Verdict]) -> Bool {
  every a in 0..decided.size {
    every b in 0..decided.size {
      if a != b and decided[a] is :released(first) and decided[b] is :released(second) {
        every invoice in first.invoices() { not second.invoices().has(invoice) }
      }
    }
  }
}

// The match balances, and a plain search would find no other, with or without swapped digits.
pub spec fn may_release(books: Ledger, payment: Payment, accepted: Explanation) -> Bool {
  pays_exactly(books, payment, accepted)
    and model.explanations(books, payment, is_mistyped: false) == 1
    and model.explanations(books, payment, is_mistyped: true) == 0
}

// Returns a verdict for each payment. The order of the payments doesn't affect what's released.
pub fn decide(books: Ledger, all: [Candidates]) -> List<Verdict> {
  require all.size == books.payments.size
  claim result.size == all.size

  // Every accepted match balances to the cent.
  claim every at, verdict in result {
    if verdict is :released(accepted) { pays_exactly(books, books.payments[at], accepted) }
  }

  claim settle_no_invoice_twice(result)

  // A payment with several explanations or a suspected typing error never releases tea.
  claim every at, verdict in result {
    if verdict is :released(_) { all[at].balanced == 1 and all[at].mistyped == 0 }
  }

  // A named buyer's only explanation, if it balances, is held only when it's contested.
  claim every at, verdict in result {
    if all[at].balanced == 1 and all[at].mistyped == 0 and books.payments[at].buyer is not none {
      (verdict is :released(_)) == is_uncontested(all, at)
    }
  }

  // A payment is unexplained just when it has no explanation.
  claim every at, verdict in result {
    (verdict is :unexplained) == (all[at].balanced + all[at].mistyped == 0)
  }

  claim if search.have_plain_counts(all, books) { are_safe(books, result) }

  claimants = claimants_by_invoice(all, books.invoices.size)
  var verdicts = List<Verdict>()
  for at, candidates in all {
    invariant verdicts.size == at
    invariant every done, verdict in verdicts {
      if verdict is :released(accepted) {
        accepted.invoices() == claimed_invoices(all[done]) and is_uncontested(all, done)
      }
    }

    rival = find_rival(claimed_invoices(candidates), claimants, at)
    verdicts.push(judge(books, books.payments[at], candidates, rival))
  }

  verdicts
}

// The invoices are the payer's own, none repeats, and they equal the payment plus a listed fee
// or 0.
pub spec fn pays_exactly(books: Ledger, payment: Payment, accepted: Explanation) -> Bool {
  payer = payment.buyer else return false
  paid = accepted.invoices()
  fee = accepted.reading.fee
  (every at in paid {
    at < books.invoices.size and books.invoices[at].buyer.key == payer.key
  })
    and (every at in paid { paid.count(other => other == at) == 1 })
    and (fee == 0 or books.fees.any(listed => listed == fee))
    and paid.sum(at => books.invoices[at].amount.units) == payment.amount.units + fee.units
}

spec fn is_uncontested(all: [Candidates], at: Int) -> Bool {
  every other in 0..all.size {
    every invoice in claimed_invoices(all[at]) {
      other == at or not claimed_invoices(all[other]).has(invoice)
    }
  }
}

fn judge(books: Ledger, payment: Payment, candidates: Candidates, rival: Size?) -> Verdict {
  count = candidates.balanced + candidates.mistyped
  if count == 0 { return :unexplained }
  if candidates.balanced == 0 { return :held(:mistyped) }
  if count > 1 { return :held(:several) }
  if payment.buyer is none { return :held(:no_buyer) }
  if rival is some(other) { return :held(:contested(other)) }

  // Only the search's counts are proved, so the one set is added up again before any tea leaves.
  only = candidates.listed[0]
  if not adds_up(books, payment, only) { panic("the search found a match that doesn't balance") }
  :released(only)
}

fn adds_up(books: Ledger, payment: Payment, explanation: Explanation) -> Bool {
  claim result == pays_exactly(books, payment, explanation)

  payer = payment.buyer else return false
  paid = explanation.invoices()
  fee = explanation.reading.fee
  paid.all(at => books.invoices[at].buyer.key == payer.key)
    and paid.all(at => paid.count(other => other == at) == 1)
    and (fee == 0 or books.fees.any(listed => listed == fee))
    and paid.sum(at => books.invoices[at].amount.units) == payment.amount.units + fee.units
}

// A payment that's in doubt claims nothing, or its chance fits would hold up all the others.
fn claimed_invoices(candidates: Candidates) -> [u32] {
  claim result.is_empty()
    or (candidates.balanced == 1
      and candidates.mistyped == 0
      and result == candidates.listed[0].invoices())

  if candidates is Candidates { balanced: 1, mistyped: 0, listed: [only, ..] } {
    only.invoices()
  } else {
    []
  }
}

fn claimants_by_invoice(all: [Candidates], invoice_count: Size) -> List<List<Size>> {
  claim result.size == invoice_count
  claim every invoice in 0..result.size {
    every payment: Size {
      result[invoice].has(payment)
        == (payment < all.size and claimed_invoices(all[payment]).has(invoice))
    }
  }

  var claimants = List.filled(invoice_count, List<Size>())
  for payment, candidates in all {
    add_claimant(edit claimants, claimed_invoices(candidates), payment)
  }

  claimants
}

fn add_claimant(edit claimants: [List<Size>], invoices: [u32], payment: Size) {
  claim every invoice in 0..claimants.size {
    every other: Size {
      claimants[invoice].has(other)
        == ((old claimants)[invoice].has(other) or (other == payment and invoices.has(invoice)))
    }
  }

  for invoice in invoices { claimants[invoice].push(payment) }
}

// Returns another payment that claims one of these invoices.
fn find_rival(invoices: [u32], claimants: [List<Size>], payment: Size) -> Size? {
  claim if result is some(rival) {
    rival != payment
      and any invoice in invoices { invoice < claimants.size and claimants[invoice].has(rival) }
  } else {
    every invoice in invoices {
      invoice < claimants.size and every other in claimants[invoice] { other == payment }
    }
  }

  for invoice in invoices {
    for other in claimants[invoice] {
      if other != payment { return other }
    }
  }

  none
}
