// A payment and the lots that it pays for, and the rules that every release follows.
part proofs/settlements

import ./ledger { Invoice, Ledger, Payment }
import ./money { Money }

pub data Settlement { payment: Payment, invoices: List<Invoice>, fee: Money }

// The invoices are one buyer's, who is the payer if one is named, and equal the payment plus the
// fee.
pub spec fn Settlement.balances(self) -> Bool {
  first = @invoices.first() else return false
  (every invoice in @invoices { invoice.buyer.key == first.buyer.key })
    and (if @payment.buyer is some(payer) { payer.key == first.buyer.key })
    and @invoices.sum(invoice => invoice.amount.units) == @payment.amount.units + @fee.units
}

// The payment, the invoices and any fee are listed in the books.
pub spec fn Settlement.is_from(self, books: Ledger) -> Bool {
  books.payments.has(@payment)
    and (every invoice in @invoices { books.invoices.has(invoice) })
    and (@fee == 0 or books.fees.any(listed => listed == @fee))
}

// The books have neither this payment, nor any of these invoices or lots.
pub spec fn Settlement.is_outside(self, books: Ledger) -> Bool {
  share_no_lot(@invoices, books.invoices)
    and every payment in books.payments { payment.id.key() != @payment.id.key() }
}

pub spec fn share_no_lot(first: [Invoice], second: [Invoice]) -> Bool {
  every a in first {
    every b in second { a.id.key() != b.id.key() and a.lot.key() != b.lot.key() }
  }
}

// The two share no payment, invoice or lot.
pub spec fn are_apart(first: Settlement, second: Settlement) -> Bool {
  first.payment.id.key() != second.payment.id.key()
    and share_no_lot(first.invoices, second.invoices)
}

// Each balances, and no payment, invoice or lot comes twice.
pub spec fn are_sound(all: [Settlement]) -> Bool {
  (every settlement in all {
    settlement.balances() and ledger.are_distinct(settlement.invoices)
  })
    and every j in 0..all.size {
      every i in 0..j { are_apart(all[i], all[j]) }
    }
}
