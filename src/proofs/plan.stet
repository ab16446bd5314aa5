// Why the debtors' searches add up to a search of the whole ledger.
part of plan

spec fn are_debtors(debtors: [Debtor], invoices: [Invoice]) -> Bool {
  debtors.size == model.buyers(invoices).size and every number, key in model.buyers(invoices) {
    model.in_cents(debtors[number].amounts) == model.owed(invoices, key)
  }
}

spec fn are_numbers(numbers: Map<Text, Size>, keys: [Text]) -> Bool {
  (every number, key in keys { numbers.get(key) is some(found) and found == number })
    and every key, number in numbers { keys.get(number) == key }
}

// `positions` has each payment before `end` that's in this name, or in none, just once.
spec fn has_payments(positions: [Size], payments: [Payment], end: Int, key: Text?) -> Bool {
  every at, payment in payments {
    positions.count(other => other == at) == Int(at < end and payment.buyer?.key == key)
  }
}

proof fn one_more_invoice(invoices: [Invoice], at: Int) {
  require 0 <= at < invoices.size

  spec (earlier, invoice) = (model.buyers(invoices[..at]), invoices[at])
  claim model.buyers(invoices[..at + 1])
    == if earlier.has(invoice.buyer.key) { earlier } else { earlier + [invoice.buyer.key] }
  claim every key: Text {
    model.owed(invoices[..at + 1], key)
      == model.owed(invoices[..at], key)
        + if key == invoice.buyer.key { [invoice.amount.units] } else { [] }
  }
}

proof fn stranger_owes_nothing(invoices: [Invoice], key: Text) {
  claim model.buyers(invoices).has(key) or model.owed(invoices, key).size == 0
  claim model.buyers(invoices).count(other => other == key) == Int(model.buyers(invoices).has(key))

  if invoices.size > 0 { stranger_owes_nothing(invoices[..invoices.size - 1], key) }
}

proof fn shares_add_up(plan: Plan, books: Ledger, at: Int, is_mistyped: Bool) {
  spec keys = model.buyers(books.invoices)

  require 0 <= at < books.payments.size, plan.received.get(at) == books.payments[at].amount
  require are_debtors(plan.debtors, books.invoices),
    model.units(plan.fees) == model.possible_fees(books.fees)
  require plan.named.size == keys.size,
    has_payments(plan.unnamed, books.payments, books.payments.size, none)
  require every number, key in keys {
    has_payments(plan.named[number], books.payments, books.payments.size, key)
  }

  claim plan.all_shares(at, is_mistyped)
    == model.explanations(books, books.payments[at], is_mistyped)

  payment = books.payments[at]
  prove every number, key in keys {
    is_asked = payment.buyer is none or payment.buyer?.key == key
    plan.share(number, at, is_mistyped)
      == if is_asked { model.from_buyer(books, key, payment, is_mistyped) } else { 0 }
  } by {
    prove plan.asked(number).count(other => other == at)
      == Int(payment.buyer is none or payment.buyer?.key == key)
  }

  if payment.buyer is some(buyer) {
    own = model.from_buyer(books, buyer.key, payment, is_mistyped)
    stranger_owes_nothing(books.invoices, buyer.key)
    prove every n in 0..=keys.size {
      range_list(0, n).sum(debtor => plan.share(debtor, at, is_mistyped))
        == keys[..n].count(other => other == buyer.key) * own
    }

    nothing_explains([], payment.amount.units, model.possible_fees(books.fees), is_mistyped)
  }
}

proof fn nothing_explains(cents: [Int], received: Int, fees: [Int], is_mistyped: Bool) {
  require cents.size == 0
  claim model.explained(cents, received, fees, is_mistyped) == 0

  prove every fee in fees {
    model.all_matches(cents, model.mistyped_totals(received, fee)) == 0
  }
}
