// Why no two choices share a lot.
part of choices

// Each invoice is in the group for its payment, once, and no group has anything else or is empty.
spec fn Choices.are_groups(self, groups: Groups, invoices: [Invoice]) -> Bool {
  (every invoice in invoices {
    groups.get(@payment_for(invoice)) is some(group) and group.has(invoice)
  })
    and every key, group in groups {
      group.size > 0
        and ledger.are_distinct(group)
        and every invoice in group { invoices.has(invoice) and @payment_for(invoice) == key }
    }
}

// These are the settlements of those among the first `count` payments that have a group.
spec fn are_for(chosen: [Settlement], groups: Groups, payments: [Payment], count: Int) -> Bool {
  count <= payments.size
    and (every choice in chosen {
      groups.get(choice.payment.id.key()) == choice.invoices
        and any at in 0..count { payments[at] == choice.payment }
    })
    and every at in 0..count {
      if groups.has(payments[at].id.key()) {
        any choice in chosen { choice.payment == payments[at] }
      }
    }
}

proof fn no_lot_is_shared(first: [Invoice], second: [Invoice], all: [Invoice]) {
  require ledger.are_distinct(all)
  require every invoice in first { all.has(invoice) and not second.has(invoice) }
  require every invoice in second { all.has(invoice) }
  claim settlements.share_no_lot(first, second)
}
