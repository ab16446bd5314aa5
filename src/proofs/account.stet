// Why each search's counts, which are added up in another order, are the model's.
part of account

proof fn ranking_keeps_counts(ranked: [Int], cents: [Int], requests: [Request], fees: [Int]) {
  require is_permutation(ranked, cents)
  claim every request in requests {
    received = request.received.units
    model.balanced(ranked, received, fees) == model.balanced(cents, received, fees)
      and model.mistyped(ranked, received, fees) == model.mistyped(cents, received, fees)
  } by {
    model.counts_ignore_order(ranked, cents, request.received.units, fees)
  }
}

// The counter has `more` sets for this answer, and is otherwise as it was.
spec fn has_asked(now: Counter, before: Counter, answer: Int, more: Int) -> Bool {
  now.table == before.table and now.fees == before.fees and every other: Size {
    now.asked(other) == before.asked(other) + if other == answer { more } else { 0 }
  }
}

spec fn changed(cents: [Int], sent: Int, changes: [Int]) -> Int {
  changes.sum(change => matches(cents, sent + change))
}

spec fn swapped_in_received(cents: [Int], received: Int, changes: [Int], fees: [Int]) -> Int {
  changes.sum(change => model.balanced(cents, received + change, fees))
}

spec fn swapped_in_sent(cents: [Int], received: Int, fees: [Int]) -> Int {
  known = readings.new_changes(received, 1, [])
  fees.sum(fee => changed(cents, received + fee, readings.new_changes(received + fee, 1, known)))
}

proof fn both_slips_add_up(cents: [Int], received: Int, fees: [Int]) {
  spec changes = readings.new_changes(received, 1, [])
  claim model.mistyped(cents, received, fees)
    == swapped_in_received(cents, received, changes, fees) + swapped_in_sent(cents, received, fees)

  sum_by_rows_or_columns(
    changes,
    fees,
    (change, fee) => matches(cents, received + change + fee),
    change => model.balanced(cents, received + change, fees),
    fee => changed(cents, received + fee, changes),
  )
  prove every fee in fees {
    sent = received + fee
    all_matches(cents, model.mistyped_totals(received, fee))
      == changed(cents, sent, changes)
        + changed(cents, sent, readings.new_changes(sent, 1, changes))
  } by {
    readings.changes_give_totals(received, fee)
  }
}

spec fn with_lots(cents: [Int], lots: Int, totals: [Int]) -> Int {
  totals.sum(total => sets(cents, lots, total))
}

spec fn with_fewer_lots(cents: [Int], lots: Int, totals: [Int]) -> Int {
  if lots <= 1 {
    0
  } else {
    with_fewer_lots(cents, lots - 1, totals) + with_lots(cents, lots - 1, totals)
  }
}

proof fn lots_add_up(cents: [Int], totals: [Int]) {
  claim with_fewer_lots(cents, 5, totals) == all_matches(cents, totals)

  prove with_fewer_lots(cents, 5, totals)
    == with_lots(cents, 1, totals)
      + with_lots(cents, 2, totals)
      + with_lots(cents, 3, totals)
      + with_lots(cents, 4, totals)
}
