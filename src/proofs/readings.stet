// Why the changes that swaps make give the model's totals.
part of readings

// `digits` is what's left of `typed` from `place` on.
proof fn next_place(typed: Int, place: Int, digits: Int, known: [Int]) {
  require place >= 1, digits >= 0, digits * place <= typed < digits * place + place
  require digits >= 10 or place < 100

  spec change = 9 * place * (digits % 10 - digits / 10 % 10)
  spec is_swap = change != 0 and not (place >= 100 and digits < 100 and digits % 10 == 0)
  claim digits / 10 * (10 * place) <= typed < digits / 10 * (10 * place) + 10 * place
  claim new_changes(typed, place, known)
    == (if is_swap and not known.has(change) { [change] } else { [] })
      + new_changes(typed, 10 * place, known)

  prove typed / place == digits
  prove swaps(typed, place)
    == (if is_swap { [typed + change] } else { [] }) + swaps(typed, 10 * place)
}

proof fn filter_by_change(totals: [Int], sent: Int, changes: [Int], known: [Int]) {
  require known == changes.map(change => sent + change)
  claim totals.filter(total => not known.has(total))
    == totals
      .map(meant => meant - sent)
      .filter(change => not changes.has(change))
      .map(change => sent + change)

  if totals.last() is some(last) {
    filter_by_change(totals[..totals.size - 1], sent, changes, known)
  }
}

pub proof fn changes_give_totals(received: Int, fee: Int) {
  spec sent = received + fee
  spec changes = new_changes(received, 1, [])
  claim model.mistyped_totals(received, fee)
    == changes.map(change => sent + change)
      + new_changes(sent, 1, changes).map(change => sent + change)
  claim if fee == 0 { new_changes(sent, 1, changes).size == 0 }

  prove changes == swaps(received, 1).map(meant => meant - received)
  filter_by_change(swaps(sent, 1), sent, changes, swaps(received, 1).map(meant => meant + fee))
}
