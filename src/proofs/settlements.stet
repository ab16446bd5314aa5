// How a list of settlements stays sound.
part of settlements

pub proof fn one_more(all: [Settlement], next: Settlement) {
  require are_sound(all), next.balances(), ledger.are_distinct(next.invoices)
  require every earlier in all { are_apart(earlier, next) }
  claim are_sound(all + [next])
}

pub proof fn order_is_ignored(sorted: [Settlement], unsorted: [Settlement]) {
  require is_permutation(sorted, unsorted), are_sound(unsorted)
  claim are_sound(sorted)

  // Being apart is about pairs, and a sort keeps the same pairs.
  permutation_all_pairs(sorted, unsorted, (a, b) => are_apart(a, b))
}

pub proof fn some_left_out(all: [Settlement], stays: fn(Settlement) -> Bool) {
  require are_sound(all)
  claim are_sound(all.filter(stays))

  if all.last() is some(last) {
    earlier = all[..all.size - 1]
    some_left_out(earlier, stays)
    one_more(earlier.filter(stays), last)
    filter_join(earlier, [last], stays)
  }
}
