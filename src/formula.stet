// Proves the formula that src/counting.stet counts by. None of this is built into the program.
//
// Both of its sides are written out in terms of picks, which choose invoices in order and may
// choose the same one again. The sets come from those by Newton's identities.
import ./model { matches, sets }

// The ways that `a` times one invoice makes `total`, and then with `b` times another, and so on.
pub spec fn picks1(amounts: [Int], a: Int, total: Int) -> Int {
  amounts.sum(amount => Int(a * amount == total))
}

pub spec fn picks2(amounts: [Int], a: Int, b: Int, total: Int) -> Int {
  amounts.sum(amount => picks1(amounts, b, total - a * amount))
}

spec fn picks3(amounts: [Int], a: Int, b: Int, c: Int, total: Int) -> Int {
  amounts.sum(amount => picks2(amounts, b, c, total - a * amount))
}

spec fn picks4(amounts: [Int], total: Int) -> Int {
  amounts.sum(amount => picks3(amounts, 1, 1, 1, total - amount))
}

pub spec fn parts(amounts: [Int], sum: Int) -> Int {
  sets(amounts, 2, sum) + picks1(amounts, 1, sum) - picks1(amounts, 2, sum)
}

pub spec fn repeats(amounts: [Int], sum: Int) -> Int {
  picks2(amounts, 3, 1, sum)
    + picks1(amounts, 1, sum)
    + 3 * picks1(amounts, 2, sum)
    + picks1(amounts, 3, sum)
    - 3 * picks1(amounts, 4, sum)
}

// The ways that a part below `end` and any other part make `total`.
pub spec fn two_parts(amounts: [Int], total: Int, end: Int) -> Int {
  range_list(0, end).sum(sum => parts(amounts, sum) * parts(amounts, total - sum))
}

pub proof fn counts_sets(amounts: [Int], total: Int, end: Int) {
  require every amount in amounts { 0 <= 2 * amount < end }
  claim 6 * matches(amounts, total)
    == two_parts(amounts, total, end)
      + 4 * parts(amounts, total)
      - (if total % 2 == 0 { 3 * parts(amounts, total / 2) } else { 0 })
      + 2 * repeats(amounts, total)

  sets_of_one(amounts, total)
  sets_of_two(amounts, total)
  sets_of_three(amounts, total)
  sets_of_four(amounts, total)
  parts_of_half(amounts, total)
  two_parts_in_picks(amounts, total, end)
}

// The ways that `times` one invoice and a set of `lots` make `total`.
spec fn with_sets(amounts: [Int], times: Int, lots: Int, total: Int) -> Int {
  amounts.sum(amount => sets(amounts, lots, total - times * amount))
}

proof fn take_first(amounts: [Int], times: Int, lots: Int, total: Int) {
  require amounts.size > 0
  claim with_sets(amounts, times, lots, total)
    == sets(amounts, lots, total - times * amounts[0])
      + with_sets(amounts[1..], times, lots, total)
      + with_sets(amounts[1..], times, lots - 1, total - amounts[0])
}

proof fn with_few(amounts: [Int], times: Int, lots: Int, total: Int) {
  about with_sets(amounts, times, lots, total)
  claim if lots < 0 { with_sets(amounts, times, lots, total) == 0 }
  claim if lots == 0 {
    with_sets(amounts, times, lots, total) == picks1(amounts, times, total)
  }
}

proof fn newton(amounts: [Int], lots: Int, total: Int) {
  require lots <= 4
  claim lots * sets(amounts, lots, total)
    == with_sets(amounts, 1, lots - 1, total)
      - with_sets(amounts, 2, lots - 2, total)
      + with_sets(amounts, 3, lots - 3, total)
      - with_sets(amounts, 4, lots - 4, total)

  if amounts.size > 0 and lots > 0 {
    newton(amounts[1..], lots, total)
    newton(amounts[1..], lots - 1, total - amounts[0])
    take_first(amounts, 1, lots - 1, total)
    take_first(amounts, 2, lots - 2, total)
    take_first(amounts, 3, lots - 3, total)
    take_first(amounts, 4, lots - 4, total)
  }
}

proof fn picks_commute(amounts: [Int], a: Int, b: Int, total: Int) {
  claim picks2(amounts, a, b, total) == picks2(amounts, b, a, total)
  claim picks3(amounts, a, b, 1, total) == picks3(amounts, b, a, 1, total)

  sum_by_rows_or_columns(
    amounts,
    amounts,
    (x, y) => Int(a * x + b * y == total),
    x => picks1(amounts, b, total - a * x),
    y => picks1(amounts, a, total - b * y),
  )
  sum_by_rows_or_columns(
    amounts,
    amounts,
    (x, y) => picks1(amounts, 1, total - a * x - b * y),
    x => picks2(amounts, b, 1, total - a * x),
    y => picks2(amounts, a, 1, total - b * y),
  )
}

proof fn double_goes_last(amounts: [Int], total: Int) {
  claim picks3(amounts, 2, 1, 1, total) == picks3(amounts, 1, 1, 2, total)

  picks_commute(amounts, 2, 1, total)
  prove every x in amounts {
    picks2(amounts, 2, 1, total - x) == picks2(amounts, 1, 2, total - x)
  } by {
    picks_commute(amounts, 2, 1, total - x)
  }
}

pub proof fn sets_of_one(amounts: [Int], total: Int) {
  claim sets(amounts, 1, total) == picks1(amounts, 1, total)
}

proof fn with_one(amounts: [Int], times: Int, total: Int) {
  claim with_sets(amounts, times, 1, total) == picks2(amounts, times, 1, total)

  prove every x in amounts {
    sets(amounts, 1, total - times * x) == picks1(amounts, 1, total - times * x)
  } by {
    sets_of_one(amounts, total - times * x)
  }
}

proof fn sets_of_two(amounts: [Int], total: Int) {
  claim 2 * sets(amounts, 2, total) == picks2(amounts, 1, 1, total) - picks1(amounts, 2, total)

  newton(amounts, 2, total)
  with_one(amounts, 1, total)
}

proof fn with_two(amounts: [Int], times: Int, total: Int) {
  claim 2 * with_sets(amounts, times, 2, total)
    == picks3(amounts, times, 1, 1, total) - picks2(amounts, times, 2, total)

  prove every x in amounts {
    rest = total - times * x
    2 * sets(amounts, 2, rest) == picks2(amounts, 1, 1, rest) - picks1(amounts, 2, rest)
  } by {
    sets_of_two(amounts, total - times * x)
  }
}

proof fn sets_of_three(amounts: [Int], total: Int) {
  claim 6 * sets(amounts, 3, total)
    == picks3(amounts, 1, 1, 1, total)
      - 3 * picks2(amounts, 1, 2, total)
      + 2 * picks1(amounts, 3, total)

  newton(amounts, 3, total)
  with_two(amounts, 1, total)
  with_one(amounts, 2, total)
  picks_commute(amounts, 1, 2, total)
}

proof fn with_three(amounts: [Int], total: Int) {
  claim 6 * with_sets(amounts, 1, 3, total)
    == picks4(amounts, total)
      - 3 * picks3(amounts, 1, 1, 2, total)
      + 2 * picks2(amounts, 1, 3, total)

  prove every x in amounts {
    rest = total - x
    6 * sets(amounts, 3, rest)
      == picks3(amounts, 1, 1, 1, rest)
        - 3 * picks2(amounts, 1, 2, rest)
        + 2 * picks1(amounts, 3, rest)
  } by {
    sets_of_three(amounts, total - x)
  }
}

proof fn sets_of_four(amounts: [Int], total: Int) {
  claim 24 * sets(amounts, 4, total)
    == picks4(amounts, total)
      - 6 * picks3(amounts, 1, 1, 2, total)
      + 3 * picks2(amounts, 2, 2, total)
      + 8 * picks2(amounts, 3, 1, total)
      - 6 * picks1(amounts, 4, total)

  newton(amounts, 4, total)
  with_three(amounts, total)
  with_two(amounts, 2, total)
  with_one(amounts, 3, total)
  picks_commute(amounts, 1, 3, total)
  double_goes_last(amounts, total)
}

proof fn doubles_are_even(amounts: [Int], total: Int) {
  claim picks1(amounts, 2, total) == if total % 2 == 0 { picks1(amounts, 1, total / 2) } else { 0 }
  claim picks1(amounts, 4, total) == if total % 2 == 0 { picks1(amounts, 2, total / 2) } else { 0 }
}

proof fn parts_of_half(amounts: [Int], total: Int) {
  claim (if total % 2 == 0 { 2 * parts(amounts, total / 2) } else { 0 })
    == picks2(amounts, 2, 2, total) + 2 * picks1(amounts, 2, total) - 3 * picks1(amounts, 4, total)

  sets_of_two(amounts, total / 2)
  doubles_are_even(amounts, total)  // So an odd total has none of these.
  prove every x in amounts {
    picks1(amounts, 2, total - 2 * x)
      == if total % 2 == 0 { picks1(amounts, 1, total / 2 - x) } else { 0 }
  }
}

// The ways that `times` one invoice and a part make `total`.
spec fn with_part(amounts: [Int], times: Int, total: Int) -> Int {
  amounts.sum(amount => parts(amounts, total - times * amount))
}

proof fn with_part_in_picks(amounts: [Int], times: Int, total: Int) {
  claim 2 * with_part(amounts, times, total)
    == picks3(amounts, times, 1, 1, total)
      + 2 * picks2(amounts, times, 1, total)
      - 3 * picks2(amounts, times, 2, total)

  prove every x in amounts {
    rest = total - times * x
    2 * parts(amounts, rest)
      == picks2(amounts, 1, 1, rest) + 2 * picks1(amounts, 1, rest) - 3 * picks1(amounts, 2, rest)
  } by {
    sets_of_two(amounts, total - times * x)
  }
}

// The same for two invoices and a part.
spec fn two_with_part(amounts: [Int], total: Int) -> Int {
  amounts.sum(amount => with_part(amounts, 1, total - amount))
}

proof fn two_with_part_in_picks(amounts: [Int], total: Int) {
  claim 2 * two_with_part(amounts, total)
    == picks4(amounts, total)
      + 2 * picks3(amounts, 1, 1, 1, total)
      - 3 * picks3(amounts, 1, 1, 2, total)

  prove every x in amounts {
    rest = total - x
    2 * with_part(amounts, 1, rest)
      == picks3(amounts, 1, 1, 1, rest)
        + 2 * picks2(amounts, 1, 1, rest)
        - 3 * picks2(amounts, 1, 2, rest)
  } by {
    with_part_in_picks(amounts, 1, total - x)
  }
}

// Goes along a table of `times` each of `chosen`, moved up by `shift`, and down the parts.
spec fn along_table(
  chosen: [Int],
  times: Int,
  shift: Int,
  amounts: [Int],
  total: Int,
  end: Int,
) -> Int {
  range_list(0, end).sum(sum => picks1(chosen, times, sum - shift) * parts(amounts, total - sum))
}

proof fn one_place(place: Int, amounts: [Int], total: Int, end: Int) {
  decreases max(end, 0)
  claim range_list(0, end).sum(sum => if sum == place { parts(amounts, total - sum) } else { 0 })
    == if 0 <= place < end { parts(amounts, total - place) } else { 0 }

  if end > 0 { one_place(place, amounts, total, end - 1) }
}

// Going along the table is the same as visiting each invoice.
proof fn table_visits_each(
  chosen: [Int],
  times: Int,
  shift: Int,
  amounts: [Int],
  total: Int,
  end: Int,
) {
  require every amount in chosen { 0 <= shift + times * amount < end }
  claim along_table(chosen, times, shift, amounts, total, end)
    == chosen.sum(amount => parts(amounts, total - shift - times * amount))

  if chosen.last() is some(last) {
    (others, place) = (chosen[..chosen.size - 1], shift + times * last)
    table_visits_each(others, times, shift, amounts, total, end)
    one_place(place, amounts, total, end)
    prove every sum in range_list(0, end) {
      facing = parts(amounts, total - sum)
      picks1(chosen, times, sum - shift) * facing
        == picks1(others, times, sum - shift) * facing + if sum == place { facing } else { 0 }
    }
  }
}

proof fn table_visits_each_two(amounts: [Int], total: Int, end: Int) {
  require every amount in amounts { 0 <= 2 * amount < end }
  claim range_list(0, end).sum(sum => picks2(amounts, 1, 1, sum) * parts(amounts, total - sum))
    == two_with_part(amounts, total)

  prove every x in amounts {
    with_part(amounts, 1, total - x) == along_table(amounts, 1, x, amounts, total, end)
  } by {
    table_visits_each(amounts, 1, x, amounts, total, end)
  }

  sum_by_rows_or_columns(
    range_list(0, end),
    amounts,
    (sum, x) => picks1(amounts, 1, sum - x) * parts(amounts, total - sum),
    sum => picks2(amounts, 1, 1, sum) * parts(amounts, total - sum),
    x => with_part(amounts, 1, total - x),
  )
}

proof fn two_parts_in_picks(amounts: [Int], total: Int, end: Int) {
  require every amount in amounts { 0 <= 2 * amount < end }
  claim 4 * two_parts(amounts, total, end)
    == picks4(amounts, total)
      + 4 * picks3(amounts, 1, 1, 1, total)
      - 6 * picks3(amounts, 1, 1, 2, total)
      + 4 * picks2(amounts, 1, 1, total)
      - 12 * picks2(amounts, 1, 2, total)
      + 9 * picks2(amounts, 2, 2, total)

  first_part_in_picks(amounts, total, end)
  table_visits_each_two(amounts, total, end)
  prove along_table(amounts, 1, 0, amounts, total, end) == with_part(amounts, 1, total) by {
    table_visits_each(amounts, 1, 0, amounts, total, end)
  }

  prove along_table(amounts, 2, 0, amounts, total, end) == with_part(amounts, 2, total) by {
    table_visits_each(amounts, 2, 0, amounts, total, end)
  }

  two_with_part_in_picks(amounts, total)
  with_part_in_picks(amounts, 1, total)
  picks_commute(amounts, 1, 2, total)
  double_goes_last(amounts, total)
}

proof fn first_part_in_picks(amounts: [Int], total: Int, end: Int) {
  decreases max(end, 0)
  claim 2 * two_parts(amounts, total, end)
    == range_list(0, end).sum(sum => picks2(amounts, 1, 1, sum) * parts(amounts, total - sum))
      + 2 * along_table(amounts, 1, 0, amounts, total, end)
      - 3 * along_table(amounts, 2, 0, amounts, total, end)

  if end > 0 {
    first_part_in_picks(amounts, total, end - 1)
    sets_of_two(amounts, end - 1)
  }
}
