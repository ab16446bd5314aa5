// Facts about the plain search, which both of the real ones rely on.
part of model

// Any invoice can be treated as the first.
proof fn take_out(cents: [Int], at: Int, lots: Int, total: Int) {
  require 0 <= at < cents.size
  claim sets(cents, lots, total)
    == sets(cents.without(at), lots, total) + sets(cents.without(at), lots - 1, total - cents[at])

  if at > 0 {
    take_out(cents[1..], at - 1, lots, total)
    take_out(cents[1..], at - 1, lots - 1, total - cents[0])
  }
}

pub proof fn order_is_ignored(a: [Int], b: [Int], lots: Int, total: Int) {
  require is_permutation(a, b)
  claim sets(a, lots, total) == sets(b, lots, total)

  if a.size > 0 {
    if b.find(a[0]) is some(at) {
      take_out(b, at, lots, total)
      order_is_ignored(a[1..], b.without(at), lots, total)
      order_is_ignored(a[1..], b.without(at), lots - 1, total - a[0])
    }
  }
}

pub proof fn none_out_of_reach(cents: [Int], top: Int, lots: Int, total: Int) {
  require top >= 0, every amount in cents { 0 <= amount <= top }
  require total < 0 or total > lots * top
  claim sets(cents, lots, total) == 0

  if lots > 0 and cents.size > 0 {
    none_out_of_reach(cents[1..], top, lots, total)
    none_out_of_reach(cents[1..], top, lots - 1, total - cents[0])
  }
}

// Amounts can be measured in any unit that divides them all.
pub proof fn unit_is_ignored(
  cents: [Int],
  amounts: [Int],
  unit: Int,
  lots: Int,
  total: Int,
  remainder: Int,
) {
  require 0 <= remainder < unit, cents.size == amounts.size
  require every at, amount in amounts { cents[at] == amount * unit }
  claim sets(cents, lots, total * unit + remainder)
    == if remainder == 0 { sets(amounts, lots, total) } else { 0 }

  if lots > 0 and cents.size > 0 {
    unit_is_ignored(cents[1..], amounts[1..], unit, lots, total, remainder)
    unit_is_ignored(cents[1..], amounts[1..], unit, lots - 1, total - amounts[0], remainder)
  }
}

pub proof fn none_below_cheapest(cents: [Int], lots: Int, total: Int) {
  require lots > 0 or total < 0, every amount in cents { amount > max(total, 0) }
  claim sets(cents, lots, total) == 0

  if lots > 0 and cents.size > 0 {
    none_below_cheapest(cents[1..], lots, total)
    none_below_cheapest(cents[1..], lots - 1, total - cents[0])
  }
}

proof fn matches_ignore_order(a: [Int], b: [Int], total: Int) {
  require is_permutation(a, b)
  claim matches(a, total) == matches(b, total)

  prove every lots in 1..=4 { sets(a, lots, total) == sets(b, lots, total) } by {
    order_is_ignored(a, b, lots, total)
  }
}

pub proof fn counts_ignore_order(a: [Int], b: [Int], received: Int, fees: [Int]) {
  require is_permutation(a, b)
  claim balanced(a, received, fees) == balanced(b, received, fees)
  claim mistyped(a, received, fees) == mistyped(b, received, fees)

  prove every fee in fees { matches(a, received + fee) == matches(b, received + fee) } by {
    matches_ignore_order(a, b, received + fee)
  }

  prove every fee in fees {
    all_matches(a, mistyped_totals(received, fee)) == all_matches(b, mistyped_totals(received, fee))
  } by {
    prove every total in mistyped_totals(received, fee) { matches(a, total) == matches(b, total) }
  }
}

pub proof fn mistyped_by_totals(cents: [Int], received: Int, fees: [Int]) {
  claim mistyped(cents, received, fees)
    == all_matches(cents, fees.flat_map(fee => mistyped_totals(received, fee)))

  if fees.size > 0 { mistyped_by_totals(cents, received, fees[..fees.size - 1]) }
}
