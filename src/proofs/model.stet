// Facts about the plain search, which both of the real ones rely on.
part of model

// Any invoice can be treated as the first.
proof fn take_out(cents: [Int], at: Int, lots: Int, total: Int) {
  require 0 <= at < cents.size
  claim sets(cents, lots, total)
    == sets(cents.without(at), lots, total) + sets(cents.without(at), lots - 1, total - cents[at])

  if at > 0 {
    take_out(cents[1..], at - 1, lots, total)
    take_out(cents[1..], at - 1, lots - 1, total - cents[0])
    prove cents.without(at)[1..] == cents[1..].without(at - 1)
  } else {
    prove cents.without(0) == cents[1..]
  }
}

pub proof fn order_is_ignored(a: [Int], b: [Int], lots: Int, total: Int) {
  require is_permutation(a, b)
  claim sets(a, lots, total) == sets(b, lots, total)

  if a.size > 0 {
    prove b.has(a[0])
    if b.find(a[0]) is some(at) {
      take_out(b, at, lots, total)
      order_is_ignored(a[1..], b.without(at), lots, total)
      order_is_ignored(a[1..], b.without(at), lots - 1, total - a[0])
    }
  }
}
