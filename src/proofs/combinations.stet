// Why the sorted lists meet every set once.
part of combinations

spec fn Part.sum(self, cents: [Int]) -> Int {
  (cents.get(@first) else 0) + if @first == @last { 0 } else { cents.get(@last) else 0 }
}

// The parts are sorted by sum and then by first rank, and `starts` has where each sum begins.
spec fn SumList.is_grouped(self, cents: [Int]) -> Bool {
  complements.are_tagged(@sums, @tags)
    and @starts.size == @sums.size + 1
    and @starts[0] == 0
    and @starts[@sums.size] == @parts.size
    and (every start in @starts { start <= @parts.size })
    and (every part in @parts { @sums.has(part.sum(cents)) })
    and (every group, sum in @sums {
      every at, part in @parts {
        (at < @starts[group]) == (part.sum(cents) < sum)
          and (at < @starts[group + 1]) == (part.sum(cents) <= sum)
      }
    })
    and every j in 0..@parts.size {
      every i in 0..j {
        if @parts[i].sum(cents) == @parts[j].sum(cents) { @parts[i].first <= @parts[j].first }
      }
    }
}

// The sets that only have invoices from `rank` on.
spec fn sets_from(cents: [Int], rank: Int, lots: Int, total: Int) -> Int {
  sets(cents[min(max(rank, 0), cents.size)..], lots, total)
}

// The sets that begin with one of `parts`, at `rank` or later, and then have `more` lots.
spec fn sets_through(parts: [Part], cents: [Int], rank: Int, more: Int, total: Int) -> Int {
  parts.sum(part => if part.first < rank {
    0
  } else {
    sets_from(cents, part.last + 1, more, total - part.sum(cents))
  })
}

// A kind of set to count.
spec data Query { rank: Int, more: Int, total: Int }

// Each part has `lots` invoices, and every set that's as large begins with just one of them.
spec fn are_all_parts(parts: [Part], cents: [Int], lots: Int) -> Bool {
  (every part in parts {
    part.first <= part.last < cents.size and (part.first == part.last) == (lots == 1)
  })
    and every q: Query {
      if q.more >= 0 and q.rank >= 0 {
        sets_through(parts, cents, q.rank, q.more, q.total)
          == sets_from(cents, q.rank, lots + q.more, q.total)
      }
    }
}

// Of the sets from `rank` on, those that begin before `end`.
spec fn sets_before(cents: [Int], end: Int, lots: Int, q: Query) -> Int {
  sets_from(cents, q.rank, lots + q.more, q.total)
    - sets_from(cents, max(q.rank, end), lots + q.more, q.total)
}

proof fn parts_begin_sets(parts: [Part], cents: [Int], lots: Int, q: Query) {
  require are_all_parts(parts, cents, lots), q.more >= 0, q.rank >= 0
  claim sets_through(parts, cents, q.rank, q.more, q.total)
    == sets_from(cents, q.rank, lots + q.more, q.total)
}

// If the parts from `rank` on that make `total` are all in a row, they can be counted at once.
proof fn count_of_run(
  parts: [Part],
  cents: [Int],
  lots: Int,
  rank: Int,
  total: Int,
  start: Int,
  end: Int,
) {
  require are_all_parts(parts, cents, lots), rank >= 0, 0 <= start <= end <= parts.size
  require every at, part in parts {
    (start <= at < end) == (part.first >= rank and part.sum(cents) == total)
  }

  claim sets_from(cents, rank, lots, total) == end - start

  prove every n in 0..=parts.size {
    sets_through(parts[..n], cents, rank, 0, total) == min(n, end) - min(n, start)
  }
}

// A part that begins a set has its complement among the pairs, which are no cheaper.
proof fn has_partner(part: Part, pairs: SumList, cents: [Int], total: Int) {
  require are_all_parts(pairs.parts, cents, 2),
    pairs.is_grouped(cents),
    cents.sorted((a, b) => a < b)
  require part.first <= part.last < cents.size
  require sets_from(cents, part.last + 1, 2, total - part.sum(cents)) != 0
  claim pairs.sums.has(total - part.sum(cents))
  claim part.sum(cents) * (if part.first == part.last { 3 } else { 2 }) <= total

  rest = total - part.sum(cents)
  if pairs.parts.find_where(pair => pair.first > part.last and pair.sum(cents) == rest)
      is some(at) {} else {
    count_of_run(pairs.parts, cents, 2, part.last + 1, rest, 0, 0)
  }
}

// The sets that are this part and then a pair.
spec fn Part.with_pairs(self, cents: [Int], total: Int) -> Int {
  sets_from(cents, @last + 1, 2, total - @sum(cents))
}

// The same for all the parts before `end`.
spec fn joined(parts: [Part], end: Int, cents: [Int], total: Int) -> Int {
  parts[..min(max(end, 0), parts.size)].sum(part => part.with_pairs(cents, total))
}

// The number of the group that has this part.
spec fn SumList.group_of(self, at: Int, cents: [Int]) -> Int {
  part = @parts.get(at) else return 0
  @sums.find(part.sum(cents)) else 0
}

proof fn SumList.groups_are_runs(self, cents: [Int]) {
  require @is_grouped(cents)
  claim every at, part in @parts { @sums.get(@group_of(at, cents)) == part.sum(cents) }
  claim every at in 0..@parts.size {
    every group, start in @starts { (at < start) == (@group_of(at, cents) < group) }
  }

  claim every j in 0..@starts.size {
    every i in 0..j { @starts[i] <= @starts[j] }
  } by {
    if @starts[j] < @parts.size { prove @parts[@starts[j]].sum(cents) >= @sums[j] }
  }
}

// These are all the pairs that come before the ranks `first` and `last`, in order.
spec fn are_pairs_before(pairs: [Part], cents: [Int], first: Int, last: Int) -> Bool {
  pairs.sorted((a, b) => a.first < b.first)
    and (every pair in pairs { pair.first <= first and pair.first < pair.last < cents.size })
    and every q: Query {
      if q.more >= 0 and q.rank >= 0 {
        sets_through(pairs, cents, q.rank, q.more, q.total)
          == sets_before_pair(cents, first, last, q)
      }
    }
}

spec fn sets_before_pair(cents: [Int], first: Int, last: Int, q: Query) -> Int {
  if first < q.rank { return 0 }
  sets_before(cents, first + 1, 2, q)
    - sets_from(cents, last, 1 + q.more, q.total - (cents.get(first) else 0))
}

proof fn no_pairs_yet(cents: [Int]) { claim are_pairs_before([], cents, 0, 1) }

proof fn count_of_dearer(pairs: SumList, cents: [Int], group: Int, rank: Int, skipped: Int) {
  require pairs.is_grouped(cents),
    are_all_parts(pairs.parts, cents, 2),
    0 <= group < pairs.sums.size,
    rank >= 0
  require 0 <= skipped <= pairs.starts[group + 1] - pairs.starts[group]
  require skipped == 0 or pairs.parts[pairs.starts[group] + skipped - 1].first < rank
  require pairs.starts[group] + skipped == pairs.starts[group + 1]
    or pairs.parts[pairs.starts[group] + skipped].first >= rank
  claim sets_from(cents, rank, 2, pairs.sums[group])
    == pairs.starts[group + 1] - pairs.starts[group] - skipped

  count_of_run(
    pairs.parts,
    cents,
    2,
    rank,
    pairs.sums[group],
    pairs.starts[group] + skipped,
    pairs.starts[group + 1],
  )
}

// No sum of `low[from..to]` that's at most `most` has its complement in `high`.
spec fn is_gap(low: [Int], high: [Int], most: Int, total: Int, from: Int, to: Int) -> Bool {
  every i, a in low {
    every b in high {
      if from <= i < to and a <= most { a + b != total }
    }
  }
}

spec fn are_all_hits(hits: [Hit], low: [Int], high: [Int], most: Int, total: Int) -> Bool {
  is_gap(low, high, most, total, complements.resumes_at(hits, hits.size), low.size)
    and every k, hit in hits {
      complements.resumes_at(hits, k) <= hit.low < low.size
        and hit.high < high.size
        and low[hit.low] + high[hit.high] == total
        and is_gap(low, high, most, total, complements.resumes_at(hits, k), hit.low)
    }
}

proof fn skip_groups(
  cheaper: SumList,
  pairs: SumList,
  cents: [Int],
  lots: Int,
  most: Int,
  total: Int,
  from: Int,
  to: Int,
) {
  require cents.sorted((a, b) => a < b),
    pairs.is_grouped(cents),
    are_all_parts(pairs.parts, cents, 2)
  require cheaper.is_grouped(cents), are_all_parts(cheaper.parts, cents, lots)
  require total >= 0, most == if lots == 1 { total / 3 } else { total / 2 }
  require 0 <= from <= to <= cheaper.sums.size,
    is_gap(cheaper.sums, pairs.sums, most, total, from, to)
  claim joined(cheaper.parts, cheaper.starts[to], cents, total)
    == joined(cheaper.parts, cheaper.starts[from], cents, total)

  prove every at, part in cheaper.parts {
    if cheaper.starts[from] <= at < cheaper.starts[to] { part.with_pairs(cents, total) == 0 }
  } by {
    if part.with_pairs(cents, total) != 0 { has_partner(part, pairs, cents, total) }
  }
}

proof fn join_all(parts: [Part], cents: [Int], lots: Int, total: Int) {
  require are_all_parts(parts, cents, lots)
  claim joined(parts, parts.size, cents, total) == sets(cents, lots + 2, total)

  parts_begin_sets(parts, cents, lots, Query { rank: 0, more: 2, total })
  prove joined(parts, parts.size, cents, total) == sets_through(parts, cents, 0, 2, total)
}
