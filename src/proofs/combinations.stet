// Why the sorted lists meet every set once.
part of combinations

spec fn Part.sum(self, cents: [Int]) -> Int {
  (cents.get(@first) else 0) + if @first == @last { 0 } else { cents.get(@last) else 0 }
}

// The parts are sorted by sum and then by first rank, and `starts` has where each sum begins.
spec fn SumList.is_grouped(self, cents: [Int]) -> Bool {
  complements.are_tagged(@sums, @tags)
    and @starts.size == @sums.size + 1
    and @starts[0] == 0
    and @starts[@sums.size] == @parts.size
    and (every start in @starts { start <= @parts.size })
    and (every part in @parts { @sums.has(part.sum(cents)) })
    and (every group, sum in @sums {
      every at, part in @parts {
        (at < @starts[group]) == (part.sum(cents) < sum)
          and (at < @starts[group + 1]) == (part.sum(cents) <= sum)
      }
    })
    and every j in 0..@parts.size {
      every i in 0..j {
        if @parts[i].sum(cents) == @parts[j].sum(cents) { @parts[i].first <= @parts[j].first }
      }
    }
}

// The sets that only have invoices from `rank` on.
spec fn sets_from(cents: [Int], rank: Int, lots: Int, total: Int) -> Int {
  sets(cents[min(max(rank, 0), cents.size)..], lots, total)
}

proof fn next_rank(cents: [Int], rank: Int, lots: Int, total: Int) {
  require 0 <= rank < cents.size
  claim sets_from(cents, rank, lots, total)
    == sets_from(cents, rank + 1, lots, total)
      + sets_from(cents, rank + 1, lots - 1, total - cents[rank])

  prove cents[rank..][1..] == cents[rank + 1..]
}

// The sets that begin with one of `parts`, at `rank` or later, and then have `more` lots.
spec fn sets_through(parts: [Part], cents: [Int], rank: Int, more: Int, total: Int) -> Int {
  parts.sum(part => if part.first < rank {
    0
  } else {
    sets_from(cents, part.last + 1, more, total - part.sum(cents))
  })
}

// A kind of set to count.
spec data Query { rank: Int, more: Int, total: Int }

// Each part has `lots` invoices, and every set that's as large begins with just one of them.
spec fn are_all_parts(parts: [Part], cents: [Int], lots: Int) -> Bool {
  (every part in parts {
    part.first <= part.last < cents.size and (part.first == part.last) == (lots == 1)
  })
    and every q: Query {
      if q.more >= 0 and q.rank >= 0 {
        sets_through(parts, cents, q.rank, q.more, q.total)
          == sets_from(cents, q.rank, lots + q.more, q.total)
      }
    }
}

// Of the sets from `rank` on, those that begin before `end`.
spec fn sets_before(cents: [Int], end: Int, lots: Int, q: Query) -> Int {
  sets_from(cents, q.rank, lots + q.more, q.total)
    - sets_from(cents, max(q.rank, end), lots + q.more, q.total)
}

proof fn one_more_part(parts: [Part], part: Part, cents: [Int], q: Query) {
  claim sets_through(parts + [part], cents, q.rank, q.more, q.total)
    == sets_through(parts, cents, q.rank, q.more, q.total)
      + if part.first < q.rank {
        0
      } else {
        sets_from(cents, part.last + 1, q.more, q.total - part.sum(cents))
      }
}

proof fn sorting_keeps_parts(sorted: [Part], parts: [Part], cents: [Int], lots: Int) {
  require is_permutation(sorted, parts), are_all_parts(parts, cents, lots)
  claim are_all_parts(sorted, cents, lots)

  prove every q: Query {
    sets_through(sorted, cents, q.rank, q.more, q.total)
      == sets_through(parts, cents, q.rank, q.more, q.total)
  }
}

proof fn parts_begin_sets(parts: [Part], cents: [Int], lots: Int, q: Query) {
  require are_all_parts(parts, cents, lots), q.more >= 0, q.rank >= 0
  claim sets_through(parts, cents, q.rank, q.more, q.total)
    == sets_from(cents, q.rank, lots + q.more, q.total)
}

// If the parts from `rank` on that make `total` are all in a row, they can be counted at once.
proof fn count_of_run(
  parts: [Part],
  cents: [Int],
  lots: Int,
  rank: Int,
  total: Int,
  start: Int,
  end: Int,
) {
  require are_all_parts(parts, cents, lots), rank >= 0, 0 <= start <= end <= parts.size
  require every at, part in parts {
    (start <= at < end) == (part.first >= rank and part.sum(cents) == total)
  }

  claim sets_from(cents, rank, lots, total) == end - start

  q = Query { rank, more: 0, total }
  parts_begin_sets(parts, cents, lots, q)
  prove every n in 0..=parts.size {
    sets_through(parts[..n], cents, rank, 0, total) == min(n, end) - min(n, start)
  } by {
    if n > 0 {
      one_more_part(parts[..n - 1], parts[n - 1], cents, q)
      prove parts[..n - 1] + [parts[n - 1]] == parts[..n]
    }
  }

  prove parts[..parts.size] == parts
}

// A part that begins a set has its complement among the pairs, which are no cheaper.
proof fn has_partner(part: Part, pairs: SumList, cents: [Int], total: Int) {
  require are_all_parts(pairs.parts, cents, 2),
    pairs.is_grouped(cents),
    cents.sorted((a, b) => a < b)
  require part.first <= part.last < cents.size
  require sets_from(cents, part.last + 1, 2, total - part.sum(cents)) != 0
  claim pairs.sums.has(total - part.sum(cents))
  claim part.sum(cents) * (if part.first == part.last { 3 } else { 2 }) <= total

  rest = total - part.sum(cents)
  if pairs.parts.find_where(pair => pair.first > part.last and pair.sum(cents) == rest)
      is some(at) {
    pair = pairs.parts[at]
    prove cents[part.first] <= cents[part.last] <= cents[pair.first] <= cents[pair.last]
  } else {
    count_of_run(pairs.parts, cents, 2, part.last + 1, rest, 0, 0)
  }
}

// The sets that are this part and then a pair.
spec fn Part.with_pairs(self, cents: [Int], total: Int) -> Int {
  sets_from(cents, @last + 1, 2, total - @sum(cents))
}

// The same for all the parts before `end`.
spec fn joined(parts: [Part], end: Int, cents: [Int], total: Int) -> Int {
  parts[..min(max(end, 0), parts.size)].sum(part => part.with_pairs(cents, total))
}

proof fn join_one(parts: [Part], at: Int, cents: [Int], total: Int) {
  require 0 <= at < parts.size
  claim joined(parts, at + 1, cents, total)
    == joined(parts, at, cents, total) + parts[at].with_pairs(cents, total)
}

// No part from `start` to `end` begins a set.
spec fn are_barren(parts: [Part], start: Int, end: Int, cents: [Int], total: Int) -> Bool {
  every at, part in parts {
    if start <= at < end { part.with_pairs(cents, total) == 0 }
  }
}

proof fn join_none(parts: [Part], start: Int, end: Int, cents: [Int], total: Int) {
  require 0 <= start <= end <= parts.size, are_barren(parts, start, end, cents, total)
  decreases end - start
  claim joined(parts, end, cents, total) == joined(parts, start, cents, total)

  if start < end {
    join_none(parts, start, end - 1, cents, total)
    join_one(parts, end - 1, cents, total)
  }
}

// The number of the group that has this part.
spec fn SumList.group_of(self, at: Int, cents: [Int]) -> Int {
  part = @parts.get(at) else return 0
  @sums.find(part.sum(cents)) else 0
}

proof fn SumList.groups_are_runs(self, cents: [Int]) {
  require @is_grouped(cents)
  claim every at, part in @parts { @sums.get(@group_of(at, cents)) == part.sum(cents) }
  claim every at in 0..@parts.size {
    every group, start in @starts { (at < start) == (@group_of(at, cents) < group) }
  }

  claim every j in 0..@starts.size {
    every i in 0..j { @starts[i] <= @starts[j] }
  } by {
    if @starts[j] < @parts.size { prove @parts[@starts[j]].sum(cents) >= @sums[j] }
  }
}

// These are all the pairs that come before the ranks `first` and `last`, in order.
spec fn are_pairs_before(pairs: [Part], cents: [Int], first: Int, last: Int) -> Bool {
  pairs.sorted((a, b) => a.first < b.first)
    and (every pair in pairs { pair.first <= first and pair.first < pair.last < cents.size })
    and every q: Query {
      if q.more >= 0 and q.rank >= 0 {
        sets_through(pairs, cents, q.rank, q.more, q.total)
          == sets_before_pair(cents, first, last, q)
      }
    }
}

spec fn sets_before_pair(cents: [Int], first: Int, last: Int, q: Query) -> Int {
  if first < q.rank { return 0 }
  sets_before(cents, first + 1, 2, q)
    - sets_from(cents, last, 1 + q.more, q.total - (cents.get(first) else 0))
}

proof fn begin_first(cents: [Int], first: Int, q: Query) {
  require first >= 0, q.more >= 0
  claim sets_before_pair(cents, first, first + 1, q) == sets_before(cents, first, 2, q)

  if first < cents.size { next_rank(cents, first, 2 + q.more, q.total) }
}

proof fn no_pairs_yet(cents: [Int]) {
  claim are_pairs_before([], cents, 0, 1)

  prove every q: Query {
    if q.more >= 0 and q.rank >= 0 { sets_before_pair(cents, 0, 1, q) == 0 }
  } by {
    begin_first(cents, 0, q)
  }
}

proof fn next_pair(pairs: [Part], pair: Part, cents: [Int]) {
  require pair.first < pair.last < cents.size, are_pairs_before(pairs, cents, pair.first, pair.last)
  claim are_pairs_before(pairs + [pair], cents, pair.first, pair.last + 1)

  prove every q: Query {
    if q.more >= 0 and q.rank >= 0 {
      sets_through(pairs + [pair], cents, q.rank, q.more, q.total)
        == sets_before_pair(cents, pair.first, pair.last + 1, q)
    }
  } by {
    one_more_part(pairs, pair, cents, q)
    next_rank(cents, pair.last, 1 + q.more, q.total - cents[pair.first])
  }
}

proof fn next_first(pairs: [Part], cents: [Int], first: Int) {
  require 0 <= first < cents.size, are_pairs_before(pairs, cents, first, cents.size)
  claim are_pairs_before(pairs, cents, first + 1, first + 2)

  prove every q: Query {
    if q.more >= 0 and q.rank >= 0 {
      sets_before_pair(cents, first, cents.size, q)
        == sets_before_pair(cents, first + 1, first + 2, q)
    }
  } by {
    begin_first(cents, first + 1, q)
  }
}

proof fn count_of_dearer(pairs: SumList, cents: [Int], group: Int, rank: Int, skipped: Int) {
  require pairs.is_grouped(cents),
    are_all_parts(pairs.parts, cents, 2),
    0 <= group < pairs.sums.size,
    rank >= 0
  require 0 <= skipped <= pairs.starts[group + 1] - pairs.starts[group]
  require skipped == 0 or pairs.parts[pairs.starts[group] + skipped - 1].first < rank
  require pairs.starts[group] + skipped == pairs.starts[group + 1]
    or pairs.parts[pairs.starts[group] + skipped].first >= rank
  claim sets_from(cents, rank, 2, pairs.sums[group])
    == pairs.starts[group + 1] - pairs.starts[group] - skipped

  count_of_run(
    pairs.parts,
    cents,
    2,
    rank,
    pairs.sums[group],
    pairs.starts[group] + skipped,
    pairs.starts[group + 1],
  )
}

// No sum of `low[from..to]` that's at most `most` has its complement in `high`.
spec fn is_gap(low: [Int], high: [Int], most: Int, total: Int, from: Int, to: Int) -> Bool {
  every i, a in low {
    every b in high {
      if from <= i < to and a <= most { a + b != total }
    }
  }
}

spec fn are_all_hits(hits: [Hit], low: [Int], high: [Int], most: Int, total: Int) -> Bool {
  is_gap(low, high, most, total, complements.resumes_at(hits, hits.size), low.size)
    and every k, hit in hits {
      complements.resumes_at(hits, k) <= hit.low < low.size
        and hit.high < high.size
        and low[hit.low] + high[hit.high] == total
        and is_gap(low, high, most, total, complements.resumes_at(hits, k), hit.low)
    }
}

// The hits between two stretches are those of the whole lists, if none lies outside them.
proof fn hits_move(
  found: [Hit],
  hits: [Hit],
  low: [Int],
  high: [Int],
  low_start: Int,
  high_start: Int,
  lows: [Int],
  highs: [Int],
  most: Int,
  total: Int,
) {
  require 0 <= low_start <= lows.size - low.size, low == lows[low_start..low_start + low.size]
  require 0 <= high_start <= highs.size - high.size,
    high == highs[high_start..high_start + high.size]
  require every i, a in lows {
    every j, b in highs {
      if a + b == total and a <= most {
        low.get(i - low_start) == a and high.get(j - high_start) == b
      }
    }
  }

  require complements.are_first_hits(found, low, high, total)
  require complements.has_no_hit(
    low,
    high,
    total,
    complements.resumes_at(found, found.size),
    low.size,
  )
  require hits.size == found.size
  require every k, hit in hits {
    hit.low == low_start + found[k].low and hit.high == high_start + found[k].high
  }

  claim are_all_hits(hits, lows, highs, most, total)

  prove is_gap(lows, highs, most, total, complements.resumes_at(hits, hits.size), lows.size)
  prove every k, hit in hits {
    is_gap(lows, highs, most, total, complements.resumes_at(hits, k), hit.low)
  } by {
    prove complements.has_no_hit(low, high, total, complements.resumes_at(found, k), found[k].low)
  }
}

proof fn skip_groups(
  cheaper: SumList,
  pairs: SumList,
  cents: [Int],
  lots: Int,
  most: Int,
  total: Int,
  from: Int,
  to: Int,
) {
  require cents.sorted((a, b) => a < b),
    pairs.is_grouped(cents),
    are_all_parts(pairs.parts, cents, 2)
  require cheaper.is_grouped(cents), are_all_parts(cheaper.parts, cents, lots)
  require total >= 0, most == if lots == 1 { total / 3 } else { total / 2 }
  require 0 <= from <= to <= cheaper.sums.size,
    is_gap(cheaper.sums, pairs.sums, most, total, from, to)
  claim joined(cheaper.parts, cheaper.starts[to], cents, total)
    == joined(cheaper.parts, cheaper.starts[from], cents, total)

  cheaper.groups_are_runs(cents)
  prove every at, part in cheaper.parts {
    if cheaper.starts[from] <= at < cheaper.starts[to] { part.with_pairs(cents, total) == 0 }
  } by {
    prove from <= cheaper.group_of(at, cents) < to
    if part.with_pairs(cents, total) != 0 { has_partner(part, pairs, cents, total) }
  }

  join_none(cheaper.parts, cheaper.starts[from], cheaper.starts[to], cents, total)
}

proof fn join_all(parts: [Part], cents: [Int], lots: Int, total: Int) {
  require are_all_parts(parts, cents, lots)
  claim joined(parts, parts.size, cents, total) == sets(cents, lots + 2, total)

  parts_begin_sets(parts, cents, lots, Query { rank: 0, more: 2, total })
  prove joined(parts, parts.size, cents, total) == sets_through(parts, cents, 0, 2, total)
}
