// Finds the sets of up to four of one buyer's invoices that add up to a total.
//
// The invoices are ranked by amount, and each set is cut in just one way: its two dearest invoices
// are a pair, and the rest are a single or another pair. So the search compares two sorted lists of
// sums, and meets every set once.
part proofs/combinations

import ./complements { Hit, Tag, Tagged }
import ./model { sets }
import ./money { Amount, Money }

pub const max_lots = 4
pub type LotCount = Int where 1 <= it <= max_lots

// The ranks of a pair of invoices, or the same rank twice for a single one.
data Part { first: u32, last: u32 }

fn Part.ranks(self) -> List<u32> {
  if @first == @last { [@first] } else { [@first, @last] }
}

inline fn Part.worth(self, cents: [Int]) -> Int {
  claim result == @sum(cents)

  if @first == @last { cents[@first] } else { cents[@first] + cents[@last] }
}

// Parts grouped by their sums in cents. Each sum is listed once, in rising order, and the parts
// that make `sums[i]` are `parts[starts[i]..starts[i + 1]]`.
type SumList { sums: List<Int>, tags: List<Tag>, starts: List<Size>, parts: List<Part> }

// `parts` has to be in order of `first`. The sort is stable, so each group is in that order too.
fn SumList.new(take parts: List<Part>, cents: [Int]) -> SumList {
  proved require parts.sorted((a, b) => a.first < b.first)
  proved require every part in parts { part.first <= part.last < cents.size }
  proved require every amount in cents { 0 < amount < 1 << 60 }
  claim result.is_grouped(cents) and is_permutation(result.parts, old parts)

  parts.sort_by_int(part => part.worth(cents))

  prove every j in 0..parts.size {
    every i in 0..j {
      if parts[i].sum(cents) == parts[j].sum(cents) { parts[i].first <= parts[j].first }
    }
  }

  var sums = List<Int>(), starts = List<Size>()
  for at, part in parts {
    invariant starts.size == sums.size and complements.is_rising(sums)
    invariant if at == 0 {
      sums.size == 0
    } else {
      sums.last() == parts[at - 1].sum(cents) and starts[0] == 0
    }

    invariant every i in 0..at { sums.has(parts[i].sum(cents)) }
    invariant every group, start in starts {
      start < at
        and parts[start].sum(cents) == sums[group]
        and (group == 0 or (start > 0 and parts[start - 1].sum(cents) == sums[group - 1]))
    }

    sum = part.worth(cents)
    if sums.last() == sum { continue }
    sums.push(sum)
    starts.push(at)
  }

  starts.push(parts.size)
  prove every group, sum in sums {
    every at, part in parts { (at < starts[group]) == (part.sum(cents) < sum) }
  }

  prove every group, sum in sums {
    every at, part in parts { (at < starts[group + 1]) == (part.sum(cents) <= sum) }
  }

  tags = sums.map(complements.tag)
  SumList { sums, tags, starts, parts }
}

fn SumList.group(self, at: Int) -> [Part] { @parts[@starts[at]..@starts[at + 1]] }

fn SumList.count_below(self, limit: Int) -> Size {
  proved require complements.is_rising(@sums)
  claim result <= @sums.size and every at, sum in @sums { (at < result) == (sum < limit) }

  @sums.partition_point(sum => sum < limit)
}

// Returns the sums from `least` to `most`, and the position of the first.
fn SumList.between(self, least: Int, most: Int) -> (Tagged, Size) {
  proved require complements.are_tagged(@sums, @tags)
  claim complements.are_tagged(result.0.numbers, result.0.tags)
  claim result.1 + result.0.numbers.size <= @sums.size
  claim result.0.numbers == @sums[result.1..result.1 + result.0.numbers.size]
  claim every at, sum in @sums {
    (0 <= at - result.1 < result.0.numbers.size) == (least <= sum <= most)
  }

  start = @count_below(least)
  end = start + @sums[start..].partition_point(sum => sum <= most)
  (Tagged { numbers: @sums[start..end], tags: @tags[start..end] }, start)
}

// One buyer's invoices, ready to search. `positions` says which invoice has each rank, and `cents`
// has its amount.
pub type Index {
  positions: List<Size>,
  pub readonly cents: List<Int>,
  singles: SumList,
  pairs: SumList,
}
  claim @cents.sorted((a, b) => a < b)
  claim @singles.is_grouped(@cents) and are_all_parts(@singles.parts, @cents, 1)
  claim @pairs.is_grouped(@cents) and are_all_parts(@pairs.parts, @cents, 2)

pub fn Index.new(amounts: [Amount]) -> Index {
  claim is_permutation(result.cents, model.in_cents(amounts))

  (positions, cents) = ranked(amounts)
  (single_parts, pair_parts) = (all_singles(cents), all_pairs(cents))
  (singles, pairs) = (SumList.new(single_parts, cents), SumList.new(pair_parts, cents))
  Index { positions, cents, singles, pairs }
}

// Returns the invoices' positions and their amounts in cents, from the cheapest to the dearest.
pub fn ranked(amounts: [Amount]) -> (List<Size>, List<Int>) {
  claim is_permutation(result.1, model.in_cents(amounts)) and result.1.sorted((a, b) => a < b)
  claim every amount in result.1 { 0 < amount < 1 << 60 }

  var positions: List<Size> = List.filled_by(amounts.size, position => position)
  positions.sort_by_int(position => amounts[position].units)
  cents = positions.map(position => amounts[position].units)
  (positions, cents)
}

fn all_singles(cents: [Int]) -> List<Part> {
  claim are_all_parts(result, cents, 1) and result.sorted((a, b) => a.first < b.first)

  var singles = List<Part>()
  for rank in 0..cents.size {
    invariant singles.size == rank
      and every at, part in singles { part.first == at and part.last == at }
    invariant every q: Query {
      if q.more >= 0 and q.rank >= 0 {
        sets_through(singles, cents, q.rank, q.more, q.total) == sets_before(cents, rank, 1, q)
      }
    }

    single = Part { first: u32(rank), last: u32(rank) }

    singles.push(single)
  }

  singles
}

fn all_pairs(cents: [Int]) -> List<Part> {
  claim are_all_parts(result, cents, 2) and result.sorted((a, b) => a.first < b.first)

  var pairs = List<Part>()
  proof no_pairs_yet(cents)  // No pair comes before the first two invoices.
  for first in 0..cents.size {
    // Every pair that begins with an earlier invoice is listed.
    invariant are_pairs_before(pairs, cents, first, first + 1)

    for last in first + 1..cents.size {
      invariant are_pairs_before(pairs, cents, first, last)

      pair = Part { first: u32(first), last: u32(last) }
      pairs.push(pair)
    }
  }

  pairs
}

// How many sets there are, and some of them, each as rising positions in the index's amounts.
pub data Found { count: Int = 0, listed: List<List<Size>> = [] }

// Counts every set of `lots` invoices that makes `total`, and lists the first `limit` of them.
pub fn Index.find(self, total: Money, lots: LotCount, limit: Int) -> Found {
  require total >= 0, limit >= 0
  claim result.count == sets(@cents, lots, total.units)

  cents = total.units
  match lots {
    1 => @look_up(@singles, 1, cents, limit)
    2 => @look_up(@pairs, 2, cents, limit)
    3 => @join_with_pairs(@singles, 1, cents, limit)
    4 => @join_with_pairs(@pairs, 2, cents, limit)
  }
}

fn Index.look_up(self, list: SumList, lots: Int, total: Int, limit: Int) -> Found {
  proved require list.is_grouped(@cents), are_all_parts(list.parts, @cents, lots)
  claim result.count == sets(@cents, lots, total)

  (start, end) = (list.starts[list.count_below(total)], list.starts[list.count_below(total + 1)])
  parts = list.parts[start..end]
  proof list.groups_are_runs(@cents)
  proof count_of_run(list.parts, @cents, lots, 0, total, start, end)
  Found { count: parts.size, listed: parts.first_items(limit).map(part => @set_of(part.ranks())) }
}

// Finds the sets that are a part from `cheaper`, which has `lots` invoices, and then a dearer pair.
fn Index.join_with_pairs(self, cheaper: SumList, lots: Int, total: Int, limit: Int) -> Found {
  proved require 1 <= lots <= 2, total >= 0
  proved require cheaper.is_grouped(@cents), are_all_parts(cheaper.parts, @cents, lots)
  claim result.count == sets(@cents, lots + 2, total)

  most = if lots == 1 { total / 3 } else { total / 2 }
  hits = cheaper.complements_in(@pairs, most, total)
  var found = Found {}
  for k, hit in hits {
    invariant found.count
      == joined(cheaper.parts, cheaper.starts[complements.resumes_at(hits, k)], @cents, total)

    proof skip_groups(
      cheaper,
      @pairs,
      @cents,
      lots,
      most,
      total,
      complements.resumes_at(hits, k),
      hit.low,
    )
    @join_groups(cheaper, hit, total, limit, edit found)
  }

  proof skip_groups(
    cheaper,
    @pairs,
    @cents,
    lots,
    most,
    total,
    complements.resumes_at(hits, hits.size),
    cheaper.sums.size,
  )
  proof join_all(cheaper.parts, @cents, lots, total)
  found
}

// Returns each group, worth at most `most`, that makes `total` with a group of `pairs`.
fn SumList.complements_in(self, pairs: SumList, most: Int, total: Int) -> List<Hit> {
  proved require complements.are_tagged(@sums, @tags),
    complements.are_tagged(pairs.sums, pairs.tags)
  claim are_all_hits(result, @sums, pairs.sums, most, total)

  dearest = pairs.sums.last() else return []
  (low, low_start) = @between(total - dearest, most)
  cheapest = low.numbers.first() else return []
  (high, high_start) = pairs.between(total - most, total - cheapest)

  var hits = complements.find(low, high, total)
  for edit hit in hits {
    hit = Hit { low: low_start + hit.low, high: high_start + hit.high }
  }

  hits
}

// Adds the sets that are a part from one of the hit's groups, and then a pair from the other.
inline fn Index.join_groups(
  self,
  cheaper: SumList,
  hit: Hit,
  total: Int,
  limit: Int,
  edit found: Found,
) {
  proved require cheaper.is_grouped(@cents),
    hit.low < cheaper.sums.size,
    hit.high < @pairs.sums.size
  proved require cheaper.sums[hit.low] + @pairs.sums[hit.high] == total
  proved require found.count == joined(cheaper.parts, cheaper.starts[hit.low], @cents, total)
  claim found.count == joined(cheaper.parts, cheaper.starts[hit.low + 1], @cents, total)

  pairs = @pairs.group(hit.high)
  for at, part in cheaper.group(hit.low) {
    invariant found.count == joined(cheaper.parts, cheaper.starts[hit.low] + at, @cents, total)

    // Equal invoices can make billions of sets, so they're counted without being visited.
    skipped = pairs.partition_point(pair => pair.first <= part.last)
    dearer = pairs[skipped..]
    proof count_of_dearer(@pairs, @cents, hit.high, part.last + 1, skipped)
    found.count += dearer.size
    for pair in dearer.first_items(limit - found.listed.size) {
      found.listed.push(@set_of(part.ranks() + pair.ranks()))
    }
  }
}

fn Index.set_of(self, ranks: [u32]) -> List<Size> { ranks.map(rank => @positions[rank]).sorted() }
