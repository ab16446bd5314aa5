// Finds the sets of up to four of one buyer's invoices that add up to a total.
//
// The invoices are ranked by amount, and each set is cut in just one way: its two dearest invoices
// are a pair, and the rest are a single or another pair. So the search compares two sorted lists of
// sums, and meets every set once.
import ./complements { Tag, Tagged }
import ./money { Amount, Money }

pub const max_lots = 4
pub type LotCount = Int where 1 <= it <= max_lots

// The ranks of a pair of invoices, or the same rank twice for a single one.
data Part { first: u32, last: u32 }

fn Part.ranks(self) -> List<u32> {
  if @first == @last { [@first] } else { [@first, @last] }
}

// Parts grouped by their sums in cents. Each sum is listed once, in rising order, and the parts
// that make `sums[i]` are `parts[starts[i]..starts[i + 1]]`.
type SumList { sums: List<Int>, tags: List<Tag>, starts: List<Size>, parts: List<Part> }

// `parts` has to be in order of `first`. The sort is stable, so each group is in that order too.
fn SumList.new(take parts: List<Part>, sum_of: fn(Part) -> Int) -> SumList {
  parts.sort_by_int(sum_of)
  var sums = List<Int>(), starts = List<Size>()
  for at, part in parts {
    sum = sum_of(part)
    if sums.last() == sum { continue }
    sums.push(sum)
    starts.push(at)
  }

  starts.push(parts.size)
  tags = sums.map(complements.tag)
  SumList { sums, tags, starts, parts }
}

fn SumList.group(self, at: Int) -> [Part] { @parts[@starts[at]..@starts[at + 1]] }

fn SumList.count_below(self, limit: Int) -> Size { @sums.partition_point(sum => sum < limit) }

fn SumList.parts_making(self, sum: Int) -> [Part] {
  @parts[@starts[@count_below(sum)]..@starts[@count_below(sum + 1)]]
}

// Returns the sums from `least` to `most`, and the position of the first.
fn SumList.between(self, least: Int, most: Int) -> (Tagged, Size) {
  start = @count_below(least)
  end = start + @sums[start..].partition_point(sum => sum <= most)
  (Tagged { numbers: @sums[start..end], tags: @tags[start..end] }, start)
}

// One buyer's invoices, ready to search. `positions` says which invoice has each rank.
pub type Index { positions: List<Size>, singles: SumList, pairs: SumList }

pub fn Index.new(amounts: [Amount]) -> Index {
  var positions: List<Size> = List.filled_by(amounts.size, position => position)
  positions.sort_by_int(position => amounts[position].units)
  cents = positions.map(position => amounts[position].units)

  var singles = List<Part>(), pairs = List<Part>()
  for first in 0..cents.size {
    singles.push(Part { first: u32(first), last: u32(first) })
    for last in first + 1..cents.size { pairs.push(Part { first: u32(first), last: u32(last) }) }
  }

  Index {
    positions,
    singles: SumList.new(singles, part => cents[part.first]),
    pairs: SumList.new(pairs, part => cents[part.first] + cents[part.last]),
  }
}

// How many sets there are, and some of them, each as rising positions in the index's amounts.
pub data Found { count: Int = 0, listed: List<List<Size>> = [] }

// Counts every set of `lots` invoices that makes `total`, and lists the first `limit` of them.
pub fn Index.find(self, total: Money, lots: LotCount, limit: Int) -> Found {
  require total >= 0, limit >= 0

  cents = total.units
  match lots {
    1 => @look_up(@singles, cents, limit)
    2 => @look_up(@pairs, cents, limit)
    3 => @join_with_pairs(@singles, cents / 3, cents, limit)
    4 => @join_with_pairs(@pairs, cents / 2, cents, limit)
  }
}

fn Index.look_up(self, list: SumList, total: Int, limit: Int) -> Found {
  parts = list.parts_making(total)
  Found { count: parts.size, listed: parts.first_items(limit).map(part => @set_of(part.ranks())) }
}

// Finds the sets that are a part from `cheaper`, worth at most `most`, and then a dearer pair.
fn Index.join_with_pairs(self, cheaper: SumList, most: Int, total: Int, limit: Int) -> Found {
  var found = Found {}
  dearest = @pairs.sums.last() else return found
  (low, low_start) = cheaper.between(total - dearest, most)
  cheapest = low.numbers.first() else return found
  (high, high_start) = @pairs.between(total - most, total - cheapest)

  for hit in complements.find(low, high, total) {
    pairs = @pairs.group(high_start + hit.high)
    for part in cheaper.group(low_start + hit.low) {
      // Equal invoices can make billions of sets, so they're counted without being visited.
      dearer = pairs[pairs.partition_point(pair => pair.first <= part.last)..]
      found.count += dearer.size
      for pair in dearer.first_items(limit - found.listed.size) {
        found.listed.push(@set_of(part.ranks() + pair.ranks()))
      }
    }
  }

  found
}

fn Index.set_of(self, ranks: [u32]) -> List<Size> { ranks.map(rank => @positions[rank]).sorted() }
