// Lists the sets of up to four of one buyer's invoices that make a total, from a table of pairs. It
// cuts the sets as src/combinations.stet does, and meets them in the same order.
import masks
import ./combinations { LotCount }
import ./marks { Marks, each_match }
import ./pair_table { Count, PairTable, Single }

// `earlier[w]` is how many singles are below the sum 64 w.
pub type Lister {
  unit: Int,
  positions: List<Size>,
  singles: List<Single>,
  earlier: List<u32>,
  single_sums: Marks,
  pair_sums: Marks,
}

pub fn Lister.new(table: PairTable) -> Lister {
  var words = List.filled(table.pairs.size / 128 + 1, u64(0)), count: u32 = 0
  for single in table.singles { words[single.sum / 64] |= u64(1) << (single.sum % 64) }
  earlier = words.map(word => replace(edit count, count + u32(word.count_ones())))
  Lister {
    unit: table.unit,
    positions: table.positions,
    singles: table.singles,
    earlier,
    single_sums: Marks.new(words),
    pair_sums: Marks.new(words_of(table.pairs)),
  }
}

simd fn words_of(pairs: [Count]) -> List<u64> {
  var words = List<u64>(), at: Size = 0
  while at + 64 <= pairs.size {
    block = pairs[at..at + 64]
    words.push(masks.bitmask_x64(k => block[k] != 0))
    at += 64
  }

  words.push(masks.bitmask_x64(k => at + k < pairs.size and pairs[at + k] != 0))
  words
}

// Visits each set of `lots` invoices that makes `cents`, as positions in the table's amounts, in no
// particular order within a set. It stops and returns false as soon as `visit` does.
pub fn Lister.each_set(self, cents: Int, lots: LotCount, visit: fn([Size]) -> Bool) -> Bool {
  units = cents / @unit
  if units * @unit != cents { return true }
  total = Size.of(units) else return true

  cheapest = Size(@singles[0].sum)
  match lots {
    1 => not @single_sums.has(total) or @each_single(total, a => visit([@positions[a]]))
    2 => @each_pair(total, 0, cheapest, (a, b, _) => visit([@positions[a], @positions[b]]))
    3 => each_match(@single_sums, @pair_sums, total, cheapest, total / 3, sum => {
      @each_single(sum, a => @each_pair(total - sum, a + 1, sum, (b, c, _) => {
        visit([@positions[a], @positions[b], @positions[c]])
      }))
    })
    4 => each_match(@pair_sums, @pair_sums, total, 2 * cheapest, total / 2, sum => {
      @each_pair(sum, 0, cheapest, (a, b, b_sum) => {
        @each_pair(total - sum, b + 1, b_sum, (c, d, _) => {
          visit([@positions[a], @positions[b], @positions[c], @positions[d]])
        })
      })
    })
  }
}

// Returns the ranks of the invoices that have this amount, which some invoice must.
fn Lister.ranks(self, sum: Size) -> (Size, Size) {
  single = @singles[@earlier[sum / 64] + @single_sums.earlier_in_word(sum)]
  (single.first, Size(single.first) + single.size)
}

fn Lister.each_single(self, sum: Size, visit: fn(Size) -> Bool) -> Bool {
  (start, end) = @ranks(sum)
  for rank in start..end {
    if not visit(rank) { return false }
  }

  true
}

// Visits the two ranks of each pair that makes `total`, and the second one's amount. The first is
// `least_rank` or more, and no invoice from there on is below `least_sum`.
fn Lister.each_pair(
  self,
  total: Size,
  least_rank: Size,
  least_sum: Size,
  visit: fn(Size, Size, Size) -> Bool,
) -> Bool {
  if not @pair_sums.has(total) { return true }

  each_match(@single_sums, @single_sums, total, least_sum, total / 2, sum => {
    (start, end) = @ranks(sum)
    (other_start, other_end) = @ranks(total - sum)
    for first in max(start, least_rank)..end {
      for last in max(other_start, first + 1)..other_end {
        if not visit(first, last, total - sum) { return false }
      }
    }

    true
  })
}
