// The vector kernel: finds the numbers in one sorted list that make a total with those in another.
part proofs/complements

import masks

// How many numbers from each list are compared at once.
const block = 16

// The position of a number in the low list, and of its complement in the high list.
pub data Hit { low: Size, high: Size }

// A number's low bits. Four times as many tags as numbers fit in a vector, and numbers whose tags
// don't add up can't add up either.
pub type Tag = u16

pub fn tag(number: Int) -> Tag { u16.wrap(number) }

// Numbers that aren't negative, in strictly rising order, each with its tag.
pub data Tagged { numbers: [Int], tags: [Tag] } where numbers.size == tags.size

pub spec fn is_rising(numbers: [Int]) -> Bool {
  every j in 0..numbers.size {
    every i in 0..j { numbers[i] < numbers[j] }
  }
}

pub spec fn are_tagged(numbers: [Int], tags: [Tag]) -> Bool {
  is_rising(numbers)
    and tags.size == numbers.size
    and every i, number in numbers { tags[i] == tag(number) }
}

// No number of `low[from..to]` has its complement in `high`.
pub spec fn has_no_hit(low: [Int], high: [Int], total: Int, from: Int, to: Int) -> Bool {
  every i, a in low {
    every b in high {
      if from <= i < to { a + b != total }
    }
  }
}

// Where the search of the low list goes on from, after `count` hits.
pub spec fn resumes_at(hits: [Hit], count: Int) -> Int {
  if 0 < count <= hits.size { hits[count - 1].low + 1 } else { 0 }
}

// Each hit makes the total, and is the next one in `low` to do so.
pub spec fn are_first_hits(hits: [Hit], low: [Int], high: [Int], total: Int) -> Bool {
  every k, hit in hits {
    resumes_at(hits, k) <= hit.low < low.size
      and hit.high < high.size
      and low[hit.low] + high[hit.high] == total
      and has_no_hit(low, high, total, resumes_at(hits, k), hit.low)
  }
}

// Sets bit k if `low[k]` and any tag in `high` make `total`.
inline fn likely_lanes(low: [Tag], high: [Tag], total: Tag) -> u16 {
  require low.size == block, high.size == block
  claim every k in 0..64 {
    has_bit(result, k) == (k < block and high.has(total -% low[k]))
  }

  var wanted = [u16(0); block], found = [u16(0); block]
  for k in 0..block { wanted[k] = total -% low[k] }
  for m in 0..block {
    invariant every k in 0..block { (found[k] != 0) == high[..m].has(wanted[k]) }

    offered = high[m]
    for k in 0..block {
      found[k] |= if wanted[k] == offered { 0xffff } else { 0 }
    }
  }

  masks.bitmask_x16(k => found[k] != 0)
}

// Returns every way to make `total` from a number in each list, in the order of `low`.
//
// It walks up `low` and down `high`, and compares a block of one with a whole block of the other.
pub simd fn find(low: Tagged, high: Tagged, total: Int) -> List<Hit> {
  require total >= 0
  proved require are_tagged(low.numbers, low.tags), are_tagged(high.numbers, high.tags)
  claim are_first_hits(result, low.numbers, high.numbers, total)
  claim has_no_hit(
    low.numbers,
    high.numbers,
    total,
    resumes_at(result, result.size),
    low.numbers.size,
  )

  var hits = List<Hit>(), low_start: Size = 0, high_end: Size = high.numbers.size
  while low_start + block <= low.numbers.size and high_end >= block {
    invariant are_first_hits(hits, low.numbers, high.numbers, total)
    invariant if hits.last() is some(hit) { hit.low < low_start or hit.high >= high_end }
    invariant every i, a in low.numbers {
      every j, b in high.numbers {
        if a + b == total and i >= resumes_at(hits, hits.size) { i >= low_start and j < high_end }
      }
    }

    low_end = low_start + block
    high_start = high_end - block
    offered = high.numbers[high_start..high_end]
    var lanes: u64 =
      likely_lanes(low.tags[low_start..low_end], high.tags[high_start..high_end], tag(total))

    // Tags can agree by chance, so the whole numbers decide.
    while lanes != 0 {
      invariant every k in block..64 { not has_bit(lanes, k) }
      invariant if hits.last() is some(hit) and hit.low >= low_start and hit.high < high_end {
        hit.low < low_end
          and hit.high >= high_start
          and every k in 0..=hit.low - low_start { not has_bit(lanes, k) }
      }

      invariant every i, a in low.numbers {
        every j, b in high.numbers {
          if a + b == total and i >= resumes_at(hits, hits.size) {
            i >= low_start
              and j < high_end
              and (i >= low_end or j < high_start or has_bit(lanes, i - low_start))
          }
        }
      }

      at = low_start + masks.first_set_bit(lanes)
      wanted = total - low.numbers[at]
      equal = masks.bitmask_x16(k => offered[k] == wanted)

      if equal != 0 {
        hit = Hit { low: at, high: high_start + masks.first_set_bit(equal) }
        prove hit.high < high_end and high.numbers[hit.high] == wanted
        proof one_more_hit(hits, hit, low.numbers, high.numbers, total)
        hits.push(hit)
      }

      lanes = masks.clear_first_set_bit(lanes)
    }

    // Leave whichever block can't meet anything further on. A branch here would be a coin toss.
    least_wanted = total - low.numbers[low_end - 1]
    low_start += block * Int(least_wanted >= offered[0])
    high_end -= block * Int(least_wanted <= offered[0])
  }

  // One of the lists has less than a block left.
  rest = high.numbers[..high_end]
  for at in low_start..low.numbers.size {
    invariant if hits.last() is some(hit) { hit.low < at or hit.high >= high_end }
    invariant every i, a in low.numbers {
      every j, b in high.numbers {
        if a + b == total and i >= resumes_at(hits, hits.size) { i >= at and j < high_end }
      }
    }

    wanted = total - low.numbers[at]
    place = rest.partition_point(number => number < wanted)

    if rest.get(place) == wanted { hits.push(Hit { low: at, high: place }) }
  }

  hits
}
