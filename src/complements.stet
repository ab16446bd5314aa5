// The vector kernel: finds the numbers in one sorted list that make a total with those in another.
import masks

// How many numbers from each list are compared at once.
const block = 16

// The position of a number in the low list, and of its complement in the high list.
pub data Hit { low: Size, high: Size }

// A number's low bits. Four times as many tags as numbers fit in a vector, and numbers whose tags
// don't add up can't add up either.
pub type Tag = u16

pub fn tag(number: Int) -> Tag { u16.wrap(number) }

// Numbers that aren't negative, in strictly rising order, each with its tag.
pub data Tagged { numbers: [Int], tags: [Tag] } where numbers.size == tags.size

// Sets bit k if `low[k]` and any tag in `high` make `total`.
inline fn likely_lanes(low: [Tag], high: [Tag], total: Tag) -> u16 {
  require low.size == block, high.size == block

  var wanted = [u16(0); block], found = [u16(0); block]
  for k in 0..block { wanted[k] = total -% low[k] }
  for m in 0..block {
    offered = high[m]
    for k in 0..block {
      found[k] |= if wanted[k] == offered { 0xffff } else { 0 }
    }
  }

  masks.bitmask_x16(k => found[k] != 0)
}

// Returns every way to make `total` from a number in each list, in the order of `low`.
//
// It walks up `low` and down `high`, and compares a block of one with a whole block of the other.
pub simd fn find(low: Tagged, high: Tagged, total: Int) -> List<Hit> {
  require total >= 0

  var hits = List<Hit>(), low_start: Size = 0, high_end: Size = high.numbers.size
  while low_start + block <= low.numbers.size and high_end >= block {
    low_end = low_start + block
    high_start = high_end - block
    offered = high.numbers[high_start..high_end]
    var lanes: u64 =
      likely_lanes(low.tags[low_start..low_end], high.tags[high_start..high_end], tag(total))

    // Tags can agree by chance, so the whole numbers decide.
    while lanes != 0 {
      at = low_start + masks.first_set_bit(lanes)
      wanted = total - low.numbers[at]
      equal = masks.bitmask_x16(k => offered[k] == wanted)
      if equal != 0 {
        hits.push(Hit { low: at, high: high_start + masks.first_set_bit(equal) })
      }

      lanes = masks.clear_first_set_bit(lanes)
    }

    // Leave whichever block can't meet anything further on. A branch here would be a coin toss.
    least_wanted = total - low.numbers[low_end - 1]
    low_start += block * Int(least_wanted >= offered[0])
    high_end -= block * Int(least_wanted <= offered[0])
  }

  // One of the lists has less than a block left.
  rest = high.numbers[..high_end]
  for at in low_start..low.numbers.size {
    wanted = total - low.numbers[at]
    place = rest.partition_point(number => number < wanted)
    if rest.get(place) == wanted { hits.push(Hit { low: at, high: place }) }
  }

  hits
}
