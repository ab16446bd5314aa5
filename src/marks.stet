// Sets of sums, with a bit for each, that are compared 512 sums at a time.
import masks

// How many words are compared at once.
const row = 8

// `falling` has the same bits as `rising` in the opposite order, after a word of padding. Both end
// with enough padding to read a whole row.
pub type Marks { rising: List<u64>, falling: List<u64>, top: Int }

// Bit k of word w says whether the set has the sum 64 w + k.
pub fn Marks.new(take words: List<u64>) -> Marks {
  var falling = List.filled(words.size + 2 + row, u64(0))
  for at, word in words { falling[words.size - at] = word.reverse_bits() }
  top = 64 * words.size - 1
  words.reserve_exact(row)
  words.grow_by(row, 0)
  Marks { rising: words, falling, top }
}

pub fn Marks.has(self, sum: Size) -> Bool {
  sum <= @top and (@rising[sum / 64] >> (sum % 64)) & 1 == 1
}

// Returns how many of the set's sums are below this one, in the same word.
pub fn Marks.earlier_in_word(self, sum: Size) -> Int {
  (@rising[sum / 64] & ((u64(1) << (sum % 64)) - 1)).count_ones()
}

// Visits each sum of `low` from `least` to `most` that makes `total` with a sum of `high`, in
// rising order. It stops and returns false as soon as `visit` does.
pub inline fn each_match(
  low: Marks,
  high: Marks,
  total: Size,
  least: Size,
  most: Size,
  visit: fn(Size) -> Bool,
) -> Bool {
  require most <= total

  first = max(least, total - high.top)
  last = min(most, low.top)
  if first > last { return true }

  var word = first / 64
  while next_matches(low.rising, high.falling, high.top + 64 - total, word, last / 64)
      is some((at, matches)) {
    var rest = matches
    while rest != 0 {
      sum = 64 * at + masks.first_set_bit(rest)
      if first <= sum <= last and not visit(sum) { return false }
      rest = masks.clear_first_set_bit(rest)
    }

    word = at + 1
  }

  true
}

// Returns the first word from `first` on that has matches, and those matches, or none if there are
// none up to `last`. Bit k of `rising` faces bit `k + offset` of `falling`.
simd fn next_matches(
  rising: [u64],
  falling: [u64],
  offset: Int,
  first: Size,
  last: Size,
) -> (Size, u64)? {
  shift = offset.floor_mod(64)
  skipped = offset.floor_div(64)
  for at in first..=last by row {
    low = rising[at..at + row]
    high = falling[at + skipped..][..row + 1]
    var matches = [u64(0); row]
    for k in 0..row {
      matches[k] = low[k] & ((high[k] >> shift) | ((high[k + 1] <<% 1) <<% (63 - shift)))
    }

    var lanes: u64 = 0
    for k in 0..row {
      lanes |= if matches[k] != 0 { u64(1) << k } else { 0 }
    }

    if lanes != 0 {
      k = masks.first_set_bit(lanes)
      return (at + k, matches[k])
    }
  }

  none
}
