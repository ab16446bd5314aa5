// Arithmetic on rows of 64 bytes, each of which is one vector with AVX-512.
import masks

pub const row = 64

pub inline fn row_at<T: Plain>(items: [T], at: Size) -> [T; row] {
  require at + row <= items.size
  claim every k in 0..row { identical(result[k], items[at + k]) }

  var loaded = [items[at]; row]
  for k in 0..row { loaded[k] = items[at + k] }
  loaded
}

pub inline fn masked(bytes: [u8; row], mask: u8) -> [u8; row] {
  claim every k in 0..row { result[k] == bytes[k] & mask }

  var kept = bytes
  for k in 0..row { kept[k] &= mask }
  kept
}

// Keeps the first `size` counts, and makes the rest 0.
pub inline fn first_of(counts: [i8; row], size: u8) -> [i8; row] {
  claim every k in 0..row {
    result[k] == if k < size { counts[k] } else { 0 }
  }

  var kept = counts
  for k in 0..row {
    kept[k] = if u8(k) < size { kept[k] } else { 0 }
  }

  kept
}

// Sums of products of bytes.
pub type Lanes = [i32; 16]

// The lanes have to be emptied into an Int after this many products, which is before one could
// overflow.
pub const max_run = 1 << 19

// Whether the lanes are no larger than the products of `done` pairs of bytes can make them.
pub spec fn is_within(lanes: Lanes, done: Int) -> Bool {
  every k in 0..16 { -done * 2040 <= lanes[k] <= done * 2040 }
}

// The first `count` lanes, added up.
pub spec fn lane_sum(lanes: Lanes, count: Int) -> Int {
  if 0 < count <= 16 { lane_sum(lanes, count - 1) + lanes[count - 1] } else { 0 }
}

// The products of the first `count` pairs of bytes, added up.
pub spec fn products(low: [i8; row], high: [u8; row], count: Int) -> Int {
  if not 0 < count <= row { return 0 }
  products(low, high, count - 1) + Int(low[count - 1]) * Int(high[count - 1])
}

// Adds four products to each lane, which is one instruction on recent processors.
pub inline fn with_row(lanes: Lanes, low: [i8; row], high: [u8; row], done: Size) -> Lanes {
  proved require done < max_run, is_within(lanes, done)
  claim is_within(result, done + row)
  claim lane_sum(result, 16) == lane_sum(lanes, 16) + products(low, high, row)

  var sums = lanes
  for k in 0..16 {
    invariant every i in 0..16 {
      sums[i]
        == lanes[i]
          + if i < k { products(low, high, 4 * i + 4) - products(low, high, 4 * i) } else { 0 }
    }

    four = i32(low[4 * k]) * i32(high[4 * k])
      + i32(low[4 * k + 1]) * i32(high[4 * k + 1])
      + i32(low[4 * k + 2]) * i32(high[4 * k + 2])
      + i32(low[4 * k + 3]) * i32(high[4 * k + 3])

    // This never wraps. A plain + would keep its guard, as a build doesn't search for the proof.
    prove i32.min_value() <= Int(lanes[k]) + four <= i32.max_value()
    sums[k] = lanes[k] +% four
  }

  sums
}

pub inline fn empty_lanes() -> Lanes {
  claim lane_sum(result, 16) == 0 and is_within(result, 0)

  lanes: Lanes = [0; 16]
  lanes
}

pub inline fn difference(lanes: Lanes, excess: Lanes) -> Int {
  claim result == lane_sum(lanes, 16) - lane_sum(excess, 16)

  var sum = 0
  for k in 0..16 { sum += Int(lanes[k]) - Int(excess[k]) }

  sum
}

// So many bytes can be added up in two.
pub const max_rows = 255

// Rows are added four abreast, so they're read in multiples of this.
pub const stretch = 4 * row

// The bytes that are `at` past each of `starts`, added up.
pub spec fn column(bytes: [u8], starts: [Size], at: Int) -> Int {
  starts.sum(start => Int(bytes.get(start + at) else 0))
}

// Adds up the `size` bytes from each of `starts`. Returns the sums' low bytes, and their high bytes
// unless those are all 0, each with two rows or more of padding.
pub fn add_rows(bytes: [u8], starts: [Size], size: Size) -> (List<u8>, List<u8>?) {
  claim result.0.size >= size and if result.1 is some(high) { high.size >= size }
  claim every at in 0..size {
    column(bytes, starts, at)
      == result.0[at] + if result.1 is some(high) { 256 * high[at] } else { 0 }
  }

  (low_bytes, has_carried) = bytes_of_sums(bytes, starts, size, false)
  (low_bytes, if has_carried { bytes_of_sums(bytes, starts, size, true).0 } else { none })
}

spec fn byte_of(number: Int, is_high: Bool) -> Int {
  if is_high { number / 256 } else { number % 256 }
}

// Returns the low bytes or the high ones, and whether any high one isn't 0.
simd fn bytes_of_sums(bytes: [u8], starts: [Size], size: Size, is_high: Bool) -> (List<u8>, Bool) {
  require starts.size <= max_rows
  claim result.0.size >= size
  claim every i in 0..size {
    sum = column(bytes, starts, i)
    sum >= 0 and result.0[i] == byte_of(sum, is_high) and (result.1 or sum < 256)
  }

  var sums = List.filled(size.round_up(stretch) + 2 * row, u8(0)), all_carries = [u8(0); row]
  for at in 0..size by stretch {
    invariant every i in 0..min(at, size) { sums[i] == byte_of(column(bytes, starts, i), is_high) }
    invariant if (every k in 0..row { all_carries[k] == 0 }) {
      every i in 0..at { column(bytes, starts, i) < 256 }
    }

    var low = [[u8(0); row]; 4], high = [[u8(0); row]; 4]
    for i, start in starts {
      invariant every j in 0..4 {
        every k in 0..row { high[j][k] <= i }
      }

      four = bytes[start + at..][..stretch]
      for j in 0..4 {
        (low[j], high[j]) = with_bytes(low[j], high[j], row_at(four, j * row))
      }
    }

    store(low, high, is_high, edit sums[at..at + stretch], edit all_carries)
    prove every i in at..at + stretch {
      (j, k) = ((i - at) / row, (i - at) % row)
      column(bytes, starts, i) == low[j][k] + 256 * high[j][k]
    }

    prove every i in at..at + stretch { sums[i] == byte_of(column(bytes, starts, i), is_high) }
  }

  (sums, masks.bitmask_x64(k => all_carries[k] != 0) != 0)
}

inline fn store(
  low: [[u8; row]; 4],
  high: [[u8; row]; 4],
  is_high: Bool,
  edit out: [u8],
  edit all_carries: [u8; row],
) {
  require out.size == stretch
  claim every i in 0..stretch {
    out[i] == if is_high { high[i / row][i % row] } else { low[i / row][i % row] }
  }

  claim every k in 0..row {
    if all_carries[k] == 0 {
      (old all_carries)[k] == 0 and every j in 0..4 { high[j][k] == 0 }
    }
  }

  for j in 0..4 {
    for k in 0..row {
      all_carries[k] |= high[j][k]
      out[j * row + k] = if is_high { high[j][k] } else { low[j][k] }
    }
  }
}

// Adds `more` to numbers that have a low byte and a high one.
inline fn with_bytes(low: [u8; row], high: [u8; row], more: [u8; row]) -> ([u8; row], [u8; row]) {
  proved require every k in 0..row { high[k] < 255 }
  claim every k in 0..row { high[k] <= result.1[k] <= high[k] + 1 }  // So these never wrap.
  claim every k in 0..row {
    result.0[k] + 256 * result.1[k] == low[k] + 256 * high[k] + more[k]
  }

  var sums = low, carries = high
  for k in 0..row {
    sums[k] = low[k] +% more[k]
    carries[k] = high[k] +% u8(sums[k] < more[k])
  }

  (sums, carries)
}
