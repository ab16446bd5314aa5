// Arithmetic on rows of 64 bytes, each of which is one vector with AVX-512.
import masks

pub const row = 64

pub inline fn row_at<T: Plain>(items: [T], at: Size) -> [T; row] {
  require at + row <= items.size

  var loaded = [items[at]; row]
  for k in 0..row { loaded[k] = items[at + k] }
  loaded
}

pub inline fn masked(bytes: [u8; row], mask: u8) -> [u8; row] {
  var kept = bytes
  for k in 0..row { kept[k] &= mask }
  kept
}

// Sums of products of bytes.
pub type Lanes = [i32; 16]

// The lanes have to be emptied into an Int after this many products, which is before one could
// overflow.
pub const max_run = 1 << 19

// Whether the lanes are no larger than the products of `done` pairs of bytes can make them.
pub spec fn is_within(lanes: Lanes, done: Int) -> Bool {
  every k in 0..16 { -done * 2040 <= lanes[k] <= done * 2040 }
}

// Adds four products to each lane, which is one instruction on recent processors.
pub inline fn with_row(lanes: Lanes, low: [i8; row], high: [u8; row], done: Size) -> Lanes {
  proved require done < max_run, is_within(lanes, done)
  claim is_within(result, done + row)

  var sums = lanes
  for k in 0..16 {
    products = i32(low[4 * k]) * i32(high[4 * k])
      + i32(low[4 * k + 1]) * i32(high[4 * k + 1])
      + i32(low[4 * k + 2]) * i32(high[4 * k + 2])
      + i32(low[4 * k + 3]) * i32(high[4 * k + 3])

    // This never wraps. A plain + would keep its guard, as a build doesn't search for the proof.
    prove i32.min_value() <= Int(lanes[k]) + products <= i32.max_value()
    sums[k] = lanes[k] +% products
  }

  sums
}

pub inline fn difference(lanes: Lanes, excess: Lanes) -> Int {
  var sum = 0
  for k in 0..16 { sum += Int(lanes[k]) - Int(excess[k]) }
  sum
}

// So many bytes can be added up in two.
pub const max_rows = 255

// Rows are added four abreast, so they're read in multiples of this.
pub const stretch = 4 * row

// Adds up the `size` bytes from each of `starts`. Returns the sums' low bytes, and their high bytes
// unless those are all 0, each with two rows or more of padding.
pub fn add_rows(bytes: [u8], starts: [Size], size: Size) -> (List<u8>, List<u8>?) {
  (low_bytes, has_carried) = bytes_of_sums(bytes, starts, size, false)
  (low_bytes, if has_carried { bytes_of_sums(bytes, starts, size, true).0 } else { none })
}

// Returns the low bytes or the high ones, and whether any high one isn't 0.
simd fn bytes_of_sums(bytes: [u8], starts: [Size], size: Size, is_high: Bool) -> (List<u8>, Bool) {
  require starts.size <= max_rows

  var sums = List.filled(size.round_up(stretch) + 2 * row, u8(0)), all_carries = [u8(0); row]
  for at in 0..size by stretch {
    var low = [[u8(0); row]; 4], high = [[u8(0); row]; 4]
    for i, start in starts {
      invariant every j in 0..4 {
        every k in 0..row { high[j][k] <= i }
      }

      four = bytes[start + at..][..stretch]
      for j in 0..4 {
        (low[j], high[j]) = with_bytes(low[j], high[j], row_at(four, j * row))
      }
    }

    edit out = sums[at..at + stretch]
    for j in 0..4 {
      for k in 0..row {
        all_carries[k] |= high[j][k]
        out[j * row + k] = if is_high { high[j][k] } else { low[j][k] }
      }
    }
  }

  (sums, masks.bitmask_x64(k => all_carries[k] != 0) != 0)
}

// Adds `more` to numbers that have a low byte and a high one.
inline fn with_bytes(low: [u8; row], high: [u8; row], more: [u8; row]) -> ([u8; row], [u8; row]) {
  proved require every k in 0..row { high[k] < 255 }
  claim every k in 0..row { high[k] <= result.1[k] <= high[k] + 1 }  // So these never wrap.

  var sums = low, carries = high
  for k in 0..row {
    sums[k] = low[k] +% more[k]
    carries[k] = high[k] +% u8(sums[k] < more[k])
  }

  (sums, carries)
}
