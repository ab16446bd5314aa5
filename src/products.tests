import random
import sim

fn plain_products(low: [i8], biased: [u8], bias: u8, total: Int, start: Int, end: Int) -> Int {
  var sum = 0
  for at in start..end { sum += Int(low[at]) * (Int(biased[total - at]) - bias) }
  sum
}

fn expect_plain_products(low: [i8], biased: [u8], bias: u8, totals: [Int; batch], start: Int) {
  end = min(low.size, (totals.min() else 0) + 1)
  rows_end = end - (end - start) % step
  rising = Low.new(low, n => n)
  var falling = High.new(biased, biased.size - 1, bias, n => n)
  if not rising.is_listed() { falling.pack() }
  expect for_totals(rising, falling, totals, start, rows_end).list()
    == totals.map(total => plain_products(low, biased, bias, total, start, rows_end))
  expect totals.map(total => for_total(rising, falling, total, start, end))
    == totals.map(total => plain_products(low, biased, bias, total, start, end))
}

test "adds up what a plain loop does" (size: u8, bias: u8, is_sparse: Bool, is_narrow: Bool) {
  var rng = random.new(Sim.below(1 << 30))
  sums = 1 + 5 * Int(size)
  low = List.filled_by(sums, _ => {
    if not is_sparse {
      i8(rng.below(256) - 128)
    } else {
      i8((rng.below(5) - 2) * Int(rng.below(150) == 0))
    }
  })

  least = if is_narrow { max(Int(bias) - rng.below(16), 0) } else { 0 }
  values = min(if is_narrow { sim.one_of([16, 16, 17]) } else { 256 }, 256 - least)
  biased = List.filled_by(sums, _ => u8(least + rng.below(values)))
  start = rng.below(sums) / 4
  var totals = [0; batch]
  for edit total in totals { total = start + sums - 1 - rng.below(sums) / 2 }
  expect_plain_products(low, biased, bias, totals, start)
}

test "stops at every place in a row" {
  low = List.filled_by(200, sum => i8(sum % 7 - 1))
  values = each(16, 200)
  biased = List.filled_by(200, sum => u8(sum % values))
  for last in 0..200 { expect_plain_products(low, biased, 1, [last; batch], 0) }
}

test "the largest products don't overflow in a long table" {
  set_time_limit(120s)
  size = 2 * max_run + step
  low = Low.new(List.filled(size, i8(-128)), n => n)
  count = each(15, 255)
  var high = High.new(List.filled(size, u8(count)), size - 1, 0, n => n)
  high.pack()
  expect for_total(low, high, size - 1, 0, size) == size * -128 * count
  expect for_totals(low, high, [size - 1; batch], 0, size) == [size * -128 * count; batch]
}

fn High.count(self, sum: Size) -> Int { Int(@facing(sum, 0)[0]) - @bias }

test "a folded table has the counts at each offset added up" (size: u8, is_small: Bool) {
  biased = List.filled_by(1 + Int(size), _ => u8(Sim.below(if is_small { 9 } else { 256 })))
  offsets: List<Size> = List.filled_by(1 + Sim.below(7), _ => Sim.below(100))
  (low_bytes, carries) = High.new(biased, size + 100, 1, n => n).folded(offsets)
  for sum in 0..=size {
    expect low_bytes.count(sum) + 256 * (carries?.count(sum) else 0)
      == offsets.sum(offset => Int(biased.get(sum + offset) else 1) - 1)
  }
}
