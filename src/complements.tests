import sim

fn plain_find(low: [Int], high: [Int], total: Int) -> List<Hit> {
  var hits = List<Hit>()
  for i, a in low {
    for j, b in high {
      if a + b == total { hits.push(Hit { low: i, high: j }) }
    }
  }

  hits
}

fn vector_find(low: [Int], high: [Int], total: Int) -> List<Hit> {
  low_tags = low.map(tag)
  high_tags = high.map(tag)
  find(Tagged { numbers: low, tags: low_tags }, Tagged { numbers: high, tags: high_tags }, total)
}

// Multiples of `unit` that are close together, so that many of them have a complement.
fn any_rising(size: Size, unit: Int) -> List<Int> {
  var numbers = List<Int>(), number = 0
  for _ in 0..size {
    number += (1 + Sim.below(3)) * unit
    numbers.push(number)
  }

  numbers
}

table Spacing       | unit: Int {
  tags_differ       | 1
  tags_wrap         | 4099
  tags_often_agree  | 1 << 14
  tags_always_agree | 1 << 40
}

test "finds what a plain search does" (low_size: u8, high_size: u8, spacing: Spacing) {
  low = any_rising(low_size, spacing.unit)
  high = any_rising(high_size, spacing.unit)
  total = Sim.below(2 * (low.size + high.size) + 1) * spacing.unit
  expect vector_find(low, high, total) == plain_find(low, high, total)
}

test "finds every total at the edges of a block" {
  low = List.filled_by(each(0, 1, 15, 16, 17, 32, 33), i => i)
  high = List.filled_by(each(0, 1, 15, 16, 17, 32, 33), i => i)
  for total in 0..=66 {
    expect vector_find(low, high, total) == plain_find(low, high, total)
  }
}
