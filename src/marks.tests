import sim

fn any_sums(words: Size, gap: Size) -> List<Size> {
  var sums = List<Size>(), sum = Sim.below(gap)
  while sum < 64 * words {
    sums.push(sum)
    sum += 1 + Sim.below(gap)
  }

  sums
}

fn marks_of(sums: [Size], size: Size) -> Marks {
  var words = List.filled(size, u64(0))
  for sum in sums { words[sum / 64] |= u64(1) << (sum % 64) }
  Marks.new(words)
}

type Words = Int where 1 <= it <= 30

test "visits the matches that a plain search finds" (low_words: Words, high_words: Words) {
  (low, high) =
    (any_sums(low_words, sim.one_of([2, 30])), any_sums(high_words, sim.one_of([2, 30])))
  total = Sim.below(64 * (low_words + high_words + 2))
  least = sim.one_of([0, Sim.below(total + 1)])
  most = sim.one_of([total, Sim.below(total + 1)])
  var found = List<Size>()
  expect each_match(
    marks_of(low, low_words),
    marks_of(high, high_words),
    total,
    least,
    most,
    sum => {
      found.push(sum)
      true
    },
  )

  expect found
    == low.filter(sum => least <= sum <= most and high.any(other => sum + other == total))
}

test "finds the sums at both ends of a set" {
  ends = marks_of([0, 127], 2)
  for total in 0..300 {
    expect each_match(ends, ends, total, 0, total, _ => false) != [0, 127, 254].has(total)
  }
}
