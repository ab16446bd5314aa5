import ./plain

fn meant(typed: Money) -> List<Money> { swap_changes(typed).map(change => typed + change) }

fn of(received: Amount, listed: [Amount]) -> List<Reading> {
  exact(received, fees_to_try(listed)) + mistyped(received, fees_to_try(listed))
}

test "neighboring digits are swapped, unless they're equal or a 0 would lead" {
  expect meant(123.45) == [123.54, 124.35, 132.45, 213.45]
  expect meant(111.11).is_empty()
  expect meant(105.55) == [150.55]
  expect meant(0.50) == [0.05, 5.00]
}

test "a swap in a typed amount is refused or suspected" (amount: Amount) {
  written = money.format(amount)
  text = each(written, written.replace(",", ""), written.replace(",", "").trim_suffix(".00"))
  digits = List.filled_by(text.size, at => at).filter(at => text[at].is_digit())
  for i in 1..digits.size {
    var keys = copy text.bytes
    keys.swap(digits[i - 1], digits[i])
    typed = money.parse(keys.utf8_lossy()) else continue
    expect typed == amount or meant(typed).has(amount)
  }
}

test "a swap in the amount that was sent is found behind its fee" {
  // The buyer owed 1,230.00 and sent 1,203.00, of which 1,178.00 arrived.
  reading = Reading { total: 1230, fee: 25, slip: :in_sent }
  expect of(1178, [25]).has(reading)
  expect reading.swap(1178) == Swap { typed: 1203, meant: 1230 }
}

test "a fee that's listed twice counts once" { expect of(100, [25, 25]) == of(100, [25]) }

fn expect_plain_readings(received: Amount, fees: [Amount]) {
  found = of(received, fees).map(reading => (reading.total, reading.fee, reading.slip is not none))
  expect found.sorted() == plain.totals(received, fees).keys().sorted()
}

test "gives each reading that swapping written digits does, once" (
  received: Amount,
  fees: [Amount],
) {
  expect_plain_readings(received, fees)
}

test "the smallest and largest amounts have their readings" {
  ends: List<Amount> = [0.01, 999_999_999_999_999.99]
  expect_plain_readings(each(ends), [each(ends)])
}
