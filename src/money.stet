// Amounts of money, as people write them.

pub type Money = Decimal(2)

// The upper limit is only there so that no sum of amounts, or swap of its digits, overflows.
pub type Amount = Money where 0 < it < 1_000_000_000_000_000

// Reads a number such as 1234.5 or 1,234.50. Nothing is rounded or guessed: 12,50 is refused.
pub fn parse(text: Str) -> Money? {
  (written, fraction) = text.cut('.')
  digits = written.replace(",", "")
  whole = try Int.of(try digits.parse_digits(10))
  if written.has(',') and written != whole.with_commas() { return none }

  cents = fraction else "00"
  if cents.size > 2 or cents.parse_digits(10) is none { return none }
  Money.read("{whole}.{cents}")
}

pub fn format(amount: Money) -> Text { amount.text().with_commas() }
