// Amounts of money, as people write them.

pub type Money = Decimal(2)

// The upper limit is only there so that no sum of amounts, or swap of its digits, overflows.
pub type Amount = Money where 0 < it < 1_000_000_000_000_000

// Reads a number such as 1234.5 or 1,234.50. Nothing is rounded or guessed: 12,50 is refused.
pub fn parse(text: Str) -> Money? {
  // A 0 in front may be a swapped digit, as in 01500.00, so it's only read where it's needed.
  claim if result is some(amount) and text.starts_with("0") {
    amount < 1 and (text.size == 1 or text[1] == '.')
  }

  (written, fraction) = text.cut('.')
  if written.size > 1 and written[0] == '0' { return none }
  whole = if written.has(',') {
    number = try written.replace(",", "").parse_digits(10)
    if written != number.with_commas() { return none }
    number
  } else {
    try written.parse_digits(10)
  }

  places = fraction else "00"
  if places.size > 2 { return none }
  cents = (try places.parse_digits(10)) * if places.size == 1 { 10 } else { 1 }
  Money.units(try (try whole.checked_mul(100)).checked_add(cents))
}

// Writes a number such as 1,234.50.
pub fn format(amount: Money) -> Text {
  var text = ""
  add(edit text, amount)
  text
}

// Like `format`, for a sum of any number of amounts, which may be too large to be Money.
pub fn format_total(cents: i128) -> Text {
  require cents >= 0

  var text = "{cents / 100}.{Int(cents % 100).zero_pad(2)}"
  var at = text.size - "000.00".size
  while at > 0 {
    text.insert(at, ",")
    at -= 3
  }

  text
}

pub fn add(edit text: Text, amount: Money) {
  require amount >= 0

  // It's written from the right, with a comma in front of every three digits, and then trimmed.
  var written: [Ascii; 32] = ['.'; 32], start = 29, rest = u64(amount.units) / 100
  written[30] = digit(u64(amount.units) / 10)
  written[31] = digit(u64(amount.units))
  loop {
    group = rest % 1000
    rest /= 1000
    written[start - 1] = digit(group)
    written[start - 2] = digit(group / 10)
    written[start - 3] = digit(group / 100)
    if rest == 0 {
      start -= 1 + Int(group >= 10) + Int(group >= 100)
      break
    }

    start -= 4
    written[start] = ','
  }

  text.add(written[start..].as_str())
}

fn digit(number: u64) -> Ascii { Ascii('0' + u8(number % 10)) }
