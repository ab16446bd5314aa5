test "reads amounts with or without commas and cents" {
  expect parse(each("1234.50", "1234.5", "1,234.50")) == Money.units(123_450)
  expect parse("1,000,000") == Money.units(100_000_000)
  expect parse("0.05") == Money.units(5)
}

test "refuses whatever would need a guess" {
  expect parse(each("", ".", "1.", ".5", "1.005", "1.500", "12,50", "1,23.00", "0,100")) is none
  expect parse(each("-1", "+1", "1.-5", "1e3", "$5", "1 000", "1.234,50", "1.2.3")) is none
  expect parse(each("99999999999999999", "9999999999999999999", "99999999999999999999999")) is none
}

test "refuses a needless 0 in front" {
  expect parse(each("01234.50", "01,234.50", "00", "00.50", "01", "007")) is none
}

test "what is shown reads back" (amount: Amount) { expect parse(format(amount)) == amount }

expect format(1234567.8) == "1,234,567.80"

test "shows what the library does" (units: u64) {
  amount = Money.units(Int(units >> each(1, 20, 40, 54, 63)))
  expect format(amount) == amount.text().with_commas()
}

test "shows each number of digits" {
  amount = Money.units(Int(10).pow(each(0..=18)) - each(0, 1))
  expect format(amount) == amount.text().with_commas()
}

fn plain_parse(text: Str) -> Money? {
  (written, fraction) = text.cut('.')
  whole = try written.replace(",", "").parse_digits(10)
  if written != "{whole}" and written != whole.with_commas() { return none }

  cents = fraction else "00"
  if cents.size > 2 or cents.parse_digits(10) is none { return none }
  Money.read("{whole}.{cents}")
}

test "reads what the library does" (keys: List<u8>) {
  text = keys.first_items(9).map(key => "0012999,.- "[key % 11..][..1]).join("")
  expect parse(text) == plain_parse(text)
}

test "reads what the library does at the largest numbers" {
  text = "{each("92233720368547758", "92233720368547759")}{each("", ".0", ".07", ".08", ".1")}"
  expect parse(text) == plain_parse(text)
}

test "a total is written as an amount is" (cents: Size) {
  expect format_total(cents) == format(Money.units(cents))
}
