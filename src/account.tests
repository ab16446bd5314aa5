import random
import sim
import tasks

type FewInvoices = Int where 1 <= it <= 24

table Spread | values: Int | unit: Int {
  many_equal | 5           | 5
  close      | 60          | 1
  in_twenty  | 150         | 20
  far_apart  | 3000        | 1
}

fn cents(units: Int) -> Amount { Amount(Money.units(units)) }

test "the table gives what the lists do, in the same order" (size: FewInvoices, spread: Spread) {
  amounts = List.filled_by(size, _ => cents((1 + Sim.below(spread.values)) * spread.unit))
  fees = readings.fees_to_try(List.filled_by(Sim.below(4), _ => cents(5 + 5 * Sim.below(12))))
  requests = List.filled_by(6, n => {
    owed = List.filled_by(1 + n, _ => sim.one_of(amounts).units).sum()
    received = cents(max(owed - sim.one_of(fees).units + sim.one_of([0, 0, 9, -180]), 1))
    Request { received, kinds: sim.one_of([kinds, Sim.below(kinds)]) }
  })

  invoices: List<Size> = List.filled_by(size, at => 3 * at)
  account = Account { invoices, amounts, fees, limit: sim.one_of([1, 10, 200]) }
  table = PairTable.of(amounts, 1 << 20) else panic("it fits")
  expect account.explain_by_table(table, requests)
    == account.explain_by_lists(Index.new(amounts), requests)
}

test "amounts that no table could hold are still searched" {
  amounts: List<Amount> = [0.01, 999_999_999_999_999.98]
  account = Account { invoices: [0, 1], amounts, fees: [0], limit: 10 }
  found = account.explain([Request { received: 999_999_999_999_999.99, kinds }])
  expect found[0].balanced == 1
}

type ManyInvoices = Int where 250 <= it <= 3000

test "a busy buyer keeps a table, with a few lots of up to 100,000.00" (
  size: ManyInvoices,
  seed: u32,
) {
  var rng = random.new(seed)
  var amounts = List.filled_by(size, _ => cents((1040 + rng.below(3761)) * (150 + rng.below(231))))
  for _ in 0..=rng.below(5) {
    amounts.push(cents(10_000_000 - rng.below(2) * rng.below(8_000_000)))
  }

  requests = List.filled_by(400, _ => {
    owed = List.filled_by(1 + rng.below(4), _ => amounts[rng.below(amounts.size)].units)
    Request { received: cents(owed.sum()), kinds }
  })

  invoices: List<Size> = List.filled_by(amounts.size, at => at)
  account = Account { invoices, amounts, fees: [0, 10, 15, 25, 30, 40], limit: 10 }
  expect account.max_table_size(requests) > 2 * 10_000_000
}

fn exact_count(amounts: [Amount], received: Amount) -> Size {
  invoices: List<Size> = List.filled_by(amounts.size, at => at)
  account = Account { invoices, amounts, fees: [0], limit: 1 }
  account.explain([Request { received, kinds }])[0].balanced
}

test "128 or 255 pairs with one sum don't overflow a byte" {
  expect exact_count(List.filled(8, Amount(1000)) + List.filled(16, Amount(1700)), 6100) == 4480
  expect exact_count(List.filled(15, Amount(1000)) + List.filled(17, Amount(1700)), 4700) == 7735
}

test "a set that doesn't add up is never listed" {
  sim.allow_panics(1)
  amounts: List<Amount> = [11, 77]
  account = Account { invoices: [0, 1], amounts, fees: [0], limit: 1 }
  reading = Reading { total: 77, fee: 0 }
  expect account.explanation([1], reading).invoices() == [1]
  expect tasks.isolated(() => account.explanation([0], reading)) fails _
}

// The limit for a buyer whose lots cost 5,000.00, and whose payments are all of one amount.
fn table_limit(lots: Size, payments: Size, received: Amount, fee_count: Size) -> u32 {
  invoices: List<Size> = List.filled_by(lots, at => at)
  amounts = List.filled(lots, Amount(5000))
  fees = List.filled_by(fee_count + 1, n => Money.units(250 * n))
  account = Account { invoices, amounts, fees, limit: 10 }
  account.max_table_size(List.filled(payments, Request { received, kinds }))
}

test "a cheap table grows with the pairs and the first payments, as far as its memory allows" {
  expect table_limit(lots: 10, payments: 1, received: 5000, fee_count: 0) == 6125
  expect table_limit(lots: 10, payments: each(16, 17), received: 5000, fee_count: 0) == 98_000
  expect table_limit(lots: 200, payments: 16, received: 5000, fee_count: 0) == 4_194_304
  expect table_limit(lots: 2000, payments: 1, received: 5000, fee_count: 0) == 7_996_000
  expect table_limit(lots: 20_000, payments: 1, received: 5000, fee_count: 0) == 268_435_456
}

test "a longer table has to save steps, on payments that four lots could make" {
  expect table_limit(lots: 200, payments: 100, received: 20_000, fee_count: 9) == 11_705_696
  expect table_limit(lots: 200, payments: 100, received: 20_000.01, fee_count: 9) == 4_194_304
  expect table_limit(lots: 200, payments: 1000, received: 20_000, fee_count: 9) == 33_554_432
}
