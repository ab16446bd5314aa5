// Ledgers for tests.
import random
import sim
import ./label { Label }
import ./ledger { Buyer, Invoice, Ledger, Payment }
import ./money { Amount, Money }
import ./readings { Reading }
import ./search { Explanation }

// Each invoice and payment is a buyer and an amount. A payment's buyer may be "".
pub fn ledger_of(
  invoices: [(Str, Amount)],
  payments: [(Str, Amount)],
  fees: [Amount] = [],
) -> Ledger {
  var books = Ledger { invoices: [], payments: [], fees }
  for at, (name, amount) in invoices {
    books.invoices.push(Invoice {
      id: Label("I{at}"),
      buyer: Buyer.named(name),
      lot: Label("L{at}"),
      amount,
    })
  }

  for at, (name, amount) in payments {
    buyer: Frozen<Buyer>? = if name.is_empty() { none } else { Buyer.named(name) }
    books.payments.push(Payment { id: Label("P{at}"), buyer, amount })
  }

  books
}

pub fn explanation_of(invoices: [Size], reading: Reading) -> Explanation {
  Explanation(invoices.size, at => invoices[at], reading)
}

pub fn positions(explanation: Explanation) -> List<Size> {
  explanation.invoices().map(at => Size(at))
}

// The narrower the range of prices, the more explanations compete.
pub table Prices | range: Int {
  narrow         | 30
  middling       | 1000
  wide           | 1_000_000
}

fn any_amount(range: Int) -> Amount { Amount(Money.units(1 + Sim.below(range))) }

// Each payment is for up to five invoices, which may repeat or be another buyer's. It may be short
// by a fee, or out by a multiple of 9, as it would be if digits were swapped.
pub fn any_ledger(prices: Prices) -> Ledger {
  names: List<Str> = ["ann", "ANN", "bo", ""]
  fees = List.filled_by(Sim.below(3), _ => any_amount(20))
  invoices = List.filled_by(1 + Sim.below(10), _ => (names[Sim.below(3)], any_amount(prices.range)))
  var payments = List<(Str, Amount)>()
  for _ in 0..Sim.below(7) {
    var cents = sim.one_of([0, 0, 0, 0, 9, -18, 90])
    for _ in 0..sim.one_of([1, 1, 2, 2, 3, 4, 5]) { cents += sim.one_of(invoices).1.units }
    if fees.get(Sim.below(3)) is some(fee) { cents -= fee.units }
    if Amount.of(Money.units(cents)) is some(amount) {
      payments.push((names[Sim.below(4)], amount))
    }
  }

  ledger_of(invoices, payments, fees)
}

// What a buyer's lots are like. Each kind takes the search down another of its paths. A lot costs
// `unit` times a number from `least` on, of which there are `values`.
pub table Trade | max_lots: Int | least: Int | values: Int | unit: Int {
  few           | 6             | 1          | 5000        | 1
  sparse        | 30            | 2000       | 8000        | 20
  crowded       | 90            | 100        | 1500        | 5
  dense         | 400           | 1          | 300         | 1
  many_equal    | 300           | 3          | 6           | 100
  all_equal     | 300           | 12         | 1           | 100
  far_apart     | 30            | 1          | 1 << 40     | 1
  same_tags     | 30            | 1          | 100_000     | 1 << 16
}

// A sale with up to 14 buyers, of whom the first is of this kind. The payments are made as in
// `any_ledger`, but each from one buyer's lots.
pub fn any_sale(first: Trade, seed: Int) -> Ledger {
  var rng = random.new(seed), invoices = List<(Text, Amount)>(), payments = List<(Text, Amount)>()
  fee_unit = [1, 100][rng.below(2)]
  fees: List<Amount> =
    List.filled_by(rng.below(5), _ => Amount(Money.units(fee_unit * (1 + rng.below(40)))))
  for buyer in 0..1 + rng.below(14) {
    trade = if buyer == 0 {
      first
    } else if buyer < 3 {
      Trade.all[rng.below(Trade.all.size)]
    } else {
      Trade.few
    }

    owed = List.filled_by(1 + rng.below(trade.max_lots), _ => {
      trade.unit * (trade.least + rng.below(trade.values))
    })

    for cents in owed { invoices.push(("buyer {buyer}", Amount(Money.units(cents)))) }
    for _ in 0..rng.below(3 + min(owed.size, 16)) {
      var cents = [0, 0, 0, 0, 9, -180, 900][rng.below(7)]
      for _ in 0..=rng.below(5) { cents += owed[rng.below(owed.size)] }
      if fees.get(rng.below(5)) is some(fee) { cents -= fee.units }
      amount = Amount.of(Money.units(cents)) else continue
      payments.push((if rng.below(8) == 0 { "" } else { "BUYER {buyer}" }, amount))
    }
  }

  rng.shuffle(edit invoices)
  rng.shuffle(edit payments)
  ledger_of(invoices.map(row => (row.0[..], row.1)), payments.map(row => (row.0[..], row.1)), fees)
}
