// Ledgers for tests.
import sim
import ./label { Label }
import ./ledger { Buyer, Invoice, Ledger, Payment }
import ./money { Amount, Money }
import ./readings { Reading }
import ./search { Explanation }

// Each invoice and payment is a buyer and an amount. A payment's buyer may be "".
pub fn ledger_of(
  invoices: [(Str, Amount)],
  payments: [(Str, Amount)],
  fees: [Amount] = [],
) -> Ledger {
  var books = Ledger { invoices: [], payments: [], fees }
  for at, (name, amount) in invoices {
    books.invoices.push(Invoice {
      id: Label("I{at}"),
      buyer: Buyer.named(name),
      lot: Label("L{at}"),
      amount,
    })
  }

  for at, (name, amount) in payments {
    buyer: Frozen<Buyer>? = if name.is_empty() { none } else { Buyer.named(name) }
    books.payments.push(Payment { id: Label("P{at}"), buyer, amount })
  }

  books
}

pub fn explanation_of(invoices: [Size], reading: Reading) -> Explanation {
  Explanation(invoices.size, at => invoices[at], reading)
}

pub fn positions(explanation: Explanation) -> List<Size> {
  explanation.invoices().map(at => Size(at))
}

// The narrower the range of prices, the more explanations compete.
pub table Prices | range: Int {
  narrow         | 30
  middling       | 1000
  wide           | 1_000_000
}

fn any_amount(range: Int) -> Amount { Amount(Money.units(1 + Sim.below(range))) }

// Each payment is for up to five invoices, which may repeat or be another buyer's. It may be short
// by a fee, or out by a multiple of 9, as it would be if digits were swapped.
pub fn any_ledger(prices: Prices) -> Ledger {
  names: List<Str> = ["ann", "ANN", "bo", ""]
  fees = List.filled_by(Sim.below(3), _ => any_amount(20))
  invoices = List.filled_by(1 + Sim.below(10), _ => (names[Sim.below(3)], any_amount(prices.range)))
  var payments = List<(Str, Amount)>()
  for _ in 0..Sim.below(7) {
    var cents = sim.one_of([0, 0, 0, 0, 9, -18, 90])
    for _ in 0..sim.one_of([1, 1, 2, 2, 3, 4, 5]) { cents += sim.one_of(invoices).1.units }
    if fees.get(Sim.below(3)) is some(fee) { cents -= fee.units }
    if Amount.of(Money.units(cents)) is some(amount) {
      payments.push((names[Sim.below(4)], amount))
    }
  }

  ledger_of(invoices, payments, fees)
}
