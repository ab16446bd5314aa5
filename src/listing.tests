import sim
import ./combinations { Index }
import ./money { Amount, Money }

type FewInvoices = Int where 1 <= it <= 18

table Spread | values: Int | unit: Int {
  all_equal  | 1           | 100
  many_equal | 5           | 1
  close      | 200         | 3
  far_apart  | 3000        | 1
  largest    | 99          | 1_000_000_000_000_000
}

test "lists what the sorted lists do, in the same order" (size: FewInvoices, spread: Spread) {
  cents = List.filled_by(size, _ => (1 + Sim.below(spread.values)) * spread.unit)
  amounts: List<Amount> = cents.map(amount => Amount(Money.units(amount)))
  lister = Lister.new(PairTable.of(amounts, 1 << 20) else panic("it fits"))
  index = Index.new(amounts)
  limit = sim.one_of([1, 3, 1 << 40])
  for count in 0..=5 {
    sum = cents.first_items(count).sum()
    for total in [sum, sum + 1, sum * 2] {
      for lots in 1..=4 {
        var listed = List<List<Size>>()
        is_finished = lister.each_set(total, lots, set => {
          listed.push(set.sorted())
          listed.size < limit
        })

        expect listed == index.find(Money.units(total), lots, limit).listed
        expect is_finished == (listed.size < limit)
      }
    }
  }
}
