// What a plain search counts. The claims on the real search are in these terms, and none of this
// is built into the program.
part proofs/model

import ./money { Amount }

// How many sets of `lots` invoices make `total`. A set either leaves out the first or takes it.
pub spec fn sets(cents: [Int], lots: Int, total: Int) -> Int {
  claim result >= 0

  if lots <= 0 { return Int(lots == 0 and total == 0) }
  if cents.size == 0 { return 0 }
  sets(cents[1..], lots, total) + sets(cents[1..], lots - 1, total - cents[0])
}

pub spec fn in_cents(amounts: [Amount]) -> [Int] { amounts.map(amount => amount.units) }
