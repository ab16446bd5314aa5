// Lemmas about units, and about runs of equal amounts.
part of pair_table

// How many invoices the first `count` singles have.
pub spec fn rank_after(singles: [Single], count: Int) -> Int {
  if 0 < count <= singles.size { singles[count - 1].first + singles[count - 1].size } else { 0 }
}

// Each single is the next run of equal sums.
pub spec fn are_first_runs(singles: [Single], sums: [u32]) -> Bool {
  (every at, single in singles {
    single.first == rank_after(singles, at)
      and 0 < single.size <= sums.size - single.first
      and sums[single.first] == single.sum
      and every rank, sum in sums {
        if single.first <= rank < single.first + single.size { sum == single.sum }
      }
  })
    and every j in 0..singles.size {
      every i in 0..j { singles[i].sum < singles[j].sum }
    }
}

pub spec fn are_runs(singles: [Single], sums: [u32]) -> Bool {
  are_first_runs(singles, sums) and rank_after(singles, singles.size) == sums.size
}

// A sum over the invoices can be added up a run at a time.
pub proof fn sum_by_runs(
  singles: [Single],
  sums: [u32],
  term: fn(Int) -> Int,
  of_run: fn(Single) -> Int,
) {
  require are_runs(singles, sums)
  require every single in singles { of_run(single) == single.size * term(single.sum) }
  claim singles.sum(of_run) == numbers(sums).sum(term)

  all = numbers(sums)
  prove every n in 0..=singles.size {
    rank_after(singles, n) <= sums.size
      and singles[..n].sum(of_run) == all[..rank_after(singles, n)].sum(term)
  } by {
    if n > 0 {
      single = singles[n - 1]
      run = all[single.first..single.first + single.size]
      sum_bounds(run, term, term(single.sum), term(single.sum))
      sum_join(all[..single.first], run, term)
    }
  }
}

proof fn division_keeps_order(cents: [Int], unit: Int, dearest: Int) {
  require unit > 0, cents.sorted((a, b) => a < b)
  require every amount in cents { 0 < amount <= dearest and amount % unit == 0 }
  claim every amount in cents {
    0 < amount / unit <= dearest / unit and amount / unit * unit == amount
  }

  claim every j in 0..cents.size {
    every i in 0..j { cents[i] / unit <= cents[j] / unit }
  }
}

pub proof fn singles_are_counted(sums: [u32], total: Int) {
  claim sets(numbers(sums), 1, total) == sums.count(place => place == total)

  if sums.size > 0 { singles_are_counted(sums[1..], total) }
}

// A pair has two invoices from a run of equal ones, or one, or none.
proof fn pairs_of_run(amounts: [Int], first: Int, size: Int, amount: Int, total: Int) {
  require 0 <= first, 0 <= size <= amounts.size - first
  require every rank in first..first + size { amounts[rank] == amount }
  decreases size

  spec dearer = amounts[first + size..]
  claim sets(amounts[first..], 1, total - amount)
    == sets(dearer, 1, total - amount) + if total == 2 * amount { size } else { 0 }
  claim 2 * sets(amounts[first..], 2, total)
    == 2 * sets(dearer, 2, total)
      + 2 * size * sets(dearer, 1, total - amount)
      + if total == 2 * amount { size * (size - 1) } else { 0 }

  if size > 0 { pairs_of_run(amounts, first + 1, size - 1, amount, total) }
}
