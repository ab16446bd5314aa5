// Why the jobs' counts add up to the plan's, in whatever order they finish.
part of search

spec fn Candidates.count(self, is_mistyped: Bool) -> Int {
  if is_mistyped { @mistyped } else { @balanced }
}

spec fn finished_share(
  plan: Plan,
  is_finished: [Bool],
  debtor: Int,
  payment: Int,
  is_mistyped: Bool,
) -> Int {
  if is_finished.get(debtor) == true { plan.share(debtor, payment, is_mistyped) } else { 0 }
}

spec fn finished_shares(plan: Plan, is_finished: [Bool], payment: Int, is_mistyped: Bool) -> Int {
  range_list(0, plan.debtors.size)
    .sum(debtor => finished_share(plan, is_finished, debtor, payment, is_mistyped))
}

// Each payment's counts are those of the debtors that have been searched.
spec fn has_shares(all: [Candidates], plan: Plan, is_finished: [Bool]) -> Bool {
  all.size == plan.received.size
    and is_finished.size == plan.debtors.size
    and every at, candidates in all {
      candidates.balanced == finished_shares(plan, is_finished, at, false)
        and candidates.mistyped == finished_shares(plan, is_finished, at, true)
    }
}

// What the first `count` of a job's results add to this payment.
spec fn gain(
  payments: [Size],
  found: [Candidates],
  count: Int,
  payment: Int,
  is_mistyped: Bool,
) -> Int {
  if not 0 < count <= min(payments.size, found.size) { return 0 }
  gain(payments, found, count - 1, payment, is_mistyped)
    + if payments[count - 1] == payment { found[count - 1].count(is_mistyped) } else { 0 }
}

spec fn has_merged(
  all: [Candidates],
  before: [Candidates],
  payments: [Size],
  found: [Candidates],
  count: Int,
) -> Bool {
  all.size == before.size and every at, candidates in all {
    candidates.balanced == before[at].balanced + gain(payments, found, count, at, false)
      and candidates.mistyped == before[at].mistyped + gain(payments, found, count, at, true)
  }
}

spec fn is_planned(plan: Plan, job: Job, found: [Candidates]) -> Bool {
  job.debtor < plan.debtors.size
    and job.requests.size == plan.asked(job.debtor).size
    and (every i, at in plan.asked(job.debtor) {
      plan.received.get(at) == job.requests[i].received
    })
    and account.have_plain_counts(
      found,
      job.requests,
      model.in_cents(plan.debtors[job.debtor].amounts),
      plan.fees,
    )
}

proof fn gain_is_share(plan: Plan, job: Job, found: [Candidates], at: Int, is_mistyped: Bool) {
  require is_planned(plan, job, found), 0 <= at < plan.received.size

  spec payments = plan.asked(job.debtor)
  claim gain(payments, found, payments.size, at, is_mistyped)
    == plan.share(job.debtor, at, is_mistyped)
}

proof fn one_more_debtor(
  all: [Candidates],
  before: [Candidates],
  plan: Plan,
  is_finished: [Bool],
  job: Job,
  found: [Candidates],
) {
  require has_shares(before, plan, is_finished),
    is_planned(plan, job, found),
    not is_finished[job.debtor]
  require has_merged(all, before, plan.asked(job.debtor), found, found.size)

  spec now = is_finished.with_item_at(job.debtor, true)
  claim has_shares(all, plan, now)

  prove every at in 0..all.size {
    every is_mistyped: Bool {
      finished_shares(plan, now, at, is_mistyped)
        == finished_shares(plan, is_finished, at, is_mistyped)
          + gain(plan.asked(job.debtor), found, found.size, at, is_mistyped)
    }
  } by {
    gain_is_share(plan, job, found, at, is_mistyped)
    sum_differs_at(
      range_list(0, plan.debtors.size),
      job.debtor,
      debtor => finished_share(plan, now, debtor, at, is_mistyped),
      debtor => finished_share(plan, is_finished, debtor, at, is_mistyped),
    )
  }
}

proof fn none_is_left(plan: Plan, is_finished: [Bool], at: Int, is_mistyped: Bool) {
  require is_finished.size == plan.debtors.size
  require every debtor in 0..is_finished.size {
    is_finished[debtor] or plan.asked(debtor).size == 0
  }

  claim finished_shares(plan, is_finished, at, is_mistyped) == plan.all_shares(at, is_mistyped)
}
