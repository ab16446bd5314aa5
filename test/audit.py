#!/usr/bin/env python3
"""Runs varied sales through the built program, $PROGRAM, and checks each line of their reports
against a plain model. Unlike a test in src/, this has real threads and vector instructions.

An argument, if any, is how many sales to try.
"""
import random
import re
import sys
from collections import Counter, namedtuple
from itertools import combinations

from sale_files import number, quoted, report, write_sale, written

Invoice = namedtuple("Invoice", "id buyer cents")
Payment = namedtuple("Payment", "id buyer cents")

# The most lots that a buyer of each kind has, and the prices that they're drawn from.
TRADES = [
    (36, range(150_000, 1_300_000)),
    (36, range(160_000, 900_000, 20)),
    (90, range(10_000, 200_000, 100)),
    (400, range(1, 300)),
    (300, range(100_000, 250_000, 70_000)),
    (24, range(1, 10**16)),
]
SMALL_TRADE = (9, range(160_000, 900_000, 20))


def swaps(cents):
    digits = f"{cents:03}"
    others = {digits[:at] + digits[at + 1] + digits[at] + digits[at + 2:]
              for at in range(len(digits) - 1)}
    return {int(other) for other in others - {digits} if other == f"{int(other):03}"}


def make_sale(rng):
    fees = {0, *rng.sample([9, 18, 900, 1000, 2500, 2505, 4000], rng.randint(0, 4))}
    invoices, payments = [], []
    for b, (most, prices) in enumerate(rng.sample(TRADES, 4) + [SMALL_TRADE] * 30):
        owed = rng.choices(prices, k=rng.randint(most // 3, most))
        invoices += [Invoice(f"I{b}-{n}", f"B{b}", cents) for n, cents in enumerate(owed)]
        for n in range(rng.randint(0, min(len(owed) // 2, 20))):
            lots = rng.sample(owed, min(rng.randint(1, 5), len(owed)))
            cents = max(sum(lots) - rng.choice(sorted(fees)), 1)
            if rng.random() < 0.15:
                cents = rng.choice(sorted(swaps(cents) | {cents}))
            payments.append(Payment(f"P{b}-{n}", "" if rng.random() < 0.1 else f"B{b}", cents))

    rng.shuffle(invoices)
    rng.shuffle(payments)
    return invoices, payments, fees


def run_program(invoices, payments, fees, *options):
    write_sale([(i.id, i.buyer, f"L{i.id}", i.cents) for i in invoices], payments, fees, quoted)
    return report(*options)


def tally(owed):
    """Says how many sets of 0 to 4 lots make each total."""
    by_lots = [Counter({0: 1})] + [Counter() for _ in range(4)]
    for invoice in owed:
        for lots in (4, 3, 2, 1):
            for total, count in by_lots[lots - 1].items():
                by_lots[lots][total + invoice.cents] += count
    return by_lots


class Model:
    def __init__(self, invoices, payments, fees):
        self.invoices, self.payments, self.fees = {i.id: i for i in invoices}, payments, fees
        self.owed = {}
        for invoice in invoices:
            self.owed.setdefault(invoice.buyer, []).append(invoice)
        self.tallies = {buyer: tally(owed) for buyer, owed in self.owed.items()}
        self.kinds = {p: self.count_by_kind(p) for p in payments}
        self.only = {p: self.exact_match(p) for p in payments if self.counts(p) == (1, 0)}
        self.released = [p for p in self.only if p.buyer and not self.rivals(p)]
        self.settled_by = {i: p for p in self.released for i in self.only[p]}

    def buyers(self, payment):
        return [buyer for buyer in self.owed if payment.buyer in (buyer, "")]

    def count_by_kind(self, payment):
        """Counts explanations by whether digits were swapped, and by their number of lots."""
        kinds = Counter()
        for fee in self.fees:
            sent = payment.cents + fee
            for total in {sent} | swaps(sent) | {meant + fee for meant in swaps(payment.cents)}:
                for buyer in self.buyers(payment):
                    for lots in (1, 2, 3, 4):
                        kinds[total != sent, lots] += self.tallies[buyer][lots][total]
        return kinds

    def counts(self, payment):
        return tuple(sum(self.kinds[payment][is_swapped, lots] for lots in (1, 2, 3, 4))
                     for is_swapped in (False, True))

    def exact_match(self, payment):
        return next(lots for size in (1, 2, 3, 4) for buyer in self.buyers(payment)
                    if any(self.tallies[buyer][size][payment.cents + fee] for fee in self.fees)
                    for lots in combinations(self.owed[buyer], size)
                    if sum(i.cents for i in lots) - payment.cents in self.fees)

    def rivals(self, payment):
        return [other for other, lots in self.only.items()
                if other != payment and set(lots) & set(self.only[payment])]

    def reasons(self, payment):
        """Returns what a held payment may be told. Any of its rivals may be named."""
        exact, swapped = self.counts(payment)
        if exact == 0:
            return ["Suspected typing error: it fits only if two digits were swapped."]
        if exact + swapped > 1:
            return [f"Competing explanations: {exact:,} exact, {swapped:,} with swapped digits."]
        if not payment.buyer:
            return ["It fits one set of lots, but nothing says who paid."]
        return [f"Contested: {p.id} also pays for a lot here." for p in self.rivals(payment)]


def title(name, count, noun):
    return f"{name}: {count:,} {noun}{'' if count == 1 else 's'}"


def heading(payment):
    return f"{payment.id}: {written(payment.cents)}" + (payment.buyer and f" from {payment.buyer}")


def release_rows(paid):
    """`paid` has each payment that releases tea, with its lots."""
    rows = []
    for payment, lots in paid:
        money = [written(payment.cents), written(sum(i.cents for i in lots) - payment.cents)]
        for invoice in lots:
            rows.append([invoice.buyer, f"L{invoice.id}", invoice.id, written(invoice.cents),
                         payment.id, *(money if invoice == lots[0] else [])])
    return rows


def check_release_list(rows, text):
    lines = text.splitlines()
    assert lines[0] == title("RELEASE", len(rows), "lot"), lines[0]
    assert [line.split() for line in lines[2:]] == rows


def check_explanation(model, payment, line):
    """Checks that a line's explanation is real, and returns its kind, lots and fee."""
    lots = [model.invoices[name] for name in re.findall(r"(\S+) \(lot", line)]
    ending = re.search(r"(?:, less fee (\S+))?(?:, if (\S+) was typed for (\S+))?$", line)
    fee, typed, meant = map(number, ending.groups())
    total, buyer = sum(i.cents for i in lots), payment.buyer or lots[0].buyer
    assert len(set(lots)) == len(lots) and {i.buyer for i in lots} == {buyer}, line
    assert fee in model.fees and total == payment.cents + fee + meant - typed, line
    assert not typed or (typed - payment.cents in (0, fee) and meant in swaps(typed)), line

    def shown(invoice):
        settler = model.settled_by.get(invoice)
        return f"{invoice.id} (lot L{invoice.id}{f', settled by {settler.id}' if settler else ''})"

    owner = "" if payment.buyer else f"{buyer}: "
    assert line == f"  - {owner}{' + '.join(map(shown, lots))} = {written(total)}{ending[0]}", line
    return (typed > 0, len(lots)), frozenset(lots), fee


def check_held_list(model, text):
    held = [p for p in model.payments if any(model.counts(p)) and p not in model.released]
    first, *entries = re.split(r"\n(?! )", text)
    assert first == title("HOLD", len(held), "payment") and len(entries) == len(held), first
    for payment, entry in zip(held, entries):
        top, reason, *rest = entry.splitlines()
        assert top == heading(payment) and reason.strip() in model.reasons(payment), entry

        listed = [check_explanation(model, payment, line) for line in rest[:10]]
        simplest = [kind for kind, count in sorted(model.kinds[payment].items())
                    for _ in range(min(count, 10))][:10]
        assert [kind for kind, _, _ in listed] == simplest and len(set(listed)) == len(listed), entry
        more = sum(model.counts(payment)) - len(listed)
        assert rest[10:] == ([f"  and {more:,} more (see --show)"] if more else []), entry


def check_unexplained_list(model, text):
    left = [p for p in model.payments if not any(model.counts(p))]
    lines = [title("UNEXPLAINED", len(left), "payment")]
    for payment in left:
        lines.append(heading(payment))
        if payment.buyer and payment.buyer not in model.owed:
            lines.append("  No unpaid invoice is in this name.")
    assert text.splitlines() == lines


if __name__ == "__main__":
    sales, releases = int(sys.argv[1]) if sys.argv[1:] else 20, 0
    for seed in range(sales):
        print(f"sale {seed}")
        sale = make_sale(random.Random(seed))
        release_list, held_list, unexplained_list = run_program(*sale).split("\n\n")
        model = Model(*sale)
        check_release_list(release_rows((p, model.only[p]) for p in model.released), release_list)
        check_held_list(model, held_list)
        check_unexplained_list(model, unexplained_list)
        releases += len(model.released)

    assert releases > sales, "hardly anything was released"
