#!/usr/bin/env python3
"""Runs a large sale through the built program, $PROGRAM, and audits the report.

Arguments, if any, are how many lots each buyer owes.
"""
import random
import re
import sys
import time
from collections import Counter

from sale_files import number, report, write_sale

FEES = [0, 1000, 2500, 4000]
sizes = [int(n) for n in sys.argv[1:]] or [1000, 1000] + [300] * 10 + [60] * 20 + [12] * 50
rng = random.Random(1)

# Every lot is paid for once, in a payment for one to four lots.
invoices, payments, paid_by = {}, {}, {}
for b, size in enumerate(sizes):
    owed = [f"I{b}-{n}" for n in range(size)]
    for invoice in owed:
        invoices[invoice] = (f"B{b}", rng.randint(1000, 3200) * rng.randint(150, 400))
    while owed:
        lots = [owed.pop() for _ in range(min(rng.randint(1, 4), len(owed)))]
        payment = f"P{len(payments)}"
        payments[payment] = (f"B{b}", sum(invoices[i][1] for i in lots) - rng.choice(FEES))
        paid_by.update((invoice, payment) for invoice in lots)

write_sale([(i, buyer, f"L{i}", cents) for i, (buyer, cents) in invoices.items()],
           [(p, buyer, cents) for p, (buyer, cents) in payments.items()], FEES)

start = time.monotonic()
release, hold, unexplained = report().split("\n\n")
seconds = time.monotonic() - start

# The true explanation is always among the candidates, so no other can be the only one.
assert unexplained == "UNEXPLAINED: 0 payments\n", unexplained
released = [(row[2], row[4]) for row in map(str.split, release.splitlines()[2:])]
held = set(re.findall(r"^(P\d+):", hold, re.M))
assert sorted(released) == sorted((i, p) for i, p in paid_by.items() if p not in held)
assert released or sys.argv[1:], "nothing was released"

# A plain search of the first buyer would take hours, so count its sets by inclusion and exclusion.
amounts = [cents for buyer, cents in invoices.values() if buyer == "B0"]
ones = Counter(amounts)
twos = Counter(a + b for a in amounts for b in amounts)


def count_sets(total):
    def same(times):
        return ones[total // times] if total % times == 0 else 0

    def repeating(times, rest):
        return sum(rest[total - times * a] for a in amounts)

    two_doubles = twos[total // 2] if total % 2 == 0 else 0
    any_four = sum(n * twos.get(total - pair, 0) for pair, n in twos.items())
    fours = any_four - 6 * repeating(2, twos) + 3 * two_doubles + 8 * repeating(3, ones) - 6 * same(4)
    threes = repeating(1, twos) - 3 * repeating(2, ones) + 2 * same(3)
    return ones[total] + (twos[total] - same(2)) // 2 + threes // 6 + fours // 24


counted = re.findall(r"^(P\d+): \S+ from B0\n  Competing explanations: (\S+) exact", hold, re.M)
assert counted or sys.argv[1:], "no explanations competed"
for payment, exact in counted[:8]:
    assert number(exact) == sum(count_sets(payments[payment][1] + fee) for fee in FEES), payment

print(f"{len(invoices)} lots, {len(payments)} payments, {len(held)} held, {seconds:.2f} s")
