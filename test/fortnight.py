#!/usr/bin/env python3
"""Runs a busy fortnight's books through the built program, $PROGRAM, and checks the whole report.

It leaves the files invoices, payments and fees in the working folder, for timing.
"""
import hashlib
import random
import time

from sale_files import report, write_sale

# The report from the sorted lists of src/combinations.stet, when they were the only search.
EXPECTED = "dc53f1bc3cac70b728841361b86b4bc3d661001462fe11893f3cf97d45c64e47"

FEES = [1000, 1500, 2500, 3000, 4000]
rng = random.Random(1)


def swapped(cents):
    digits = list(str(cents))
    at = rng.randrange(2, len(digits))
    digits[at - 1], digits[at] = digits[at], digits[at - 1]
    return int("".join(digits))


# The second buyer owes for half as many lots as the first, the third for a third, and so on.
shares = [1 / rank for rank in range(1, 61)]
invoices, payments = [], []
for rank, share in enumerate(shares, 1):
    buyer = f"Buyer {rank} Tea Ltd"
    owed = [rng.choice([20, 40, 60]) * rng.randint(52, 80) * rng.randint(150, 380)
            for _ in range(round(10_000 * share / sum(shares)))]
    invoices += [(buyer, cents) for cents in owed]
    while owed:
        lots = rng.randint(5, 8) if rng.random() < 1 / 12 else rng.randint(1, 4)
        cents, owed = sum(owed[:lots]), owed[lots:]
        if rng.random() < 0.55:
            cents -= rng.choice(FEES)
        if rng.random() < 0.02:
            cents = swapped(cents)
        payments.append(("" if rng.random() < 0.03 else buyer, cents, rng.choice(["", "SALE 2"])))

rng.shuffle(invoices)
rng.shuffle(payments)
write_sale([(f"INV{n:05}", buyer, f"02/{4000 + n}", cents)
            for n, (buyer, cents) in enumerate(invoices)],
           [(f"P{n}", *payment) for n, payment in enumerate(payments)], FEES, has_references=True)

start = time.monotonic()
text = report()
seconds = time.monotonic() - start

digest = hashlib.sha256(text.encode()).hexdigest()
assert digest == EXPECTED, f"the report has changed, and its digest is {digest}"
print(f"{len(invoices)} lots, {len(payments)} payments, {seconds:.3f} s")
