#!/usr/bin/env python3
"""Checks that a few dear lots don't make the built program, $PROGRAM, much slower on a sale of
10,000 lots. It goes by processor time, so a busy machine doesn't matter.
"""
import hashlib
import os
import random
import resource
import signal
import subprocess
import sys
from pathlib import Path

from sale_files import command, quoted, write_sale


def any_weight(rng):
    return rng.randint(1040, 4800)


def twenties_of_bags(rng):
    return rng.choice([20, 40, 60]) * rng.randint(52, 80)


def draw_sale(sizes, weight, fee_count, dear):
    """Writes a sale. Each buyer has one of `sizes` lots, among which are the `dear` ones. A payment
    is for three lots, and one in ten names no buyer.
    """
    rng, fees = random.Random(1), [250 * n for n in range(1, fee_count + 1)]
    invoices, payments = [], []
    for b, size in enumerate(sizes):
        owed = [weight(rng) * rng.randint(150, 380) for _ in range(size - len(dear))] + dear
        invoices += [(f"A{b}-{n}", f"B{b}", f"{b}/{n}", cents) for n, cents in enumerate(owed)]
        for n in range(0, size - 2, 3):
            paid = sum(owed[n:n + 3]) - rng.choice(fees or [0])
            payments.append((f"P{b}-{n}", f"B{b}" if n % 30 else "", paid))

    write_sale(invoices, payments, fees, quoted)


def timed_run(max_seconds):
    """Returns the report, and the seconds that it took on all cores together."""
    def set_limits():
        resource.setrlimit(resource.RLIMIT_CORE, (0, 0))
        resource.setrlimit(resource.RLIMIT_CPU, (max_seconds, max_seconds + 1))

    before = os.times()
    run = subprocess.run(command(), stdout=subprocess.PIPE, preexec_fn=set_limits)
    after = os.times()
    assert run.returncode != -signal.SIGXCPU, f"it took over {max_seconds} s of processor time"
    assert run.returncode == 0 and run.stdout.endswith(b"\nUNEXPLAINED: 0 payments\n")
    return run.stdout, (after.children_user + after.children_system
                        - before.children_user - before.children_system)


def check_sale(sizes, weight, fee_count, dear):
    """Times the sale without its dear lots and with them, and returns its report's digest."""
    print(f"{len(sizes)} buyers, {weight.__name__}, {fee_count} fees, dear lots {dear}", flush=True)
    draw_sale(sizes, weight, fee_count, [])
    _, usual = timed_run(120)
    draw_sale(sizes, weight, fee_count, dear)
    report, _ = timed_run(round(3 * usual) + 20)
    return hashlib.sha256(report).hexdigest()[:32]


# As in fortnight.py, the second buyer has half as many lots as the first, and so on.
UNEVEN = [2137 // rank for rank in range(1, 61)]

# This sale takes 0.1 s. Without --thorough or --optimized, the ones below would take half an hour.
draw_sale(UNEVEN, twenties_of_bags, 5, [])
if "SKIP_FILE" in os.environ and (seconds := timed_run(120)[1]) > 1.5:
    Path(os.environ["SKIP_FILE"]).write_text(
        f"an ordinary sale took {seconds:.1f} s, so this build isn't optimized: use --thorough")
    sys.exit()

# These reports are from the sorted lists of src/combinations.stet, which take minutes.
for sale, expected in [
    (([1000] * 10, any_weight, 20, [2_097_163]), "fb4bea9548eb8701c74cd72f2c16c584"),
    ((UNEVEN, twenties_of_bags, 5, [5_000_001]), "765f7bc765cd89d6953b3ab5f0776a04"),
]:
    digest = check_sale(*sale)
    assert digest == expected, f"the report has changed, and its digest is {digest}"

# However the lots are shared out, each buyer may have a few that cost up to 100,000.00.
rng = random.Random(1)
for sizes in [UNEVEN] + [[10_000 // buyers] * buyers for buyers in (1, 4, 16, 36, 60, 150)]:
    dearest = rng.choice([rng.randint(2_000_000, 10_000_000), 10_000_000])
    dear = [rng.randint(2_000_000, dearest) for _ in range(rng.randint(0, 4))] + [dearest]
    check_sale(sizes, rng.choice([any_weight, twenties_of_bags]), rng.choice([0, 5, 20]), dear)
