#!/usr/bin/env python3
"""Runs sales through the built program, $PROGRAM, over several days, with a record, choices and
stops. It checks each day's report and record against audit.py's model, and then races real processes.
"""
import csv
import os
import random
import subprocess
from pathlib import Path

import audit
from audit import Invoice, Payment
from sale_files import write_csv


def check_day(invoices, payments, fees, choices, settled, stopped=()):
    """`choices` and `settled` map payments to their lots. Returns what's released today."""
    write_csv("stop", "reason,lot", (("wet", f" l{i.id}") for i in stopped))
    rows = [(i.id, p.id.lower()) for p, lots in choices.items() for i in lots]
    random.Random(len(rows)).shuffle(rows)
    write_csv("choices", "invoice,payment", rows)
    before = Path("record").read_text()
    report = audit.run_program(invoices, payments, fees, *(["--stop", "stop"] if stopped else []),
                               "--record", "record", "--choices", "choices", "--save")
    release_list, held_list, unexplained_list, summary = report.split("\n\n")

    taken = {i for lots in [*choices.values(), *settled.values()] for i in lots}
    model = audit.Model([i for i in invoices if i not in taken],
                        [p for p in payments if p not in choices and p not in settled], fees)
    lots_of = {**choices, **{p: model.only[p] for p in model.released}}
    paid = {p: lots_of[p] for p in payments if p in lots_of and p not in settled}
    has_no_stop = set(stopped).isdisjoint
    released = {p: lots for p, lots in paid.items() if has_no_stop(lots)}
    if kept_back := [f"L{i.id} ({p.id})" for p in paid if p not in released for i in paid[p]]:
        release_list, last_line = release_list.rsplit("\n", 1)
        assert last_line == f"Paid for but kept back: {', '.join(kept_back)}", last_line

    if chosen := [p.id for p in released if p in choices]:
        release_list, last_line = release_list.rsplit("\n", 1)
        assert last_line == f"Chosen by the clerk: {', '.join(chosen)}", last_line

    rows = audit.release_rows(released.items())
    audit.check_release_list(rows, release_list)
    audit.check_held_list(model, held_list)
    audit.check_unexplained_list(model, unexplained_list)
    count = audit.title("RECORD", sum(map(len, settled.values())), "lot")
    assert summary == f"{count} before, {len(rows):,} added\n", summary

    after = Path("record").read_text()
    assert after.startswith(before)
    added = list(csv.DictReader(after.splitlines()))[max(before.count("\n") - 1, 0):]
    columns = ["buyer", "lot", "invoice", "amount", "payment", "received", "fee"]
    assert ([[row[name] for name in columns if row[name]] for row in added]
            == [[cell.replace(",", "") for cell in row] for row in rows])
    return released


def check_sale(rng, stopped_share):
    """More payments come each day. Most settled rows are left in the files, as are all choices.
    Each day's stops replace the last day's, and may repeat a lot.
    """
    invoices, to_come, fees = audit.make_sale(rng)
    payments, choices, settled = [], {}, {}
    Path("record").write_text("")
    for day in range(3):
        paid = {i for lots in settled.values() for i in lots}
        invoices = [i for i in invoices if i not in paid or rng.random() < 0.7]
        payments = [p for p in payments if p not in settled or rng.random() < 0.7] + to_come[day::3]
        taken = paid.union(*choices.values())
        for buyer in rng.sample(sorted({i.buyer for i in invoices}), 6):
            lots = [i for i in invoices if i.buyer == buyer and i not in taken and rng.random() < 0.6]
            cents = sum(i.cents for i in lots[:7]) - rng.choice(sorted(fees))
            if cents > 0:
                payment = Payment(f"C{day}{buyer}", rng.choice([buyer, ""]), cents)
                payments.insert(rng.randrange(len(payments)), payment)
                choices[payment] = lots[:7]

        unsettled = [i for i in invoices if i not in paid]
        stopped = rng.choices(unsettled, k=int(stopped_share * len(unsettled)))
        settled.update(check_day(invoices, payments, fees, choices, settled, stopped))

    assert len(settled) > len(choices) > 0, "the sale lacks a kind of release"


def check_large_sale():
    """One choice has 20,000 lots, and 10,000 more have two each."""
    invoices = [Invoice(f"I{n}", "B", 100_000 + n) for n in range(40_000)]
    groups = [invoices[:20_000]] + [invoices[at:at + 2] for at in range(20_000, 40_000, 2)]
    choices = {Payment(f"P{n}", "B", sum(i.cents for i in lots)): lots
               for n, lots in enumerate(groups)}
    Path("record").write_text("")
    assert check_day(invoices, list(choices), {0}, choices, {}, invoices[19_999::2]) == {}
    assert check_day(invoices, list(choices), {0}, choices, {}) == choices
    assert check_day(invoices, list(choices), {0}, choices, choices) == {}


def check_race():
    """Eight runs each pay for a lot of their own and for lot 0. Half use a link to the record."""
    Path("record").write_text("")
    Path("invoices").write_text("invoice,buyer,lot,amount\n"
                                + "".join(f"I{n},B{n},{n},11\n" for n in range(9)))
    for n in range(1, 9):
        Path(f"payments{n}").write_text(f"payment,buyer,amount\nP{n},B{n},11\nQ{n},B0,11\n")

    runs = [subprocess.Popen([os.environ["PROGRAM"], "invoices", f"payments{n}", "--save",
                              "--record", ["record", "link"][n % 2]],
                             stdout=subprocess.PIPE, text=True) for n in range(1, 9)]
    tables = [run.communicate()[0].split("\n\n")[0].splitlines()[2:] for run in runs]
    assert [run.returncode for run in runs] == [0] * 8
    printed = sorted((row[1], row[4]) for table in tables for row in map(str.split, table))
    saved = csv.DictReader(Path("record").read_text().splitlines())
    assert printed == sorted((row["lot"], row["payment"]) for row in saved), printed
    assert [lot for lot, _ in printed] == list("012345678"), printed


for seed in range(5):
    check_sale(random.Random(seed), stopped_share=0)
    check_sale(random.Random(seed), stopped_share=0.2)

check_large_sale()
os.symlink("record", "link")
for _ in range(20):
    check_race()
