"""What the scripts here share: writing a sale's files, and running the built program on them."""
import os
import re
import subprocess
from pathlib import Path


def written(cents):
    """An amount as the report shows it, such as 1,234.50."""
    return f"{cents // 100:,}.{cents % 100:02}"


def plain(cents):
    return written(cents).replace(",", "")


def quoted(cents):
    return f'"{written(cents)}"'


def number(text):
    """A count in the report, or an amount in cents. One that's missing is 0."""
    return int(re.sub("[,.]", "", text or "0"))


def write_csv(name, header, rows):
    Path(name).write_text("\n".join([header, *map(",".join, rows)]))


def write_sale(invoices, payments, fees, style=plain, has_references=False):
    """Writes the files invoices, payments and fees. An invoice is (id, buyer, lot, cents), and a
    payment is (id, buyer, cents) and perhaps a reference. `style` writes their amounts.
    """
    write_csv("invoices", "invoice,buyer,lot,amount",
              ((name, buyer, lot, style(cents)) for name, buyer, lot, cents in invoices))
    write_csv("payments", "payment,buyer,amount" + (",reference" if has_references else ""),
              ((name, buyer, style(cents), *rest) for name, buyer, cents, *rest in payments))
    write_csv("fees", "amount", ([plain(fee)] for fee in fees))


def command(*options):
    """The command line that runs $PROGRAM on the files that `write_sale` wrote."""
    return [os.environ["PROGRAM"], "invoices", "payments", "--fees", "fees", *options]


def report(*options):
    return subprocess.check_output(command(*options)).decode()
