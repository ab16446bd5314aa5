# Reviews
Both bugs below have since been fixed. The owner has also settled the questions on a payment's other
lots, hard links, cells of several lines, slow sales, lost zeros and ditto marks for buyers. README.md
says what holds today.

## 2027-01-08, at 2702d1c

### Bug: ditto marks in several columns lose a row, and tea is released
Each run below exits with 0 and gives no warning. The right answer is to refuse it, with exit code 1,
no report and nothing saved, as happens when the ditto marks are in one column. These files pass
README.md's count of commas, and rule 7 in NOTES.md speaks of just two quotes. But every row has all its
cells, and the answers break rules 11, 1 and 3.

All three runs have this payments.csv:

    payment,buyer,amount
    P1,Pwani Tea,7015.68

**1. A stopped lot is released and saved (rule 11).** Here are invoices.csv and stop.csv:

    invoice,buyer,lot,amount
    A1,Pwani Tea,4012,6182.40
    A2,Pwani Tea,4019,7904.00
    A3,Pwani Tea,4202,7015.68

    lot,reason,date,by
    4012,wet bags,8 Jan,JM
    4019,",","
    4202,",","

With an empty record, `paidlots invoices.csv payments.csv --stop stop.csv --record record.csv --save`
releases lot 4202 and saves it. It's also released if the stop for 4019 is `4019,customs,",JM`.

**2. A lot is released for less than its invoice (rule 1).** With these invoices, P1 pays for 4202:

    invoice,buyer,lot,sale,garden,grade,amount
    A1,Pwani Tea,4012,02,Kangaita,BP1,6182.40
    A2,Pwani Tea,4019,",",",7904.00
    A3,Pwani Tea,4202,",",",7015.68

The program releases 4019, which costs 7,904.00, and shows its amount as 7,015.68. With `--save`, the
record gets `P1,A2,Pwani Tea,4019,7015.68,7015.68,0.00`.

**3. A payment with two explanations releases tea (rule 3).** Here P1 fits both A1 and A3, and the
program releases 4012:

    invoice,buyer,lot,amount,sale,garden,grade
    A1,Pwani Tea,4012,7015.68,02,Kangaita,BP1
    A2,Pwani Tea,4019,7904.00,",","
    A3,Pwani Tea,4202,7015.68,",","

Likewise, if two neighboring payments end in `,",","`, the second is nowhere in the report. If two
choices do, the second is ignored.

### For the owner to decide
Each of these was seen, and could hurt a clerk, but may be what you want.
- **A payment for five or more lots can release other lots that fit by chance.** In 100 made-up sales
  of 1,000 lots, with the prices, fees and sizes of payment in test/fortnight.py, 11 of the 16,038
  payments that released tea released the wrong lots. That's one sale in ten. Is that acceptable?
- **A stop holds up a payment's other lots.** In the sample, stopping 4019 also keeps back 4012, 4107
  and 4230, and the report doesn't say which of the four is stopped. This is NOTES.md's open question.
- **A payment that was kept back can be spent on other tea.** P1 pays 6720.00 for lot 4012, which is
  stopped. If the buyer then gets lot 4013 at that price, P1 is held. If 4012's invoice and stop are
  also taken out, P1 releases 4013. Should a kept-back payment be remembered?
- **A record with two hard links becomes two records.** After a save by one name, a run by the other
  releases the same lots again. A symbolic link is safe. Should such a record be refused?
- **A file that's cut short can go unnoticed.** A record that's cut between two payments releases the
  lost lots again, though a cut that unbalances a payment is refused. A last payment that's cut from
  `6720.40` to `6720` releases a lot of 6720.00. Should the files carry a count or a total?
- **Two quotes can hide a stop whose row is short of cells,** as README.md allows. Under `lot,reason`,
  the lines `4019,"wet bags` and `4202"` stop only 4019, and 4202 is released. Does a stop file need
  cells of several lines at all?
- **Ordinary prices bring on the slow search.** README.md's example is a lot of 100,000,000. But one of
  50,000.01 takes a sale of 10,000 lots from 0.05 s to 20 s. In shillings, at 194.03 to 491.53 a kilo,
  that sale takes 25 s, and one of 20,000 lots takes 68 s. Are those still acceptable?

### Tried, with nothing wrong
- 1,500 small sales, each over three days with a record and changing stops, against a separate plain
  search. They had many ties, up to 20 fees and amounts up to the limit. Every listed explanation,
  release, kept-back lot and saved invoice agreed.
- 3,000 sets of odd names, with quotes, line breaks, control and invisible characters. Each was refused
  as blank or repeated, or else was stopped, saved and read back, on records of several layouts.
- Two stray quotes in every pair of places in two stop files.
- 60 races of 12 saves, half of them through a symbolic link.
- A record that's a pipe, a device or a folder, a full or closed output, the report piped in as a stop
  file, and options that are empty or repeated.
- A sale of 100,000 lots (0.7 s). Sales of 10,000 lots with one buyer, with no payer named, or with 300
  fees (each under 4 s), and 10,000 equal lots with six payments (9 s). These were only timed.

## 2027-01-08, second review, at a459d33
The code is as it was for the review above, so its bug is still open.

### Bug: an ordinary sale takes eight minutes, where one that's nearly the same takes two seconds
This sale.py writes 10,000 lots for ten buyers, 3,330 payments and 20 fees. A lot is 1,040 to 4,800 kg
at 1.50 to 3.80 a kilo. Each buyer also has one lot of 4,799 kg, whose price in cents is the argument.

    import random, sys
    r, top = random.Random(1), int(sys.argv[1])
    money = lambda cents: f"{cents // 100}.{cents % 100:02}"
    fees = [250 * n for n in range(1, 21)]
    i, p, f = (open(name + ".csv", "w") for name in ["invoices", "payments", "fees"])
    print("amount", *map(money, fees), sep="\n", file=f)
    print("invoice,buyer,lot,amount", file=i)
    print("payment,buyer,amount", file=p)
    for b in range(10):
        owed = [r.randint(1040, 4800) * r.randint(150, 380) for _ in range(999)] + [4799 * top]
        for n, cents in enumerate(owed):
            print(f"A{b}-{n},B{b},{b}/{n},{money(cents)}", file=i)
        for n in range(0, 999, 3):
            paid = sum(owed[n:n + 3]) - r.choice(fees)
            print(f"P{b}-{n},{f'B{b}' if n % 30 else ''},{money(paid)}", file=p)

On four cores, `paidlots invoices.csv payments.csv --fees fees.csv` then takes:

| Argument | Dearest lot | With 20 fees | With 5, by `range(4, 9)` |
|-|-|-|-|
| 436 | 20,923.64 | 1.6 s | 0.6 s |
| 437 | 20,971.63 | **7 min 52 s** | **1 min 55 s** |

Both should take seconds, since they differ by a cent a kilo on ten lots. With 20 fees, both hold the
same 3,330 payments. The owner has accepted the slow runs that README.md describes, but those are "over
10 s", for hundreds of equal amounts or ones that are far apart. Here the dearest lot is about 15% above
the rest, and README.md says that lots of tea get the fast search. The review above asked about 20 s for
a lot of 50,000.01. This takes minutes, with nothing unusual in the sale.

### For the owner to decide
Each of these was seen, with exit code 0 and no warning.
- **A payment whose id loses its zeros is spent again.** Payment `000123` of 6720.00 releases lot 4012
  and is saved. A spreadsheet rewrites its id in the payments as `123`, and it then releases lot 4013,
  at the same price. Should an id that differs from a recorded one only by zeros in front be refused?
- **A new payment with an old id can vanish.** P1, 6720.00 from Pwani Tea marked SALE 1, is recorded.
  The next sale's P1 has the same buyer and amount, and is marked SALE 2. It's nowhere in the report,
  and its lot stays. Should the report count the payments that it passed over as recorded?
- **A ditto mark that a spreadsheet has saved is a buyer's name.** It's written `""""`, so no row is
  lost. After `A1,Pwani Tea,4012,6720.00` and `A2,"""",4019,6720.00`, Pwani Tea's 6720.00 releases 4012,
  though the clerk meant two explanations. A payment with that mark for its buyer releases any buyer's
  lot that has one. Should a name need a letter or a digit?
- **A fee can be any size, and any file with an `amount` column passes for the fees.** With
  `--fees payments.csv`, a payment of 3,000.00 releases a lot of 6,000.00. Should fees have a limit?
- **A stop that's added during a run comes too late.** I added one 2 s into a run of 16 s, and the lot
  was released and saved. That run even started again, because I also changed the record. Should a save
  first check that the stop file hasn't changed?
- **An amount with an unquoted comma can hide a rival,** if its row also lacks its last cell. Under
  `invoice,buyer,lot,amount,note`, the row `A2,Pwani Tea,4013,6,720.00` is accepted, and a payment of
  6720.00 releases another lot at that price. Is a warning in README.md enough?
- **`--save >> record.csv` loses the report.** The lots are saved, and are never printed.
- **`--show 10000` can take 5.5 GB** and 33 s, on 10,000 lots whose payments name no buyer. README.md
  says "over 1 GB".

### Tried, with nothing wrong
- 2,000 sales of up to 700 lots a buyer, with many ties, up to 300 fees of any size, and `--show` from
  1 to 10,000. None panicked. Their 17 million listed explanations all added up, with a real fee and
  swap, none twice and the simplest first. Each list began the same on one core with `--show 3`.
- A record cut at every byte, with LF, CRLF, a byte-order mark or every cell quoted. Each was refused
  and left alone, or else was saved and read back.
- Two stray quotes in every pair of places in four payments files that also have honest quotes.
- 27,000 pairs of names, over Unicode's spaces, controls, cases and accents. Only a Turkish dotless i
  and some rare format marks, such as U+0600, counted as different. Control characters in a reference
  can't forge a line of the report.
- 900 real saves, each sent one of four signals at a random time, and one past a limit on file size.
  The record was always the old one or the whole new one, and nothing was printed before it was saved.
- A record that has another owner or a name of 255 bytes, or that's reached by /dev/fd or by `..` after
  a link. Odd forms of `--save`, `--record` and `--stop`, and a stop's line after cells of several lines.
