# Which Lots Were Paid For

`paidlots` is for the clerk of a tea auction warehouse, who has to know which tea has been paid for
and may leave. Buyers often pay for several lots at once, with no useful reference, and a bank may
keep a fee on the way. The program finds the sets of up to four unpaid lots that each payment could be
for. It releases tea when there's just one answer, and leaves every doubt to the clerk.

## Matching a day's payments
Build the program once, from this folder. Then give it the unpaid invoices, the payments and the
banks' fees, as CSV files. The folder sample/ has a small sale to try.

    stet build -o tmp/paidlots
    tmp/paidlots sample/invoices.csv sample/payments.csv --fees sample/fees.csv

```
RELEASE: 4 lots
Buyer      Lot   Invoice    Amount  Payment   Received    Fee
Pwani Tea  4012  A101     6,182.40  P1       27,878.84  25.00
Pwani Tea  4019  A102     7,904.00  P1
Pwani Tea  4107  A103     5,466.24  P1
Pwani Tea  4230  A104     8,351.20  P1

HOLD: 5 payments
P2: 6,720.00 from Nile Blenders
  Competing explanations: 2 exact, 0 with swapped digits.
  - A106 (lot 4033) = 6,720.00
  - A107 (lot 4034) = 6,720.00
P3: 9,418.80 from Nile Blenders, marked "SALE 2"
  Suspected typing error: it fits only if two digits were swapped.
  - A108 (lot 4150) = 9,148.80, if 9,418.80 was typed for 9,148.80
P4: 5,293.12 from Kilindini Packers
  Contested: P5 also pays for a lot here.
  - A109 (lot 4071) = 5,293.12
P5: 5,283.12 from Kilindini Packers
  Contested: P4 also pays for a lot here.
  - A109 (lot 4071) = 5,293.12, less fee 10.00
P6: 7,015.68
  It fits one set of lots, but nothing says who paid.
  - Kilindini Packers: A110 (lot 4202) = 7,015.68

UNEXPLAINED: 1 payment
P7: 3,000.00 from Pwani Tea, marked "ON ACCOUNT"
```

The report has three parts.
- **RELEASE lists the tea that may leave.** Each payment there names its buyer, and has just one
  explanation: a set of that buyer's lots that equals the payment plus at most one listed fee, to the
  cent.
- **HOLD lists the payments that the clerk has to decide.** A payment is held if it has several
  explanations, or fits only with two digits swapped. One that names no buyer is tried against each
  buyer, and is held even if just one set fits. A payment is also held if it's contested, which means
  that it and another each have just one explanation, both balance, and both need the same lot.
- **UNEXPLAINED lists the payments that nothing fits.**

A held payment lists its ten simplest explanations and counts the rest. `--show N` lists up to N, from
1 to 10,000. The counts are exact however large they are.

That run remembers nothing. For real work, keep a record as the next section shows, and read the
[warnings](#warnings) first.

## Keeping a record from day to day
The record lists the lots that have been released, so that no later run releases them again. On the
first day, start it as an empty file, and save to it.

    touch tmp/record.csv
    tmp/paidlots sample/invoices.csv sample/payments.csv --fees sample/fees.csv \
      --record tmp/record.csv --save

That prints the report above, and then `RECORD: 0 lots before, 4 added`. After that, new invoices and
payments can just be added to their files, and nothing has to be deleted. A record that contradicts
itself, the invoices or the payments stops the run.

The record is saved before anything is printed. Runs on one machine may save at the same time. A save
replaces the file, so it needs permission to write in the record's folder. That would split a record
that has several hard links, so `--save` refuses one, even with nothing to add. A symbolic link is
safe.

## Deciding a held payment
By the second day, the buyers have said which lots they meant, and the clerk has written that in
sample/choices.csv:

    payment,invoice
    P2,A107
    P5,A109
    P6,A110

Give that file with `--choices`:

    tmp/paidlots sample/invoices.csv sample/payments.csv --fees sample/fees.csv \
      --record tmp/record.csv --choices sample/choices.csv --save

```
RELEASE: 3 lots
Buyer              Lot   Invoice    Amount  Payment  Received    Fee
Nile Blenders      4034  A107     6,720.00  P2       6,720.00   0.00
Kilindini Packers  4071  A109     5,293.12  P5       5,283.12  10.00
Kilindini Packers  4202  A110     7,015.68  P6       7,015.68   0.00
Chosen by the clerk: P2, P5, P6

HOLD: 1 payment
P3: 9,418.80 from Nile Blenders, marked "SALE 2"
  Suspected typing error: it fits only if two digits were swapped.
  - A108 (lot 4150) = 9,148.80, if 9,418.80 was typed for 9,148.80

UNEXPLAINED: 2 payments
P4: 5,293.12 from Kilindini Packers
  No unpaid invoice is in this name.
P7: 3,000.00 from Pwani Tea, marked "ON ACCOUNT"

RECORD: 4 lots before, 3 added
```

The record now has a row for each settled lot:

    payment,invoice,buyer,lot,amount,received,fee
    P1,A101,Pwani Tea,4012,6182.40,27878.84,25.00
    P1,A102,Pwani Tea,4019,7904.00,,
    P1,A103,Pwani Tea,4107,5466.24,,
    P1,A104,Pwani Tea,4230,8351.20,,
    P2,A107,Nile Blenders,4034,6720.00,6720.00,0.00
    P5,A109,Kilindini Packers,4071,5293.12,5283.12,10.00
    P6,A110,Kilindini Packers,4202,7015.68,7015.68,0.00

A choice may have any number of lots, with a row for each. They have to be one buyer's (the payer's,
if named), and equal the payment plus at most one listed fee, so correct any swapped digits first. A
choice that the record already has is passed over. Any other that breaks a rule stops the run.

Recorded and chosen payments and invoices are left out of the search, so a second run may release
more.

## Stopping a lot
To keep a lot in the warehouse even if it's paid for, list it in a file such as sample/stop.csv:

    lot,reason
    4019,wet bags
    4202,customs

Give that file on every run, for as long as the lot has to stay:

    tmp/paidlots sample/invoices.csv sample/payments.csv --fees sample/fees.csv \
      --choices sample/choices.csv --stop sample/stop.csv

```
RELEASE: 2 lots
Buyer              Lot   Invoice    Amount  Payment  Received    Fee
Nile Blenders      4034  A107     6,720.00  P2       6,720.00   0.00
Kilindini Packers  4071  A109     5,293.12  P5       5,283.12  10.00
Chosen by the clerk: P2, P5
Paid for but kept back: 4012 (P1), 4019 (P1), 4107 (P1), 4230 (P1), 4202 (P6)
```

HOLD and UNEXPLAINED follow, just as they'd be without `--stop`. **A payment's lots leave together,**
since only all of them balance, so the stop on 4019 also keeps back P1's other three. Nothing that's
kept back is saved. Leave its invoices, payment and any choice in their files, and once the lot is out
of the stop file, the next run judges them as usual.

A stop on a lot that's already recorded, or isn't among the invoices, protects nothing, so the run is
refused.

## The files
Each file is UTF-8 CSV with a header. Columns can be in any order, and others are ignored,
except that the record may have no others.

| File | Columns |
|-|-|
| Unpaid invoices | `invoice`, `buyer`, `lot`, `amount` |
| Payments | `payment`, `buyer` (blank if unknown), `amount` as received, and optionally `reference` |
| `--fees`, if any | `amount` |
| `--record`, if any | `payment`, `invoice`, `buyer`, `lot`, `amount`, and on a payment's first row `received` and `fee` |
| `--choices`, if any | `payment`, `invoice` |
| `--stop`, if any | `lot` |

Write amounts as `1234.50` or `"1,234.50"`, all in one currency. Names, ids and lots that are only
digits are the same if they differ only by zeros in front. So 000123 is 123, but A01 isn't A1, and
02/4012 isn't 2/4012. They're printed and saved as typed.

A mistake in any file stops the run with no report, since the bad line might hold a rival explanation.
The message names that line. These three refusals may be surprising:
- **An amount with a needless 0 in front is refused,** as in `01500.00`, since it may be a swapped
  digit.
- **A cell with a line break is refused,** in every file, including headings and unused columns. Stray
  quotes, such as ditto marks, make CSV read all that's between them as one cell, even other rows. An
  honest reference has to go on one line, where it may have any number of commas.
- **A buyer with no letter or digit is refused,** such as a ditto mark, in the invoices and payments,
  though a payment's may be blank. A record with a ditto mark still opens. Delete that settled row
  from the invoices or payments, since a corrected name would contradict the record.

The program exits with 0 after a report, 1 for a mistake on a line of a file, 2 for a wrong command
line or a file that's missing, unreadable or isn't UTF-8, and 3 if the record couldn't be saved or the
report couldn't be written. If its reader stops early, as `head` does, it exits with 141.

## Warnings
The program can't see these mistakes. Each can release the wrong tea, or hide a payment or a release,
with no message.

### In the payments and invoices
- **A payment for five or more lots** may release others that fit by chance. Put it in `--choices`.
- **A new payment with a recorded one's id,** buyer and amount is passed over, and is nowhere in the
  report. Never use an id twice.
- **A spreadsheet's rewritings aren't recognized,** apart from zeros in front. It may write 1.23E+11
  for a long id or a date for 2/4, and a recorded payment whose id is rewritten like that can be spent
  again.
- **A word such as "ditto" counts as a name,** and makes another buyer, so write each name out.
- **An amount with an unquoted comma,** such as 6,720.00, is read as 6.00 if its row also lacks its last
  cell. That can hide a rival lot.

### In any file
- **A file that's cut short** may still be read. A record that has lost rows releases their lots again,
  and a last amount that's cut from 6720.40 to 6720 pays for other tea.
- **A fee can be any size,** and any file with an `amount` column passes for `--fees`. The wrong file
  can release a lot for far less than its price.

### With the record
- **Without `--save` nothing is written or remembered,** so the next run lists the same tea again.
- **An empty record releases everything again,** so make it only once. An older copy of the record
  releases again the lots that it lacks.
- **A run that's cut off between saving and printing** leaves lots that no later run lists. Read them
  from the record's last rows.
- **`--save >> record.csv` loses the report,** so its lots are saved but never printed.

### With stops
- **A stop holds only in the runs that are given its file.** One that's added during a run comes too
  late for that run.
- **A payment that was kept back isn't remembered.** If its invoice is taken out, it can release another
  lot at that price.

## How long a run takes
An ordinary sale takes a fraction of a second. These times are from a virtual machine with four cores
and AVX-512.

| Lots | Payments | Fees | Time | Memory |
|-|-|-|-|-|
| 10,000, with up to 2,100 for a buyer, in twenties of bags | 3,500 | 5 | 0.04 s | 11 MB |
| 6,000, with 60 for each buyer | 2,400 | 3 | 0.04 s | 6 MB |
| 6,800, with up to 1,000 for a buyer | 2,700 | 3 | 0.1 s | 45 MB |
| 2,500, all one buyer's | 1,000 | 3 | 0.07 s | 14 MB |
| 10,000, all one buyer's | 10 | 3 | 0.3 s | 20 MB |
| 9,100, with up to 4,500 for a buyer, at up to a billion each | 12 | 2 | 1.8 s | 260 MB |
| 10,000, with 1,000 for each buyer, one of which costs 100,000.00 | 3,330 | 20 | 1.8 s | 300 MB |
| The same, with 100 for each buyer (8 s without the dear lots) | 3,300 | 20 | 9 s | 9 MB |

In the last two, one payment in ten names no buyer, and is tried against them all.

**A run can take minutes** if a buyer with hundreds or thousands of lots needs the slower of the
program's two searches. That begins when either of these is true of that buyer:
- One lot costs over 167,772.15, as lots in shillings do. The limit can be higher if all the amounts
  share a unit such as 20 cents, or if the buyer has over 4,000 lots.
- 180 lots cost the same, or over 16,000 pairs of lots make the same sum.

Either takes the first sale above to over 30 s, and more fees take longer.

**A large `--show` takes a lot of memory,** since all the listed explanations are kept. On a sale of
10,000 lots, `--show 10000` takes 1 to 2 GB. If the payments name no buyer, it can take 5.5 GB, and
minutes.

The whole record is read on each run, and again before a save. One of 100,000 lots adds about 0.3 s
to a run that saves, and one of a million takes 3 s and 900 MB.

## What's proved, and what's only tested
A rule that's proved holds for every input, and one that's only tested has held for those that were
tried. The proofs start from the files as they were read, so **they can't protect a row that's misread
or lost.** Reading is only tested, except where the list says otherwise.

A "plain search" tries every set of up to four of one buyer's invoices, with every fee and swap.
src/model.stet defines it. It can't see that a payment was meant for five or more lots.

### Proved
- Nothing is left out of the search but what's recorded or chosen (`set_aside` in
  src/reconciliation.stet).
- Each payment's counts of exact and of mistyped explanations are a plain search's
  (`find_candidates` in src/search.stet). That covers both ways of searching, and their vector code.
- A payment releases tea automatically only if a plain search finds one exact explanation and none
  with swapped digits. It's left unexplained just when a plain search finds none (`decide` in
  src/verdicts.stet).
- A named buyer's payment with one exact explanation and no other does release its tea, unless one
  of those lots is stopped or contested. A lot is contested if another payment, named or not, also
  has one exact explanation and no other, and that explanation has the lot.
- No invoice, lot or payment is settled twice in a run, and none that's in the record is released
  again (`settle` in src/main.stet).
- A chosen release is one buyer's, who is the payer if one is named. It equals the payment plus at
  most one listed fee, to the cent (`apply` in src/choices.stet).
- A new choice releases just the lots that the clerk chose, unless the run is refused or one of them
  is stopped.
- A lot that was read from the stop file is never released or saved. The release list is the one that
  the run would have had without `--stop`, less just the payments that cover a stopped lot (`settle`
  in src/main.stet, src/reconciliation.stet and src/stops.stet).
- A save keeps every byte of the record that it read, and only adds to the end. With `--save`, the
  release list is printed only after it's been saved. Without it, nothing is written.
- A record is saved only if it had no second hard link when they were counted, just before the write.
- No two invoices that were read have the same id or the same lot, and no two payments the same id
  (src/ledger.stet).
- The reader of amounts (`parse` in src/money.stet) accepts none with a needless 0 in front. That each
  file's amounts go through it is only tested.
- The report begins with the release list. It has one row for each released lot, with its buyer,
  invoice and payment, and no other rows (src/releases.stet, and `run` in src/main.stet).

### Checked on every run
If one of these checks fails, the run exits with 101 and no report.
- An automatic release's invoices are the payer's own, and equal the payment plus at most one listed
  fee, to the cent. It's proved that no such release skips this.
- What's about to be saved can be read back, with all that was recorded before and every new release.
  It's proved that no save of new rows skips this, so a later run that reads that record can't release
  them again (`text_with` and `is_settled_once` in src/record.stet). A run that's given an older copy
  of the record can.
- Each buyer that a payment could be from was searched once, with the right amounts. The proof of
  the counts relies on this, since it can't see inside the library that hands out the searches.
- Each listed explanation adds up to its total. A payment lists as many as were counted, up to
  `--show`, and so never more than 10,000.

### Only tested
- Every row of each file is read, with the right cells and amounts. Just the right files are refused,
  such as a choice that also names an unknown invoice.
- No number of stray quotes hides a row.
- Names, ids and lots that differ only in case, spacing or invisible characters count as the same, as
  do numbers with zeros in front (src/names.stet). All the rules above rely on this.
- The explanations that are listed are a plain search's, with none twice and the simplest first.
- The report is written correctly. That covers the release list's title, order, amounts and columns,
  the HOLD and UNEXPLAINED lists, and the `Chosen`, `Paid for but kept back` and `RECORD` lines.
- A save adds only the release list's rows, in that order.
- A save is all or nothing, with a kill, a power cut or a failing disk at each step, and two at once
  act as one after the other.
- A run ends, and no check stops it.

## For programmers
NOTES.md has the rules that must always hold, and the finer ones that this page leaves out. A change
has to pass `stet prove --thorough` and `stet test --thorough --scripts`.

### Where things are
src/main.stet runs the command. It gets its options from src/command_line.stet, and its files from
src/inputs.stet and src/record_files.stet, which also saves the record. src/reconciliation.stet works
out what's released, and src/releases.stet and src/report.stet write the report. src/failures.stet
has the exit codes.

The lemmas are in src/proofs/ and src/formula.stet. `stet doc FILE --code` prints a module without
its claims and proofs.

### How it searches
src/readings.stet lists the totals that a payment could be for. Each buyer's singles and pairs are
listed by sum, so three lots are a single and a pair, and four are two pairs. SIMD compares those
sums with the totals in one of two ways, which give the same answers in the same order.
src/account.stet chooses for each buyer, and several buyers are searched at once.

- **A table,** if the sums are close together, as they are for lots of tea. src/pair_table.stet says
  how many pairs make each sum. src/counting.stet counts a total's sets without visiting them, by
  walking up that table and down it, 64 sums at a time (src/multiplying.stet and
  src/products.stet). src/listing.stet then finds the few that are shown.
- **Sorted lists,** if the buyer has few lots, amounts that are far apart, or hundreds of equal ones.
  src/combinations.stet merges them, 16 sums with 16 at a time (src/complements.stet). Their time
  and memory grow with the square of one buyer's lots, and that time is spent for each payment and fee.
  This is the search that can take minutes.

### The tests
A module's tests are beside it, and those that run the whole command are in src/main.tests and
src/scenes/. They compare the search with a plain one on sales of up to 14 buyers, with up to 400 lots
for one. The scripts in test/ run the built program:
- test/audit.py checks each line of its report against a model in Python.
- test/days.py checks several days' reports and records against that model, with and without stops,
  and races eight real saves.
- test/large.py audits a sale of 6,800 lots, and test/fortnight.py checks the whole report for 10,000.
  Those are the third sale and the first in the table of times.
- test/dear_lots.py times sales with a few lots of up to 100,000.00, and needs the optimized build that
  `stet test --thorough --scripts` makes.
- test/run.sh checks its exit codes, with real hard links and a full output.
