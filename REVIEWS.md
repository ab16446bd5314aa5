# Reviews

## 2027-01-08, at 2702d1c

### Bug: ditto marks in several columns lose a row, and tea is released
Each run below exits with 0 and gives no warning. The right answer is to refuse it, with exit code 1,
no report and nothing saved, as happens when the ditto marks are in one column. These files pass
README.md's count of commas, and rule 7 in NOTES.md speaks of just two quotes. But every row has all its
cells, and the answers break rules 11, 1 and 3.

All three runs have this payments.csv:

    payment,buyer,amount
    P1,Pwani Tea,7015.68

**1. A stopped lot is released and saved (rule 11).** Here are invoices.csv and stop.csv:

    invoice,buyer,lot,amount
    A1,Pwani Tea,4012,6182.40
    A2,Pwani Tea,4019,7904.00
    A3,Pwani Tea,4202,7015.68

    lot,reason,date,by
    4012,wet bags,8 Jan,JM
    4019,",","
    4202,",","

With an empty record, `paidlots invoices.csv payments.csv --stop stop.csv --record record.csv --save`
releases lot 4202 and saves it. It's also released if the stop for 4019 is `4019,customs,",JM`.

**2. A lot is released for less than its invoice (rule 1).** With these invoices, P1 pays for 4202:

    invoice,buyer,lot,sale,garden,grade,amount
    A1,Pwani Tea,4012,02,Kangaita,BP1,6182.40
    A2,Pwani Tea,4019,",",",7904.00
    A3,Pwani Tea,4202,",",",7015.68

The program releases 4019, which costs 7,904.00, and shows its amount as 7,015.68. With `--save`, the
record gets `P1,A2,Pwani Tea,4019,7015.68,7015.68,0.00`.

**3. A payment with two explanations releases tea (rule 3).** Here P1 fits both A1 and A3, and the
program releases 4012:

    invoice,buyer,lot,amount,sale,garden,grade
    A1,Pwani Tea,4012,7015.68,02,Kangaita,BP1
    A2,Pwani Tea,4019,7904.00,",","
    A3,Pwani Tea,4202,7015.68,",","

Likewise, if two neighboring payments end in `,",","`, the second is nowhere in the report. If two
choices do, the second is ignored.

### For the owner to decide
Each of these was seen, and could hurt a clerk, but may be what you want.
- **A payment for five or more lots can release other lots that fit by chance.** In 100 made-up sales
  of 1,000 lots, with the prices, fees and sizes of payment in test/fortnight.py, 11 of the 16,038
  payments that released tea released the wrong lots. That's one sale in ten. Is that acceptable?
- **A stop holds up a payment's other lots.** In the sample, stopping 4019 also keeps back 4012, 4107
  and 4230, and the report doesn't say which of the four is stopped. This is NOTES.md's open question.
- **A payment that was kept back can be spent on other tea.** P1 pays 6720.00 for lot 4012, which is
  stopped. If the buyer then gets lot 4013 at that price, P1 is held. If 4012's invoice and stop are
  also taken out, P1 releases 4013. Should a kept-back payment be remembered?
- **A record with two hard links becomes two records.** After a save by one name, a run by the other
  releases the same lots again. A symbolic link is safe. Should such a record be refused?
- **A file that's cut short can go unnoticed.** A record that's cut between two payments releases the
  lost lots again, though a cut that unbalances a payment is refused. A last payment that's cut from
  `6720.40` to `6720` releases a lot of 6720.00. Should the files carry a count or a total?
- **Two quotes can hide a stop whose row is short of cells,** as README.md allows. Under `lot,reason`,
  the lines `4019,"wet bags` and `4202"` stop only 4019, and 4202 is released. Does a stop file need
  cells of several lines at all?
- **Ordinary prices bring on the slow search.** README.md's example is a lot of 100,000,000. But one of
  50,000.01 takes a sale of 10,000 lots from 0.05 s to 20 s. In shillings, at 194.03 to 491.53 a kilo,
  that sale takes 25 s, and one of 20,000 lots takes 68 s. Are those still acceptable?

### Tried, with nothing wrong
- 1,500 small sales, each over three days with a record and changing stops, against a separate plain
  search. They had many ties, up to 20 fees and amounts up to the limit. Every listed explanation,
  release, kept-back lot and saved invoice agreed.
- 3,000 sets of odd names, with quotes, line breaks, control and invisible characters. Each was refused
  as blank or repeated, or else was stopped, saved and read back, on records of several layouts.
- Two stray quotes in every pair of places in two stop files.
- 60 races of 12 saves, half of them through a symbolic link.
- A record that's a pipe, a device or a folder, a full or closed output, the report piped in as a stop
  file, and options that are empty or repeated.
- A sale of 100,000 lots (0.7 s). Sales of 10,000 lots with one buyer, with no payer named, or with 300
  fees (each under 4 s), and 10,000 equal lots with six payments (9 s). These were only timed.
