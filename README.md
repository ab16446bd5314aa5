# Which Lots Were Paid For

`paidlots` matches tea buyers' lump payments to combinations of up to four unpaid lots. It allows
for listed transfer fees and checks for swapped digits. The clerk gets a release list, the payments
that are held with their competing explanations, and the payments that are still unexplained.

    stet build -o tmp/paidlots
    tmp/paidlots sample/invoices.csv sample/payments.csv --fees sample/fees.csv

```
RELEASE: 4 lots
Buyer      Lot   Invoice    Amount  Payment   Received    Fee
Pwani Tea  4012  A101     6,182.40  P1       27,878.84  25.00
Pwani Tea  4019  A102     7,904.00  P1
Pwani Tea  4107  A103     5,466.24  P1
Pwani Tea  4230  A104     8,351.20  P1

HOLD: 5 payments
P2: 6,720.00 from Nile Blenders
  Competing explanations: 2 exact, 0 with swapped digits.
  - A106 (lot 4033) = 6,720.00
  - A107 (lot 4034) = 6,720.00
P3: 9,418.80 from Nile Blenders, marked "SALE 2"
  Suspected typing error: it fits only if two digits were swapped.
  - A108 (lot 4150) = 9,148.80, if 9,418.80 was typed for 9,148.80
P4: 5,293.12 from Kilindini Packers
  Contested: P5 also pays for a lot here.
  - A109 (lot 4071) = 5,293.12
P5: 5,283.12 from Kilindini Packers
  Contested: P4 also pays for a lot here.
  - A109 (lot 4071) = 5,293.12, less fee 10.00
P6: 7,015.68
  It fits one set of lots, but nothing says who paid.
  - Kilindini Packers: A110 (lot 4202) = 7,015.68

UNEXPLAINED: 1 payment
P7: 3,000.00 from Pwani Tea, marked "ON ACCOUNT"
```

## Input
Each file is UTF-8 CSV with a header. Columns can be in any order, and others are ignored.

| File | Columns |
|-|-|
| Unpaid invoices | `invoice`, `buyer`, `lot`, `amount` |
| Payments | `payment`, `buyer` (blank if unknown), `amount` as received, and optionally `reference` |
| `--fees`, if any | `amount` |

Write amounts as `1234.50` or `"1,234.50"`, all in one currency. A held payment lists its ten
simplest explanations and counts the rest. `--show N` lists up to N.

The program changes no file and remembers nothing, so **take the released invoices and their
payments out of the files before the next run.**

It exits with 0 after a report, 1 for a mistake on a line of a file, 2 for a wrong command line or an
unreadable file, and 3 if the report couldn't be written.

## What's proved, and what's tested
Proved, in src/verdicts.stet, whatever the search finds:
- No invoice is settled twice in a run.
- A payment releases nothing if the search counted several explanations, or any with swapped digits.
- If the search found one exact explanation for a named buyer's payment and no other, the tea is
  released, unless that's also so of another payment (named or not) and the two share an invoice.

Checked on every release: the invoices are the payer's own, and equal the payment plus at most one
listed fee, to the cent. It's proved that no release skips this check, which would stop the run.

Only tested: that the search finds and counts the same explanations as a plain search, and the
reading of the files and writing of the report. test/large.py also audits a sale of 6,800 lots, and
test/fortnight.py checks the whole report for 10,000.

## How it searches
src/readings.stet lists the totals that a payment could be for. Each buyer's singles and pairs are
listed by sum, so three lots are a single and a pair, and four are two pairs. SIMD compares those
sums with the totals in one of two ways, which give the same answers in the same order.
src/account.stet chooses for each buyer, and several buyers are searched at once.

- **A table,** if the sums are close together, as they are for lots of tea. src/pair_table.stet says
  how many pairs make each sum. src/counting.stet counts a total's sets without visiting them, by
  walking up that table and down it, 64 sums at a time (src/products.stet). src/listing.stet then
  finds the few that are shown.
- **Sorted lists,** if the buyer has few lots, amounts that are far apart, or hundreds of equal ones.
  src/combinations.stet merges them, 16 sums with 16 at a time (src/complements.stet). Their time
  and memory grow with the square of one buyer's lots.

On four cores with AVX-512:

| Lots | Payments | Fees | Time | Memory |
|-|-|-|-|-|
| 10,000, with up to 2,100 for a buyer, in twenties of bags | 3,500 | 5 | 17 ms | 10 MB |
| 6,000, with 60 for each buyer | 2,100 | 3 | 15 ms | 5 MB |
| 6,800, with up to 1,000 for a buyer | 2,400 | 3 | 43 ms | 45 MB |
| 2,500, all one buyer's | 900 | 3 | 30 ms | 14 MB |
| 10,000, all one buyer's | 10 | 3 | 0.14 s | 20 MB |
| 9,100, with up to 4,500 for a buyer, at up to a billion each | 12 | 2 | 1 s | 270 MB |

The first row is test/fortnight.py's, which takes 23 ms with AVX2 alone.
