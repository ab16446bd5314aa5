# Notes

## Rules that must always hold
1. Every release, chosen or not, is one buyer's, who is the payer if one is named. The payment, plus
   at most one listed fee, equals its invoices to the cent.
2. No invoice or lot is released twice, and no payment is spent twice, in one run or across all the
   runs that save to one record, even if an all-digit id or lot loses or gains zeros in front.
3. A payment with several explanations or a suspected typing error never releases tea automatically.
   Swapped digits never make a choice balance.
4. No explanation is missed or made up: they are those that a plain search of one buyer's invoices,
   up to four at a time, would find. Recorded and chosen payments and invoices are left out first.
5. A named buyer's payment with one explanation, which balances and which no other payment contests,
   does release its tea. So does a choice that isn't refused or already recorded. The one exception
   is a payment that covers a stopped lot.
6. No number of stray quotes makes a row of any file disappear. The run is refused instead.
7. An amount with a needless 0 in front never releases tea. Any whose whole part has two or more
   digits and begins with 0 is refused, even a fee of 00. So no swap puts a 0 there, and a plain
   1500.00 isn't suspected of being 10500.00.
8. With `--save`, every lot that's printed for release is already in the record. No earlier row is
   ever lost or changed, and whatever is saved can be read again.
9. A save is all or nothing, and two at once act as one after the other. A run that's refused, or
   that has no `--save`, writes nothing. A record that has several hard links is never saved.
10. A stopped lot is never released or saved, and a stop never releases tea that the same run
    wouldn't have released without it.

## Other rules

### Matching
- A fee comes off a payment: the warehouse receives less than the invoices, never more. Any listed
  fee may apply to any payment, and so may none.
- A swap is of one pair of neighboring digits, even across the decimal point. It may be in the amount
  received or in the amount sent, before the fee. Invoices' amounts are trusted.
- A payment has several explanations if it balances in one way and swapped digits would explain it in
  another. The same lots count twice if the fee differs, as when a shortfall of 9.00 could be a listed
  fee or a swap.
- A payment isn't released because others in the run rule out all its explanations but one. HOLD just
  marks their invoices as settled. A later run judges it afresh, and may release it once those
  invoices are recorded, chosen or taken out.
- A reference is only shown to the clerk, and never chooses among explanations.
- Explanations are listed with the exact ones first, and then by fewest lots. Payments keep their
  file's order.
- Stops apply after the search, so a stopped lot still competes and contests. Each run judges a payment
  that was kept back afresh, so new invoices or payments may put it on hold.
- A few lots of up to 100,000.00 add a few seconds at most to a sale of 10,000 lots.

### Reading the files
- Names, ids and lots are compared without regard to case, surrounding spaces, or invisible and control
  characters, and any run of spaces, of any kind, counts as one. If nothing is left, the name is blank,
  and only if just the digits 0 to 9 are left are its zeros in front ignored. All else counts, so "01 2"
  isn't "1 2", a Latin A isn't a Cyrillic one, and "Pwani Tea" isn't "Pwani Tea Ltd".
- The letter or digit that a buyer needs has to be visible. A sign that Unicode files among its modifier
  letters or other numbers, but under no script, doesn't count, as with the ditto-like U+02BA or a
  fraction.
- An invoice covers one lot. A repeated invoice, lot or payment id is a mistake, so lots from different
  sales need different names, such as 02/4012. So is an invoice that's on two rows of the choices, even
  if the record has that choice.
- An amount is from 0.01 to 999,999,999,999,999.99, and is never rounded. A fee may also be 0. Credit
  notes and refunds are refused.
- A stop file with no header is refused, and so is a row that has a reason but no lot.
- An option that takes a value can be given only once, so all the fees go in one file.

### Reporting a mistake
- A line break in a cell is an LF or a CR. It's reported as a stray quote, on its row's first line,
  even if the row has another mistake further down.
- A recorded payment or a choice that doesn't balance is reported on its first row's line.
- A mistake in the record or a refused choice is reported before a stop on a recorded or unknown lot,
  and of such stops the first is reported. Any mistake in a file comes before the record's hard links.

### The record
- New rows follow the file's order of columns and its line endings. A file with only empty lines or a
  byte-order mark is empty.
- A payment's rows needn't be together, in the record or in the choices. In the record, its first row
  needs both `received` and `fee`, even a fee of 0.00, and its other rows may have neither.
- A recorded payment whose buyer is now blank doesn't contradict the record.
- A save that adds no rows leaves the record's bytes as they were, even if it's empty.
