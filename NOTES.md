# Notes

## Open questions
- If the record has a ditto mark for a buyer, may the invoices give that lot its real buyer? For now
  that contradicts the record, like any other change of buyer, and the mark is refused too. So the
  clerk has to delete the settled row from the invoices, and likewise from the payments.

## Rules that must always hold
1. Every release, chosen or not, is one buyer's, who is the payer if one is named. The payment, plus
   at most one listed fee, equals its invoices to the cent.
2. No invoice or lot is released twice, and no payment is spent twice, in one run or across all the
   runs that save to one record, even if an all-digit id or lot loses or gains zeros in front.
3. A payment with several explanations never releases tea automatically.
4. A payment with a suspected typing error never releases tea automatically. Swapped digits never
   make a choice balance.
5. No explanation is missed or made up: they are those that a plain search of one buyer's invoices,
   up to four at a time, would find. Recorded and chosen payments and invoices are left out first.
6. A named buyer's payment with one explanation, which balances and which no other payment contests,
   does release its tea. So does a choice that isn't refused or already recorded. The one exception
   is a payment that covers a stopped lot.
7. No number of stray quotes makes a row of any file disappear. The run is refused instead.
8. An amount with a needless 0 in front never releases tea.
9. With `--save`, every lot that's printed for release is already in the record. No earlier row is
   ever lost or changed, and whatever is saved can be read again.
10. A save is all or nothing, and two at once act as one after the other. A run that's refused, or
    that has no `--save`, writes nothing.
11. A stopped lot is never released or saved.
12. A stop never releases tea that the same run wouldn't have released without it.
13. A record that has several hard links is never saved.

## Other rules
- A fee comes off a payment: the warehouse receives less than the invoices, never more. Any listed
  fee may apply to any payment, and so may none.
- A swap is of one pair of neighboring digits, even across the decimal point, and never puts a 0 in
  front of the whole number. It may be in the amount received or in the amount sent, before the fee.
  So a plain 1500.00 isn't suspected of being 10500.00. Invoices' amounts are trusted.
- A payment that balances in one way, and that swapped digits would explain in another, has several
  explanations, and is held.
- A payment with no buyer's name is held unless it's chosen, even if just one set of lots fits it.
- If two payments' only explanations both balance and need the same invoice, both are held.
- A few lots of up to 100,000.00 add a few seconds at most to a sale of 10,000 lots.
- A reference is only shown to the clerk, and never chooses among explanations.
- Each run judges only the files that it's given, so a held payment may be released once its rival
  invoices are recorded, chosen or taken out.
- The same lots count as two explanations if the fee differs, as when a shortfall of 9.00 could be a
  listed fee or a swap.
- A payment with several explanations or a suspected typing error contests nothing. Nor is it released
  because other payments in the run rule out all its explanations but one. Their invoices are marked as
  settled.
- An explanation never mixes buyers. A payment with no name is tried against each buyer.
- Explanations are listed with the exact ones first, and then by fewest lots. Payments keep their
  file's order.
- Names, ids and lots are compared without regard to case, surrounding spaces, or invisible and control
  characters. Any run of spaces, of any kind, counts as one. A name with nothing to see is blank.
  Letters that only look alike, such as a Latin and a Cyrillic A, still differ. "Pwani Tea" and
  "Pwani Tea Ltd" are two buyers.
- Zeros in front are ignored only if the rest is the digits 0 to 9, once surrounding spaces and
  invisible characters are set aside. So "01 2" isn't "1 2", and other scripts' zeros count.
- A buyer's letter or digit has to be visible. A sign that Unicode files among its modifier letters or
  other numbers, but under no script, doesn't count, as with the ditto-like U+02BA or a fraction.
- An invoice covers one lot. A repeated invoice, lot or payment id is a mistake, so lots from different
  sales need different names, such as 02/4012.
- An option that takes a value can be given only once, so all the fees go in one file.
- A mistake in any file stops the run with no report, since the bad line might hold a rival explanation.
- A line break in a cell is an LF or a CR. It's reported as a stray quote, on its row's first line,
  even if the row has another mistake further down.
- An amount is from 0.01 to 999,999,999,999,999.99, and is never rounded. A fee may also be 0. Credit
  notes and refunds are refused, and so is any amount whose whole part has two or more digits and
  begins with 0, even a fee of 00.
- The record's seven columns may be in any order, and new rows follow that order and the file's line
  endings. Any other column is refused. A file with only empty lines or a byte-order mark is empty.
- A payment's rows needn't be together, in the record or in the choices. In the record, its first row
  needs both `received` and `fee`, even a fee of 0.00, and its other rows may have neither.
- A recorded payment whose buyer is now blank doesn't name another buyer.
- The record's hard links are counted just before a save, so a mistake in any file is reported first.
- A save that adds no rows leaves the record's bytes as they were, even if it's empty.
- A choices file that has an invoice on two rows is refused, even if the record has that choice.
- A payment or a choice that doesn't balance is reported on its first row's line.
- Recorded lots are never printed again. If a run is cut off between saving and printing, the clerk
  reads them from the record's last rows.
- A stop keeps back all the lots of the payment that covers it. The `Paid for but kept back` line names
  each of them, stopped or not, and none is saved.
- Stops apply after the search, so a stopped lot still competes and contests. HOLD marks a lot that's
  kept back as settled by its payment, just as it would without the stop.
- Nothing remembers a payment that was kept back. Each run judges it afresh, so new invoices or
  payments may put it on hold.
- A stop on a recorded or unknown lot is refused, on the first line that has one. Any mistake in the
  record, or a choice that's refused, is reported before that.
- A stop file with no header is refused, and so is a row that has a reason but no lot.
