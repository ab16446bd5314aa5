# Notes

## Open questions
Where the spec is silent, the program takes the answer that holds tea back.

- **Is a payment released if it balances in one way, and swapped digits would explain it in
  another?** No. That counts as several explanations.
- **Is a payment with no buyer's name released if just one set of lots fits it?** No. The fit may be
  chance, and the tea would go to someone who hasn't paid. The clerk fills in the name and runs again.
- **Which of two payments wins if each one's only explanation balances and needs the same invoice?**
  Neither. Both are held.

## Rules that must always hold
1. Tea is released only if its buyer's payment, plus at most one listed fee, equals its invoices to
   the cent.
2. No invoice is settled twice.
3. A payment with several explanations never releases tea.
4. A payment with a suspected typing error never releases tea.
5. No explanation is missed or made up: they are those that a plain search of one buyer's invoices,
   up to four at a time, would find.
6. A named buyer's payment with one explanation, which balances and which no other payment contests,
   does release its tea.
