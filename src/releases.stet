// The release list, which is what the clerk acts on.
part proofs/releases

import unicode
import ./ledger { Ledger, Payment }
import ./money
import ./search { Explanation }
import ./verdicts { Verdict }

const headings: List<Text> = ["Buyer", "Lot", "Invoice", "Amount", "Payment", "Received", "Fee"]

// A row is for a payment, and for the invoice that has this place in its explanation.
data Entry { payment: Size, place: Size }

pub fn rows_of(books: Ledger, decided: [Verdict]) -> List<List<Text>> {
  proved require verdicts.are_safe(books, decided), ledger.are_distinct(books.invoices)

  // Each row shows a lot that a payment may release, and that payment.
  claim every row in result {
    any at, verdict in decided {
      verdict is :released(accepted)
        and verdicts.may_release(books, books.payments[at], accepted)
        and any place in 0..accepted.invoices().size {
          shows(row, books, books.payments[at], accepted, place)
        }
    }
  }

  // Each released lot has a row.
  claim every at, verdict in decided {
    if verdict is :released(accepted) {
      every place in 0..accepted.invoices().size {
        any row in result { shows(row, books, books.payments[at], accepted, place) }
      }
    }
  }

  // No two rows have the same lot, or the same invoice.
  claim every j in 0..result.size {
    every i in 0..j {
      result[i].get(1) != result[j].get(1) and result[i].get(2) != result[j].get(2)
    }
  }

  entries = entries_of(decided)
  var rows = List<List<Text>>()
  for done, entry in entries {
    invariant rows.size == done
      and every i, row in rows { is_row_for(row, entries[i], books, decided) }

    :released(accepted) = decided[entry.payment] else panic("an entry is for a release")
    rows.push(row_of(books, books.payments[entry.payment], accepted, entry.place))
  }

  prove every j in 0..rows.size {
    every i in 0..j {
      rows[i].get(1) != rows[j].get(1) and rows[i].get(2) != rows[j].get(2)
    }
  } by {
    rows_differ(rows[i], entries[i], rows[j], entries[j], books, decided)
  }

  prove every at, verdict in decided {
    every place in 0..lots_released(verdict) { entries.has(Entry { payment: at, place }) }
  }

  rows
}

// A payment's money is on its first row alone, so that the columns add up.
pub spec fn shows(
  row: [Text],
  books: Ledger,
  payment: Payment,
  accepted: Explanation,
  place: Int,
) -> Bool {
  position = accepted.invoices().get(place) else return false
  invoice = books.invoices.get(position) else return false
  row.size == (if place == 0 { 7 } else { 5 })
    and row[0] == invoice.buyer.name
    and row[1] == invoice.lot.str()
    and row[2] == invoice.id.str()
    and row[3] == money.format(invoice.amount)
    and row[4] == payment.id.str()
    and (place > 0
      or (row[5] == money.format(payment.amount) and row[6] == money.format(accepted.reading.fee)))
}

fn row_of(books: Ledger, payment: Payment, accepted: Explanation, place: Size) -> List<Text> {
  claim shows(result, books, payment, accepted, place)

  invoice = books.invoices[accepted.invoices()[place]]
  var row: List<Text> = [
    invoice.buyer.name,
    invoice.lot.str(),
    invoice.id.str(),
    money.format(invoice.amount),
    payment.id.str(),
  ]
  if place == 0 {
    row.extend([money.format(payment.amount), money.format(accepted.reading.fee)])
  }

  row
}

fn entries_of(decided: [Verdict]) -> List<Entry> {
  claim are_entries_before(result, decided, decided.size, 0)

  var entries = List<Entry>()
  for payment, verdict in decided {
    for place in 0..lots_released(verdict) {
      invariant are_entries_before(entries, decided, payment, place)

      entries.push(Entry { payment, place })
    }
  }

  entries
}

fn lots_released(verdict: Verdict) -> Size {
  if verdict is :released(accepted) { accepted.invoices().size } else { 0 }
}

pub fn laid_out(take rows: List<List<Text>>) -> Text {
  // The table has the headings, and then just these rows.
  claim before unicode.format_table(shown, _) { shown == [headings] + old rows }
  claim (old rows).is_empty()
    or (last unicode.format_table returned table and result.ends_with(table))

  title = "RELEASE: {rows.size.with_noun("lot", "lots")}\n"
  if rows.is_empty() { return title }

  rows.insert(0, headings)
  title + unicode.format_table(rows, [:left, :left, :left, :right, :left, :right, :right])
}
