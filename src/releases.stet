// The release list, which is what the clerk acts on.
part proofs/releases

import printf
import unicode
import ./label { Label }
import ./ledger { Ledger, Payment }
import ./money
import ./search { Explanation }
import ./settlements { Settlement }
import ./verdicts { Verdict }

// Returns what the search's verdicts release, in the payments' order.
pub fn automatic(books: Ledger, decided: [Verdict]) -> List<Settlement> {
  proved require verdicts.are_safe(books, decided), books.has_no_repeats()
  claim settlements.are_sound(result) and every release in result { release.is_from(books) }

  // Each is for a payment that may release tea, and has just the lots that it may release.
  claim every release in result {
    any at, verdict in decided {
      verdict is :released(accepted)
        and verdicts.may_release(books, books.payments[at], accepted)
        and is_for(release, books, books.payments[at], accepted)
    }
  }

  // None is left out.
  claim every at, verdict in decided {
    if verdict is :released(accepted) {
      any release in result { is_for(release, books, books.payments[at], accepted) }
    }
  }

  var released = List<Settlement>()
  for at, verdict in decided {
    invariant settlements.are_sound(released)
      and every release in released { release.is_from(books) }
    invariant every release in released {
      any done in 0..at {
        decided[done] is :released(accepted)
          and is_for(release, books, books.payments[done], accepted)
      }
    }

    :released(accepted) = verdict else continue
    next = settlement_of(books, books.payments[at], accepted)
    prove every release in released { settlements.are_apart(release, next) } by {
      releases_are_apart(release, next, at, books, decided)
    }

    proof settlements.one_more(released, next)
    released.push(next)
  }

  released
}

fn settlement_of(books: Ledger, payment: Payment, accepted: Explanation) -> Settlement {
  proved require verdicts.pays_exactly(books, payment, accepted),
    books.payments.has(payment),
    ledger.are_distinct(books.invoices)
  claim is_for(result, books, payment, accepted) and result.is_from(books)
  claim result.balances() and ledger.are_distinct(result.invoices)

  invoices = accepted.invoices().map(position => books.invoices[position])
  Settlement { payment, invoices, fee: accepted.reading.fee }
}

pub spec fn is_for(
  release: Settlement,
  books: Ledger,
  payment: Payment,
  accepted: Explanation,
) -> Bool {
  release.payment == payment
    and release.fee == accepted.reading.fee
    and release.invoices.size == accepted.invoices().size
    and every place, position in accepted.invoices() {
      position < books.invoices.size and release.invoices[place] == books.invoices[position]
    }
}

// Joins two lists that are each in the order of `payments`, and keeps that order.
pub fn merged(
  chosen: [Settlement],
  take found: List<Settlement>,
  payments: [Payment],
) -> List<Settlement> {
  proved require settlements.are_sound(chosen), settlements.are_sound(found)
  proved require every choice in chosen {
    every other in found { settlements.are_apart(choice, other) }
  }

  claim is_permutation(result, old found + chosen) and settlements.are_sound(result)

  if chosen.is_empty() { return found }

  var positions = Map<Label, Size>()
  for at, payment in payments { positions[payment.id] = at }
  found.extend(chosen)
  spec unsorted = found
  found.sort_by(release => positions.get(release.payment.id) else panic("each payment is listed"))
  proof settlements.order_is_ignored(found, unsorted)
  found
}

const headings: List<Text> = ["Buyer", "Lot", "Invoice", "Amount", "Payment", "Received", "Fee"]

// A row is for a release, and for the invoice that has this place in it.
data Entry { release: Size, place: Size }

pub fn rows_of(released: [Settlement]) -> List<List<Text>> {
  proved require settlements.are_sound(released)

  // Each row shows a released lot, and its payment.
  claim every row in result {
    any release in released {
      any place in 0..release.invoices.size { shows(row, release, place) }
    }
  }

  // Each released lot has a row.
  claim every release in released {
    every place in 0..release.invoices.size {
      any row in result { shows(row, release, place) }
    }
  }

  // No two rows have the same lot, or the same invoice.
  claim every j in 0..result.size {
    every i in 0..j {
      result[i].get(1) != result[j].get(1) and result[i].get(2) != result[j].get(2)
    }
  }

  entries = entries_of(released)
  var rows = List<List<Text>>()
  for done, entry in entries {
    invariant rows.size == done and every i, row in rows { is_row_for(row, entries[i], released) }

    rows.push(row_of(released[entry.release], entry.place))
  }

  prove every j in 0..rows.size {
    every i in 0..j {
      rows[i].get(1) != rows[j].get(1) and rows[i].get(2) != rows[j].get(2)
    }
  } by {
    rows_differ(rows[i], entries[i], rows[j], entries[j], released)
  }

  prove every at, release in released {
    every place in 0..release.invoices.size { entries.has(Entry { release: at, place }) }
  }

  rows
}

// A payment's money is on its first row alone, so that the columns add up.
pub spec fn shows(row: [Text], release: Settlement, place: Int) -> Bool {
  invoice = release.invoices.get(place) else return false
  row.size == (if place == 0 { 7 } else { 5 })
    and row[0] == invoice.buyer.name
    and row[1] == invoice.lot.str()
    and row[2] == invoice.id.str()
    and row[3] == money.format(invoice.amount)
    and row[4] == release.payment.id.str()
    and (place > 0
      or (row[5] == money.format(release.payment.amount) and row[6] == money.format(release.fee)))
}

fn row_of(release: Settlement, place: Size) -> List<Text> {
  claim shows(result, release, place)

  invoice = release.invoices[place]
  var row: List<Text> = [
    invoice.buyer.name,
    invoice.lot.str(),
    invoice.id.str(),
    money.format(invoice.amount),
    release.payment.id.str(),
  ]
  if place == 0 {
    row.extend([money.format(release.payment.amount), money.format(release.fee)])
  }

  row
}

fn entries_of(released: [Settlement]) -> List<Entry> {
  claim are_entries_before(result, released, released.size, 0)

  var entries = List<Entry>()
  for at, release in released {
    for place in 0..release.invoices.size {
      invariant are_entries_before(entries, released, at, place)

      entries.push(Entry { release: at, place })
    }
  }

  entries
}

pub fn laid_out(take rows: List<List<Text>>) -> Text {
  // The table has the headings, and then just these rows.
  claim before unicode.format_table(shown, _) { shown == [headings] + old rows }
  claim (old rows).is_empty()
    or (last unicode.format_table returned table and result.ends_with(table))

  title = "RELEASE: {rows.size.with_noun("lot", "lots")}\n"
  if rows.is_empty() { return title }

  rows.insert(0, headings)
  title + unicode.format_table(rows, [:left, :left, :left, :right, :left, :right, :right])
}

// This goes directly under the table.
pub fn chosen_line(chosen: [Settlement]) -> Text {
  if chosen.is_empty() { return "" }
  ids = chosen.map(release => release.payment.id.str()).join(", ")
  "Chosen by the clerk: {printf.replace_control_chars(ids)}\n"
}

// This ends the release section.
pub fn kept_back_line(kept_back: [Settlement]) -> Text {
  if kept_back.is_empty() { return "" }
  lots = kept_back.flat_map(settlement => {
    settlement.invoices.map(invoice => "{invoice.lot.str()} ({settlement.payment.id.str()})")
  })

  // A table of one cell spells any control characters just as the release list does.
  unicode.format_table([["Paid for but kept back: {lots.join(", ")}"]], [])
}
