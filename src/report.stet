// What the clerk reads: the release list, the payments that are held, and those still unexplained.
import printf
import unicode
import ./ledger { Ledger, Payment }
import ./money
import ./search { Candidates, Explanation }
import ./verdicts { Doubt, Verdict }

// `all` and `decided` have an item for each of the ledger's payments.
pub fn write(books: Ledger, all: [Candidates], decided: [Verdict]) -> Text {
  [
    release_list(books, decided),
    held_list(books, all, decided),
    unexplained_list(books, decided),
  ].join("\n")
}

fn release_list(books: Ledger, decided: [Verdict]) -> Text {
  var rows = List<List<Text>>()
  for at, verdict in decided {
    :released(accepted) = verdict else continue
    payment = books.payments[at]
    for i, position in accepted.invoices {
      invoice = books.invoices[position]
      var row: List<Text> = [
        invoice.buyer.name,
        invoice.lot,
        invoice.id,
        money.format(invoice.amount),
        payment.id,
      ]

      // A payment's money is on its first row alone, so that the columns add up.
      if i == 0 {
        row.extend([money.format(payment.amount), money.format(accepted.reading.fee)])
      }

      rows.push(row)
    }
  }

  title = line("RELEASE: {rows.size.with_noun("lot", "lots")}")
  if rows.is_empty() { return title }

  rows.insert(0, ["Buyer", "Lot", "Invoice", "Amount", "Payment", "Received", "Fee"])
  title + unicode.format_table(rows, [:left, :left, :left, :right, :left, :right, :right])
}

fn held_list(books: Ledger, all: [Candidates], decided: [Verdict]) -> Text {
  settled_by = settling_payments(decided)
  count = decided.count(verdict => verdict is :held(_))
  var out = line("HOLD: {count.with_noun("payment", "payments")}")
  for at, verdict in decided {
    :held(doubt) = verdict else continue
    candidates = all[at]
    out.add(line(describe_payment(books.payments[at])))
    out.add(line("  {describe_doubt(books, doubt, candidates)}"))
    for explanation in candidates.listed {
      owner = books.invoices[explanation.invoices[0]].buyer.name
      prefix = if books.payments[at].buyer is none { "{owner}: " } else { "" }
      out.add(line("  - {prefix}{describe_explanation(books, explanation, settled_by)}"))
    }

    unlisted = candidates.balanced + candidates.mistyped - candidates.listed.size
    if unlisted > 0 {
      out.add(line("  and {unlisted.with_commas()} more (see --show)"))
    }
  }

  out
}

fn unexplained_list(books: Ledger, decided: [Verdict]) -> Text {
  owing = Set.of(books.invoices.map(invoice => invoice.buyer.key))
  count = decided.count(verdict => verdict is :unexplained)
  var out = line("UNEXPLAINED: {count.with_noun("payment", "payments")}")
  for at, payment in books.payments {
    if decided[at] is not :unexplained { continue }
    out.add(line(describe_payment(payment)))
    if payment.buyer is some(buyer) and not owing.has(buyer.key) {
      out.add(line("  No unpaid invoice is in this name."))
    }
  }

  out
}

// Maps each settled invoice to its payment.
fn settling_payments(decided: [Verdict]) -> Map<Size, Size> {
  var settled_by = Map<Size, Size>()
  for payment, verdict in decided {
    :released(accepted) = verdict else continue
    for invoice in accepted.invoices { settled_by[invoice] = payment }
  }

  settled_by
}

fn describe_payment(payment: Payment) -> Text {
  var text = "{payment.id}: {money.format(payment.amount)}"
  if payment.buyer is some(buyer) { text.add(" from {buyer.name}") }
  if not payment.reference.is_empty() { text.add(", marked \"{payment.reference}\"") }
  text
}

fn describe_doubt(books: Ledger, doubt: Doubt, candidates: Candidates) -> Text {
  match doubt {
    :several => "Competing explanations: {candidates.balanced.with_commas()} exact, "
      + "{candidates.mistyped.with_commas()} with swapped digits."
    :mistyped => "Suspected typing error: it fits only if two digits were swapped."
    :no_buyer => "It fits one set of lots, but nothing says who paid."
    :contested(rival) => "Contested: {books.payments[rival].id} also pays for a lot here."
  }
}

// Marks the invoices that this run settles, so that the clerk doesn't settle them again by hand.
fn describe_explanation(
  books: Ledger,
  explanation: Explanation,
  settled_by: Map<Size, Size>,
) -> Text {
  terms = explanation.invoices.map(at => {
    invoice = books.invoices[at]
    note = if settled_by.get(at) is some(payment) {
      ", settled by {books.payments[payment].id}"
    } else {
      ""
    }

    "{invoice.id} (lot {invoice.lot}{note})"
  })

  reading = explanation.reading
  var text = "{terms.join(" + ")} = {money.format(reading.total)}"
  if reading.fee > 0 { text.add(", less fee {money.format(reading.fee)}") }
  if reading.swap is some(swap) {
    text.add(", if {money.format(swap.typed)} was typed for {money.format(swap.meant)}")
  }

  text
}

// A buyer writes the reference, and mustn't be able to forge a line of the report with it.
fn line(text: Str) -> Text { printf.replace_control_chars(text) + "\n" }
