// What follows the release list: the payments that are held, those still unexplained, and a line on
// the record.
import parallel
import printf
import ./ledger { Ledger, Payment }
import ./money { Amount, Money }
import ./record { Record }
import ./search { Candidates, Explanation }
import ./settlements { Settlement }
import ./verdicts { Doubt, Verdict }

// Passes both lists to `add`, a piece at a time. `all` and `decided` have an item for each of the
// ledger's payments.
pub fn write<E>(books: Ledger, all: [Candidates], decided: [Verdict], add: fn([u8]) fails E) {
  add("\n")
  write_held_list(books, all, decided, add)
  add("\n" + unexplained_list(books, decided))
}

// The held payments are nearly all of a large report. The cores fill a few pieces while the
// last few are written, so it's never all in memory.
const payments_per_piece = 32
const pieces_at_once = 12

fn write_held_list<E>(books: Ledger, all: [Candidates], decided: [Verdict], add: fn([u8]) fails E) {
  settled_by = settling_payments(books, decided)
  count = decided.count(verdict => verdict is :held(_))
  add("HOLD: {count.with_noun("payment", "payments")}\n")

  var ready = List<Text>.filled(pieces_at_once, ""), next = List<Text>.filled(pieces_at_once, "")
  for start in 0..decided.size by pieces_at_once * payments_per_piece {
    _ = parallel.both_complete(
      () => for piece in ready { add(piece) },
      () => next.parallel_each((i, edit piece) => {
        piece.clear()
        first = start + i * payments_per_piece
        for at in first..min(first + payments_per_piece, decided.size) {
          prefetch(books, all[at + 1..])
          :held(doubt) = decided[at] else continue
          add_held(edit piece, books, books.payments[at], doubt, all[at], settled_by)
        }
      }),
    )

    swap(edit ready, edit next)
  }

  for piece in ready { add(piece) }
}

// Other cores made the next payments' explanations and invoices, and those take a while to arrive.
fn prefetch(books: Ledger, next: [Candidates]) {
  if next.get(2) is some(candidates) {
    for at in 0..min(candidates.listed.size, 10) { candidates.listed.prefetch(at) }
  }

  if next.first() is some(candidates) {
    for explanation in candidates.listed.first_items(10) {
      for at in explanation.invoices() { books.invoices.prefetch(at) }
    }
  }
}

fn add_held(
  edit out: Text,
  books: Ledger,
  payment: Payment,
  doubt: Doubt,
  candidates: Candidates,
  settled_by: [u32?],
) {
  add_line(edit out, (edit text) => add_payment(edit text, payment))
  add_line(edit out, (edit text) => add_doubt(edit text, books, doubt, candidates))
  for explanation in candidates.listed {
    add_line(edit out, (edit text) => {
      text.add("  - ")
      if payment.buyer is none {
        text.add("{books.invoices[explanation.invoices()[0]].buyer.name}: ")
      }

      add_explanation(edit text, books, payment.amount, explanation, settled_by)
    })
  }

  unlisted = candidates.balanced + candidates.mistyped - candidates.listed.size
  if unlisted > 0 {
    out.add("  and {unlisted.with_commas()} more (see --show)\n")
  }
}

fn unexplained_list(books: Ledger, decided: [Verdict]) -> Text {
  var owing = Set<Str>()
  for invoice in books.invoices { owing.add(invoice.buyer.key) }
  count = decided.count(verdict => verdict is :unexplained)
  var out = "UNEXPLAINED: {count.with_noun("payment", "payments")}\n"
  for at, payment in books.payments {
    if decided[at] is not :unexplained { continue }
    add_line(edit out, (edit text) => add_payment(edit text, payment))
    if payment.buyer is some(buyer) and not owing.has(buyer.key) {
      out.add("  No unpaid invoice is in this name.\n")
    }
  }

  out
}

// Returns the payment that settles each invoice, if any.
fn settling_payments(books: Ledger, decided: [Verdict]) -> List<u32?> {
  var settled_by = List<u32?>.filled(books.invoices.size, none)
  for payment, verdict in decided {
    :released(accepted) = verdict else continue
    for invoice in accepted.invoices() { settled_by[invoice] = u32(payment) }
  }

  settled_by
}

fn add_payment(edit text: Text, payment: Payment) {
  text.add("{payment.id.str()}: ")
  money.add(edit text, payment.amount)
  if payment.buyer is some(buyer) { text.add(" from {buyer.name}") }
  if not payment.reference.str().is_empty() { text.add(", marked \"{payment.reference.str()}\"") }
}

fn add_doubt(edit text: Text, books: Ledger, doubt: Doubt, candidates: Candidates) {
  match doubt {
    :several => {
      text.add("  Competing explanations: {candidates.balanced.with_commas()} exact, ")
      text.add("{candidates.mistyped.with_commas()} with swapped digits.")
    }
    :mistyped => text.add("  Suspected typing error: it fits only if two digits were swapped.")
    :no_buyer => text.add("  It fits one set of lots, but nothing says who paid.")
    :contested(rival) =>
      text.add("  Contested: {books.payments[rival].id.str()} also pays for a lot here.")
  }
}

// Marks the invoices that this run settles, so that the clerk doesn't settle them again by hand.
fn add_explanation(
  edit text: Text,
  books: Ledger,
  received: Amount,
  explanation: Explanation,
  settled_by: [u32?],
) {
  for i, at in explanation.invoices() {
    if i > 0 { text.add(" + ") }
    text.add("{books.invoices[at].id.str()} (lot {books.invoices[at].lot.str()}")
    if settled_by[at] is some(payment) {
      text.add(", settled by {books.payments[payment].id.str()}")
    }

    text.push(')')
  }

  reading = explanation.reading
  add_amount(edit text, " = ", reading.total)
  if reading.fee > 0 { add_amount(edit text, ", less fee ", reading.fee) }
  if reading.swap(received) is some(swap) {
    add_amount(edit text, ", if ", swap.typed)
    add_amount(edit text, " was typed for ", swap.meant)
  }
}

inline fn add_amount(edit text: Text, words: Str, amount: Money) {
  text.add(words)
  money.add(edit text, amount)
}

const printable = ascii_set_where(c => c is ' '..='~')

// Adds what `fill` does as one line. A buyer writes the reference, and mustn't be able to forge a
// line of the report with it.
inline fn add_line(edit out: Text, fill: fn(edit Text)) {
  start = out.size
  fill(edit out)
  if out.bytes.skip(start, printable) < out.size {
    out.replace_range(start, out.size, printf.replace_control_chars(out[start..]))
  }

  out.push('\n')
}

// The report's last line, if there's a record.
pub fn record_summary(recorded: Record, released: [Settlement], is_saved: Bool) -> Text {
  added = released.sum(release => release.invoices.size)
  outcome = if is_saved { "{added.with_commas()} added" } else { "not saved" }
  "\nRECORD: {recorded.lot_count().with_noun("lot", "lots")} before, {outcome}\n"
}
