// paidlots INVOICES PAYMENTS [--fees FILE] [--show N] [--record FILE]
import cli
import io
import parallel
import system
import ./ledger { Ledger }
import ./record { Record }
import ./releases
import ./report
import ./search { Candidates }
import ./settlements { Settlement }
import ./sheets { BadLine }
import ./verdicts { Verdict }

// Matches tea buyers' payments to their unpaid lots, and lists the tea that can be released.
data Options {
  invoices: cli.File,  // CSV of unpaid lots: invoice, buyer, lot, amount
  payments: cli.File,  // CSV of money received: payment, buyer, amount, and perhaps reference
  fees: cli.File?,  // CSV of transfer fees that a bank may have kept: amount
  show: search.ListLimit = 10,  // list up to N explanations for each held payment
  record: cli.File?,  // CSV of the lots that are already settled, or an empty file to start one
}

Options is cli.Cli { invoices as "INVOICES", payments as "PAYMENTS" }

table Trouble | exit_code: u8 {
  bad_line    | 1
  unreadable  | 2
  lost_output | 3
}

data Failure { trouble: Trouble, message: Text }

fn read_file(file: cli.File) -> Text {
  io.read_text(file.path()) catch e {
    fail Failure { trouble: :unreadable, message: "{e.unquoted()}" }
  }
}

fn parse_file<T: Owned>(file: cli.File, text: Str, parse: fn(Str) -> T fails BadLine) -> T {
  parse(text) catch e {
    fail Failure { trouble: :bad_line, message: "{file}: line {e.line}: {e.problem}" }
  }
}

// The two long files are parsed side by side, but any trouble with the invoices is reported first.
fn read_books(options: Options) -> Ledger {
  claim if succeeds { result.has_no_repeats() }

  invoice_text = read_file(options.invoices)
  payment_text = read_file(options.payments) catch e {
    _ = parse_file(options.invoices, invoice_text, ledger.read_invoices)
    fail e
  }

  (invoices, payments) = parallel.both_complete(
    () => parse_file(options.invoices, invoice_text, ledger.read_invoices),
    () => parse_file(options.payments, payment_text, ledger.read_payments),
  )

  fees = if options.fees is some(file) {
    parse_file(file, read_file(file), ledger.read_fees)
  } else {
    []
  }

  Ledger { invoices, payments, fees }
}

// Returns the record, and what it leaves of the books.
fn parse_record(file: cli.File, text: Str, books: Ledger) -> (Record, Ledger) {
  parse_file(file, text, contents => {
    recorded = record.read(contents)
    unsettled = recorded.unsettled(books)
    (recorded, unsettled)
  })
}

fn record_summary(options: Options, recorded: Record) -> Text {
  if options.record is none { return "" }
  "\nRECORD: {recorded.lot_count().with_noun("lot", "lots")} before, not saved\n"
}

fn run(options: Options) {
  // There's one release list, it's for the books that were read, and it comes first.
  claim if succeeds { print_releases.calls.size == 1 }
  claim before print_releases(shown) {
    last releases.automatic(listed, _) returned released
      and identical(shown, released)
      and last read_books returned books
      and identical(listed, books)
  }

  // It has the verdicts that a plain search's counts give, so no release is withheld.
  claim before releases.automatic(listed, shown) {
    last verdicts.decide(judged, counts) returned made
      and identical(judged, listed)
      and search.have_plain_counts(counts, listed)
      and identical(shown, made)
  }

  claim before print_others(_, _, _, _) { print_releases returned _ }
  claim never uses Stdout except [print_releases, print_others]

  listed = read_books(options)
  (recorded, books) = if options.record is some(file) {
    parse_record(file, read_file(file), listed)
  } else {
    (Record(), listed)
  }

  candidates = search.find_candidates(books, options.show)
  decided = verdicts.decide(books, candidates)
  released = releases.automatic(books, decided)
  {
    print_releases(released)
    print_others(books, candidates, decided, record_summary(options, recorded))
  } catch e {
    fail Failure { trouble: :lost_output, message: "the report is incomplete: {e.text()}" }
  }
}

fn print_releases(released: [Settlement]) fails io.Error {
  proved require settlements.are_sound(released)
  claim if succeeds {
    io.printed() == releases.laid_out(releases.rows_of(released)).bytes
  }

  list = releases.laid_out(releases.rows_of(released))
  io.with_stdout(add => add(list))
}

fn print_others(books: Ledger, candidates: [Candidates], decided: [Verdict], ending: Str)
    fails io.Error {
  // This fails if any output is lost. Its own function can't be called beside a parallel loop.
  io.with_stdout(_ => {
    report.write(books, candidates, decided, piece => Stdout.write(piece))
    Stdout.write(ending)
  })
}

// The library's message leaves out the limit if the number is too large for an Int.
fn with_limit(take error: cli.Error) -> cli.Error {
  if error.reason is not :invalid or not "{error.name}".starts_with("--show") { return error }
  cli.invalid("paidlots", "--show must be 1 to {search.max_listed}")
}

fn main() -> u8 {
  options = cli.read<Options>("paidlots", reject_repeats: true) catch e {
    return cli.report(with_limit(e))
  }

  run(options) catch e {
    return io.report(e.trouble.exit_code, "paidlots: {system.unquoted_line(e.message)}")
  }

  0
}
