// Reads the files that a run never changes, which are all but the record.
import cli
import io
import parallel
import ./command_line { Options }
import ./failures { bad_line, unreadable }
import ./ledger { Ledger }
import ./sheets { BadLine }

pub fn read_file(file: cli.File) -> Text {
  io.read_text(file.path()) catch e { fail unreadable(e) }
}

pub fn parse_file<T: Owned>(file: cli.File, text: Str, parse: fn(Str) -> T fails BadLine) -> T {
  parse(text) catch e { fail bad_line(file, e) }
}

// The two long files are parsed side by side, but any trouble with the invoices is reported first.
pub fn read_books(options: Options) -> Ledger {
  claim if succeeds { result.has_no_repeats() }

  invoice_text = read_file(options.invoices)
  payment_text = read_file(options.payments) catch e {
    _ = parse_file(options.invoices, invoice_text, ledger.read_invoices)
    fail e
  }

  (invoices, payments) = parallel.both_complete(
    () => parse_file(options.invoices, invoice_text, ledger.read_invoices),
    () => parse_file(options.payments, payment_text, ledger.read_payments),
  )

  fees = if options.fees is some(file) {
    parse_file(file, read_file(file), ledger.read_fees)
  } else {
    []
  }

  Ledger { invoices, payments, fees }
}
