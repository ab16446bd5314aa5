// Reads the files that a run never changes, which are all but the record.
import cli
import io
import parallel
import ./choices { Choices }
import ./command_line { Options }
import ./failures { bad_line, unreadable }
import ./ledger { Ledger }
import ./sheets { BadLine }
import ./stops { Stops }

// What was read from a file. The file is kept, to name in a later refusal.
pub data Parsed<T> { file: cli.File, contents: T }

pub data Inputs { books: Ledger, choices: Parsed<Choices>?, stops: Parsed<Stops>? }

pub fn read(options: Options) -> Inputs {
  claim if succeeds {
    result.books.has_no_repeats()
      and last read_books returned books
      and identical(result.books, books)
  }

  // Choices and stops that are given aren't dropped.
  claim if succeeds { (result.choices is none) == (options.choices is none) }
  claim if succeeds {
    if result.stops is some(given) {
      options.stop is not none
        and last stops.read returned parsed
        and identical(given.contents, parsed)
    } else {
      options.stop is none
    }
  }

  Inputs {
    books: read_books(options),
    choices: read_if_given(options.choices, choices.read),
    stops: read_if_given(options.stop, stops.read),
  }
}

// The two long files are parsed side by side, but any trouble with the invoices is reported first.
fn read_books(options: Options) -> Ledger {
  claim if succeeds { result.has_no_repeats() }

  invoice_text = read_file(options.invoices)
  payment_text = read_file(options.payments) catch e {
    _ = parse_file(options.invoices, invoice_text, ledger.read_invoices)
    fail e
  }

  (invoices, payments) = parallel.both_complete(
    () => parse_file(options.invoices, invoice_text, ledger.read_invoices),
    () => parse_file(options.payments, payment_text, ledger.read_payments),
  )

  fees = read_if_given(options.fees, ledger.read_fees)?.contents else []
  Ledger { invoices, payments, fees }
}

fn read_if_given<T: Owned>(given: cli.File?, parse: fn(Str) -> T fails BadLine) -> Parsed<T>? {
  file = try given
  Parsed { file, contents: parse_file(file, read_file(file), parse) }
}

fn read_file(file: cli.File) -> Text {
  io.read_text(file.path()) catch e { fail unreadable(e) }
}

pub fn parse_file<T: Owned>(file: cli.File, text: Str, parse: fn(Str) -> T fails BadLine) -> T {
  parse(text) catch e { fail bad_line(file, e) }
}
