// The command. It reads the files, settles the payments, saves the record and prints the report.
import cli
import file_changes { Snapshot }
import file_details
import io
import ./command_line { Options }
import ./failures
import ./inputs { Inputs, Parsed }
import ./reconciliation { Reconciliation }
import ./record_files { RecordFile }
import ./releases
import ./report
import ./settlements { Settlement }
import ./stops { Stops }

// The only write is a save of the record, and that keeps every byte that was there.
claim never uses files except [files.read, Snapshot.replace_if_unchanged]

claim before Snapshot.replace_if_unchanged(seen, _, written) {
  seen.bytes is some(earlier) and written.starts_with(earlier)
}

// A save never parts the record from another of its names: the file was just seen to have no other.
claim before Snapshot.replace_if_unchanged(_, path, _) {
  last file_details.metadata(asked, true) returned found
    and identical(asked, path)
    and if found is some(details) { details.links <= 1 }
}

fn run(options: Options) {
  // There's one release list, and it's for the files that were read.
  claim if succeeds { print_releases.calls.size == 1 }
  claim before settle(_, passed) { last inputs.read returned found and identical(passed, found) }
  claim never uses Stdout except [print_releases, print_others]

  given = inputs.read(options)

  // If another run saves first, this one starts again from the record that it left.
  while not settle(options, given) {}
}

// Returns false, having saved and printed nothing, if the record changed meanwhile.
fn settle(options: Options, given: Inputs) -> Bool {
  proved require given.books.has_no_repeats()

  // The release list comes first, and it's the one that was worked out for these files.
  claim if succeeds { print_releases.calls.size == Int(result) }
  claim before print_others(_, _) { print_releases returned _ }
  claim before print_releases(shown, _) {
    last reconciliation.of(passed, _, _) returned outcome
      and identical(passed, given)
      and identical(shown, outcome.released)
  }

  // All that's released is in the books, and none of it was in the record.
  claim before print_releases(shown, _) {
    every release in shown {
      release.is_from(given.books)
        and (options.record is none
          or (last record_files.read returned found and found.recorded.has_none_of(release)))
    }
  }

  // A stopped lot is never released or saved.
  claim before print_releases(shown, _) { has_no_stopped_lot(shown, given.stops) }
  claim before RecordFile.save(_, saved) { has_no_stopped_lot(saved, given.stops) }

  // With --save it's saved before it's printed, and without that nothing is written.
  claim before print_releases(shown, _) {
    not options.save or (last RecordFile.save(_, saved) returned true and identical(saved, shown))
  }

  claim options.save or Snapshot.replace_if_unchanged never called

  record_file = options.record.map(file => record_files.read(file))
  outcome = reconciliation.of(given, record_file, options.show)
  if options.save and record_file is some(found) and not found.save(outcome.released) {
    return false
  }

  print_report(outcome, record_file, options.save) catch e {
    fail failures.lost_output(e, options.save)
  }

  true
}

spec fn has_no_stopped_lot(released: [Settlement], stop_file: Parsed<Stops>?) -> Bool {
  given = stop_file else return true
  every release in released {
    every invoice in release.invoices { not given.contents.has(invoice.lot) }
  }
}

fn print_report(outcome: Reconciliation, record_file: RecordFile?, is_saved: Bool) fails io.Error {
  proved require settlements.are_sound(outcome.released)

  ending = if record_file is some(found) {
    report.record_summary(found.recorded, outcome.released, is_saved)
  } else {
    ""
  }

  print_releases(outcome.released, outcome.footnotes)
  print_others(outcome, ending)
}

fn print_releases(released: [Settlement], footnotes: Str) fails io.Error {
  proved require settlements.are_sound(released)
  claim if succeeds {
    io.printed() == releases.laid_out(releases.rows_of(released)).bytes + footnotes.bytes
  }

  list = releases.laid_out(releases.rows_of(released)) + footnotes
  io.with_stdout(add => add(list))
}

fn print_others(outcome: Reconciliation, ending: Str) fails io.Error {
  // This fails if any output is lost. Its own function can't be called beside a parallel loop.
  io.with_stdout(_ => {
    report.write(
      outcome.searched,
      outcome.candidates,
      outcome.decided,
      piece => Stdout.write(piece),
    )
    Stdout.write(ending)
  })
}

fn main() -> u8 {
  options = command_line.read() catch e { return cli.report(e) }
  run(options) catch e { return e.report() }

  0
}
