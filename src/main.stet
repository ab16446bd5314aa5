// The command. It reads the files, settles the payments, saves the record and prints the report.
import cli
import file_changes { Snapshot }
import file_details
import io
import ./choices { Choices }
import ./command_line { Options }
import ./failures { bad_line }
import ./inputs { Inputs, Parsed }
import ./ledger { Ledger }
import ./record { Record }
import ./record_files { RecordFile }
import ./releases
import ./report
import ./search { Candidates }
import ./settlements { Settlement }
import ./stops { Stops }
import ./verdicts { Verdict }

// The only write is a save of the record, and that keeps every byte that was there.
claim never uses files except [files.read, Snapshot.replace_if_unchanged]

claim before Snapshot.replace_if_unchanged(seen, _, written) {
  seen.bytes is some(earlier) and written.starts_with(earlier)
}

// A save never parts the record from another of its names: the file was just seen to have no other.
claim before Snapshot.replace_if_unchanged(_, path, _) {
  last file_details.metadata(asked, true) returned found
    and identical(asked, path)
    and if found is some(details) { details.links <= 1 }
}

// Returns what's newly chosen, and the books without anything that's recorded or chosen.
fn set_aside(
  take books: Ledger,
  record_file: RecordFile?,
  choice_file: Parsed<Choices>?,
) -> (List<Settlement>, Ledger) {
  proved require books.has_no_repeats()
  claim if succeeds {
    settlements.are_sound(result.0)
      and result.1.has_no_repeats()
      and result.1.is_part_of(old books)
      and every choice in result.0 { choice.is_from(old books) and choice.is_outside(result.1) }
  }

  // Nothing that's recorded is chosen, or left for the search to release.
  claim if succeeds and record_file is some(found) {
    every release: Settlement {
      if result.0.has(release) or release.is_from(result.1) { found.recorded.has_none_of(release) }
    }
  }

  // Nothing else is left out, since it might be a rival.
  claim if succeeds {
    every payment in (old books).payments {
      result.1.payments.has(payment)
        or (record_file is some(found) and found.recorded.has_payment(payment.id))
        or any choice in result.0 { choice.payment == payment }
    }
  }

  claim if succeeds {
    every invoice in (old books).invoices {
      result.1.invoices.has(invoice)
        or (record_file is some(found) and found.recorded.has_invoice(invoice.id))
        or (choice_file is some(given) and given.contents.payment_for(invoice) is not none)
    }
  }

  claim if succeeds and choice_file is some(given) {
    last Choices.apply(applied, _, _) returned parts
      and identical(applied, given.contents)
      and identical(result, parts)
  }

  claim if record_file is none and choice_file is none {
    succeeds and result.0.is_empty() and identical(result.1, old books)
  }

  if record_file is some(found) {
    books = found.recorded.unsettled(books) catch e { fail bad_line(found.file, e) }
  }

  given = choice_file else return ([], books)
  given.contents.apply(books, record_file?.recorded else Record()) catch e {
    fail bad_line(given.file, e)
  }
}

spec fn has_no_stopped_lot(released: [Settlement], stop_file: Parsed<Stops>?) -> Bool {
  given = stop_file else return true
  every release in released {
    every invoice in release.invoices { not given.contents.has(invoice.lot) }
  }
}

fn checked_stops(stop_file: Parsed<Stops>?, books: Ledger, record_file: RecordFile?) -> Stops {
  given = stop_file else return Stops()
  given.contents.check(books.invoices, record_file?.recorded else Record()) catch e {
    fail bad_line(given.file, e)
  }

  given.contents
}

fn run(options: Options) {
  // There's one release list, and it's for the files that were read.
  claim if succeeds { print_releases.calls.size == 1 }
  claim before settle(_, passed) { last inputs.read returned found and identical(passed, found) }
  claim never uses Stdout except [print_releases, print_others]

  given = inputs.read(options)

  // If another run saves first, this one starts again from the record that it left.
  while not settle(options, given) {}
}

// Returns false, having saved and printed nothing, if the record changed meanwhile.
fn settle(options: Options, given: Inputs) -> Bool {
  proved require given.books.has_no_repeats()

  // The release list comes first. It has what's chosen, and what the rest of the books release,
  // less just the payments that cover a stopped lot.
  claim if succeeds { print_releases.calls.size == Int(result) }
  claim before print_releases(shown, _) {
    last releases.merged returned paid
      and if given.stops is some(stop_file) {
        shown == paid.filter(settlement => stop_file.contents.has_none_of(settlement))
      } else {
        identical(shown, paid)
      }
  }

  claim before releases.merged(first, second, _) {
    last set_aside returned parts
      and identical(first, parts.0)
      and last releases.automatic(searched, _) returned found
      and identical(searched, parts.1)
      and identical(second, found)
  }

  claim before set_aside(whole, _, choice_file) {
    identical(whole, given.books) and identical(choice_file, given.choices)
  }

  claim before print_others(_, _, _, _) { print_releases returned _ }

  // It has the verdicts that a plain search's counts give, so no release is withheld.
  claim before releases.automatic(searched, shown) {
    last verdicts.decide(judged, counts) returned made
      and identical(judged, searched)
      and search.have_plain_counts(counts, searched)
      and identical(shown, made)
  }

  // All that's released is in the books, and none of it was in the record.
  claim before print_releases(shown, _) {
    every release in shown {
      release.is_from(given.books)
        and (options.record is none
          or (last record_files.read returned found and found.recorded.has_none_of(release)))
    }
  }

  // A stopped lot is never released or saved.
  claim before print_releases(shown, _) { has_no_stopped_lot(shown, given.stops) }
  claim before RecordFile.save(_, saved) { has_no_stopped_lot(saved, given.stops) }

  // With --save it's saved before it's printed, and without that nothing is written.
  claim before print_releases(shown, _) {
    not options.save or (last RecordFile.save(_, saved) returned true and identical(saved, shown))
  }

  claim options.save or Snapshot.replace_if_unchanged never called

  record_file: RecordFile? = if options.record is some(file) {
    record_files.read(file)
  } else {
    none
  }

  (chosen, rest) = set_aside(given.books, record_file, given.choices)
  stopped_lots = checked_stops(given.stops, given.books, record_file)
  candidates = search.find_candidates(rest, options.show)
  decided = verdicts.decide(rest, candidates)
  paid = releases.merged(chosen, releases.automatic(rest, decided), given.books.payments)

  // Stops come after the search, since leaving a stopped lot out of it could release a rival.
  (released, kept_back) = stopped_lots.split(paid)
  last_lines =
    releases.chosen_line(stopped_lots.split(chosen).0) + releases.kept_back_line(kept_back)
  var ending = ""
  if record_file is some(found) {
    if options.save and not found.save(released) { return false }
    ending = report.record_summary(found.recorded, released, options.save)
  }

  {
    print_releases(released, last_lines)
    print_others(rest, candidates, decided, ending)
  } catch e {
    fail failures.lost_output(e, options.save)
  }

  true
}

fn print_releases(released: [Settlement], last_lines: Str) fails io.Error {
  proved require settlements.are_sound(released)
  claim if succeeds {
    io.printed() == releases.laid_out(releases.rows_of(released)).bytes + last_lines.bytes
  }

  list = releases.laid_out(releases.rows_of(released)) + last_lines
  io.with_stdout(add => add(list))
}

fn print_others(books: Ledger, candidates: [Candidates], decided: [Verdict], ending: Str)
    fails io.Error {
  // This fails if any output is lost. Its own function can't be called beside a parallel loop.
  io.with_stdout(_ => {
    report.write(books, candidates, decided, piece => Stdout.write(piece))
    Stdout.write(ending)
  })
}

fn main() -> u8 {
  options = command_line.read() catch e { return cli.report(e) }
  run(options) catch e { return e.report() }

  0
}
