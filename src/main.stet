// The command. It reads the files, settles the payments, saves the record and prints the report.
import cli
import file_changes { Snapshot }
import file_details
import io
import parallel
import ./choices { Choices }
import ./command_line { Options }
import ./failures { bad_line, not_saved, unreadable }
import ./ledger { Ledger }
import ./record { Record }
import ./releases
import ./report
import ./search { Candidates }
import ./settlements { Settlement }
import ./sheets { BadLine }
import ./stops { Stops }
import ./verdicts { Verdict }

// The only write is a save of the record, and that keeps every byte that was there.
claim never uses files except [files.read, Snapshot.replace_if_unchanged]

claim before Snapshot.replace_if_unchanged(seen, _, written) {
  seen.bytes is some(earlier) and written.starts_with(earlier)
}

// A save never parts the record from another of its names: the file was just seen to have no other.
claim before Snapshot.replace_if_unchanged(_, path, _) {
  last file_details.metadata(asked, true) returned found
    and identical(asked, path)
    and if found is some(details) { details.links <= 1 }
}

fn read_file(file: cli.File) -> Text {
  io.read_text(file.path()) catch e { fail unreadable(e) }
}

fn parse_file<T: Owned>(file: cli.File, text: Str, parse: fn(Str) -> T fails BadLine) -> T {
  parse(text) catch e { fail bad_line(file, e) }
}

// The two long files are parsed side by side, but any trouble with the invoices is reported first.
fn read_books(options: Options) -> Ledger {
  claim if succeeds { result.has_no_repeats() }

  invoice_text = read_file(options.invoices)
  payment_text = read_file(options.payments) catch e {
    _ = parse_file(options.invoices, invoice_text, ledger.read_invoices)
    fail e
  }

  (invoices, payments) = parallel.both_complete(
    () => parse_file(options.invoices, invoice_text, ledger.read_invoices),
    () => parse_file(options.payments, payment_text, ledger.read_payments),
  )

  fees = if options.fees is some(file) {
    parse_file(file, read_file(file), ledger.read_fees)
  } else {
    []
  }

  Ledger { invoices, payments, fees }
}

// The record, and its file as this run found it.
type RecordFile { file: cli.File, seen: Snapshot, recorded: Record }
  claim @seen.bytes is some(bytes) and bytes == @recorded.text.bytes

fn read_record(file: cli.File) -> RecordFile {
  seen = file_changes.snapshot(file.path()) catch e { fail unreadable(e) }
  bytes = seen.bytes else fail unreadable(io.error(file.path(), :missing))
  text = bytes.utf8() else fail unreadable(io.error(file.path(), :not_utf8))
  recorded = parse_file(file, text, record.read)
  RecordFile { file, seen, recorded }
}

// Returns false, and saves nothing, if the file has changed since it was read.
fn RecordFile.save(self, released: [Settlement]) -> Bool {
  claim if succeeds and result {
    last Record.text_with(base, added) returned text
      and identical(base, @recorded)
      and identical(added, released)
      and last Snapshot.replace_if_unchanged(_, _, written) returned _
      and written == text.bytes
  }

  (path, contents) = (@file.path(), @recorded.text_with(released))
  details = file_details.metadata(path, follow: true) catch e { fail not_saved(e.unquoted()) }
  if details is some(found) and found.links > 1 {
    fail not_saved("{@file} has several hard links, and a save would leave the others out of date")
  }

  @seen.replace_if_unchanged(path, contents) catch e {
    if e.reason is :changed { return false }

    // A disk can fail after the new file is in place, and then no later run would list these lots.
    note = if @may_have_grown() {
      ". Check its last rows for lots that weren't printed"
    } else {
      ""
    }

    fail not_saved("{e.unquoted()}{note}")
  }

  true
}

fn RecordFile.may_have_grown(self) -> Bool {
  now = io.stat(@file.path()) catch _ { return true }
  now is some(found) and found.size > @recorded.text.size
}

fn record_summary(recorded: Record, released: [Settlement], is_saved: Bool) -> Text {
  added = released.sum(release => release.invoices.size)
  outcome = if is_saved { "{added.with_commas()} added" } else { "not saved" }
  "\nRECORD: {recorded.lot_count().with_noun("lot", "lots")} before, {outcome}\n"
}

data ChoiceFile { file: cli.File, choices: Choices }

// Returns what's newly chosen, and the books without anything that's recorded or chosen.
fn set_aside(
  take books: Ledger,
  kept: RecordFile?,
  picked: ChoiceFile?,
) -> (List<Settlement>, Ledger) {
  proved require books.has_no_repeats()
  claim if succeeds {
    settlements.are_sound(result.0)
      and result.1.has_no_repeats()
      and result.1.is_part_of(old books)
      and every choice in result.0 { choice.is_from(old books) and choice.is_outside(result.1) }
  }

  // Nothing that's recorded is chosen, or left for the search to release.
  claim if succeeds and kept is some(found) {
    every release: Settlement {
      if result.0.has(release) or release.is_from(result.1) { found.recorded.has_none_of(release) }
    }
  }

  // Nothing else is left out, since it might be a rival.
  claim if succeeds {
    every payment in (old books).payments {
      result.1.payments.has(payment)
        or (kept is some(found) and found.recorded.has_payment(payment.id))
        or any choice in result.0 { choice.payment == payment }
    }
  }

  claim if succeeds {
    every invoice in (old books).invoices {
      result.1.invoices.has(invoice)
        or (kept is some(found) and found.recorded.has_invoice(invoice.id))
        or (picked is some(given) and given.choices.payment_for(invoice) is not none)
    }
  }

  claim if succeeds and picked is some(given) {
    last Choices.apply(applied, _, _) returned parts
      and identical(applied, given.choices)
      and identical(result, parts)
  }

  claim if kept is none and picked is none {
    succeeds and result.0.is_empty() and identical(result.1, old books)
  }

  if kept is some(found) {
    books = found.recorded.unsettled(books) catch e { fail bad_line(found.file, e) }
  }

  given = picked else return ([], books)
  given.choices.apply(books, kept?.recorded else Record()) catch e { fail bad_line(given.file, e) }
}

data StopFile { file: cli.File, stops: Stops }

spec fn has_no_stopped_lot(released: [Settlement], stopped: StopFile?) -> Bool {
  given = stopped else return true
  every release in released {
    every invoice in release.invoices { not given.stops.has(invoice.lot) }
  }
}

fn checked_stops(stopped: StopFile?, listed: Ledger, kept: RecordFile?) -> Stops {
  given = stopped else return Stops()
  given.stops.check(listed.invoices, kept?.recorded else Record()) catch e {
    fail bad_line(given.file, e)
  }

  given.stops
}

fn run(options: Options) {
  // There's one release list, and it's for the books that were read.
  claim if succeeds { print_releases.calls.size == 1 }
  claim before settle(_, given, _, _) { last read_books returned books and identical(given, books) }
  claim before settle(_, _, given, _) { (given is none) == (options.choices is none) }
  claim before settle(_, _, _, given) {
    if given is some(found) {
      options.stop is not none
        and last stops.read returned parsed
        and identical(found.stops, parsed)
    } else {
      options.stop is none
    }
  }

  claim never uses Stdout except [print_releases, print_others]

  listed = read_books(options)
  picked: ChoiceFile? = if options.choices is some(file) {
    ChoiceFile { file, choices: parse_file(file, read_file(file), choices.read) }
  } else {
    none
  }

  stopped: StopFile? = if options.stop is some(file) {
    StopFile { file, stops: parse_file(file, read_file(file), stops.read) }
  } else {
    none
  }

  // If another run saves first, this one starts again from the record that it left.
  while not settle(options, listed, picked, stopped) {}
}

// Returns false, having saved and printed nothing, if the record changed meanwhile.
fn settle(options: Options, listed: Ledger, picked: ChoiceFile?, stopped: StopFile?) -> Bool {
  proved require listed.has_no_repeats()

  // The release list comes first. It has what's chosen, and what the rest of the books release,
  // less just the payments that cover a stopped lot.
  claim if succeeds { print_releases.calls.size == Int(result) }
  claim before print_releases(shown, _) {
    last releases.merged returned paid
      and if stopped is some(given) {
        shown == paid.filter(settlement => given.stops.has_none_of(settlement))
      } else {
        identical(shown, paid)
      }
  }

  claim before releases.merged(first, second, _) {
    last set_aside returned parts
      and identical(first, parts.0)
      and last releases.automatic(searched, _) returned found
      and identical(searched, parts.1)
      and identical(second, found)
  }

  claim before set_aside(whole, _, given) { identical(whole, listed) and identical(given, picked) }
  claim before print_others(_, _, _, _) { print_releases returned _ }

  // It has the verdicts that a plain search's counts give, so no release is withheld.
  claim before releases.automatic(searched, shown) {
    last verdicts.decide(judged, counts) returned made
      and identical(judged, searched)
      and search.have_plain_counts(counts, searched)
      and identical(shown, made)
  }

  // All that's released is in the books, and none of it was in the record.
  claim before print_releases(shown, _) {
    every release in shown {
      release.is_from(listed)
        and (options.record is none
          or (last read_record returned found and found.recorded.has_none_of(release)))
    }
  }

  // A stopped lot is never released or saved.
  claim before print_releases(shown, _) { has_no_stopped_lot(shown, stopped) }
  claim before RecordFile.save(_, saved) { has_no_stopped_lot(saved, stopped) }

  // With --save it's saved before it's printed, and without that nothing is written.
  claim before print_releases(shown, _) {
    not options.save or (last RecordFile.save(_, saved) returned true and identical(saved, shown))
  }

  claim options.save or Snapshot.replace_if_unchanged never called

  kept: RecordFile? = if options.record is some(file) { read_record(file) } else { none }
  (chosen, books) = set_aside(listed, kept, picked)
  in_force = checked_stops(stopped, listed, kept)
  candidates = search.find_candidates(books, options.show)
  decided = verdicts.decide(books, candidates)
  paid = releases.merged(chosen, releases.automatic(books, decided), listed.payments)

  // Stops come after the search, since leaving a stopped lot out of it could release a rival.
  (released, kept_back) = in_force.split(paid)
  last_lines = releases.chosen_line(in_force.split(chosen).0) + releases.kept_back_line(kept_back)
  var ending = ""
  if kept is some(found) {
    if options.save and not found.save(released) { return false }
    ending = record_summary(found.recorded, released, options.save)
  }

  {
    print_releases(released, last_lines)
    print_others(books, candidates, decided, ending)
  } catch e {
    fail failures.lost_output(e, options.save)
  }

  true
}

fn print_releases(released: [Settlement], last_lines: Str) fails io.Error {
  proved require settlements.are_sound(released)
  claim if succeeds {
    io.printed() == releases.laid_out(releases.rows_of(released)).bytes + last_lines.bytes
  }

  list = releases.laid_out(releases.rows_of(released)) + last_lines
  io.with_stdout(add => add(list))
}

fn print_others(books: Ledger, candidates: [Candidates], decided: [Verdict], ending: Str)
    fails io.Error {
  // This fails if any output is lost. Its own function can't be called beside a parallel loop.
  io.with_stdout(_ => {
    report.write(books, candidates, decided, piece => Stdout.write(piece))
    Stdout.write(ending)
  })
}

fn main() -> u8 {
  options = command_line.read() catch e { return cli.report(e) }
  run(options) catch e { return e.report() }

  0
}
