// Works out what a run releases, from all that it has read. Nothing here reads, saves or prints.
import ./choices { Choices }
import ./failures { bad_line }
import ./inputs { Inputs, Parsed }
import ./ledger { Ledger }
import ./record { Record }
import ./record_files { RecordFile }
import ./releases
import ./search { Candidates, ListLimit }
import ./settlements { Settlement }
import ./stops { Stops }
import ./verdicts { Verdict }

pub data Reconciliation {
  released: List<Settlement>,    // the release list
  footnotes: Text,               // its last lines, on what was chosen and what's kept back
  searched: Ledger,              // the books without what's recorded or chosen
  candidates: List<Candidates>,  // for each payment that was searched
  decided: List<Verdict>,        // likewise
}

// Fails if the record, the choices or the stops disagree with the books or with each other.
pub fn of(given: Inputs, record_file: RecordFile?, limit: ListLimit) -> Reconciliation {
  proved require given.books.has_no_repeats()

  // It releases what's chosen, and what the rest of the books release, less just the payments that
  // cover a stopped lot.
  claim if succeeds {
    last releases.merged returned paid
      and if given.stops is some(stop_file) {
        result.released == paid.filter(settlement => stop_file.contents.has_none_of(settlement))
      } else {
        identical(result.released, paid)
      }
  }

  claim before releases.merged(first, second, _) {
    last set_aside returned parts
      and identical(first, parts.0)
      and last releases.automatic(searched, _) returned found
      and identical(searched, parts.1)
      and identical(second, found)
  }

  claim before set_aside(whole, _, choice_file) {
    identical(whole, given.books) and identical(choice_file, given.choices)
  }

  // It has the verdicts that a plain search's counts give, so no release is withheld.
  claim before releases.automatic(searched, shown) {
    last verdicts.decide(judged, counts) returned made
      and identical(judged, searched)
      and search.have_plain_counts(counts, searched)
      and identical(shown, made)
  }

  (chosen, searched) = set_aside(given.books, record_file, given.choices)
  stopped_lots = checked_stops(given.stops, given.books, record_file)
  candidates = search.find_candidates(searched, limit)
  decided = verdicts.decide(searched, candidates)
  paid = releases.merged(chosen, releases.automatic(searched, decided), given.books.payments)

  // Stops come after the search, since leaving a stopped lot out of it could release a rival.
  (released, kept_back) = stopped_lots.split(paid)
  footnotes =
    releases.chosen_line(stopped_lots.split(chosen).0) + releases.kept_back_line(kept_back)
  Reconciliation { released, footnotes, searched, candidates, decided }
}

// Returns what's newly chosen, and the books without anything that's recorded or chosen.
fn set_aside(
  take books: Ledger,
  record_file: RecordFile?,
  choice_file: Parsed<Choices>?,
) -> (List<Settlement>, Ledger) {
  proved require books.has_no_repeats()
  claim if succeeds {
    settlements.are_sound(result.0)
      and result.1.has_no_repeats()
      and result.1.is_part_of(old books)
      and every choice in result.0 { choice.is_from(old books) and choice.is_outside(result.1) }
  }

  // Nothing that's recorded is chosen, or left for the search to release.
  claim if succeeds and record_file is some(found) {
    every release: Settlement {
      if result.0.has(release) or release.is_from(result.1) { found.recorded.has_none_of(release) }
    }
  }

  // Nothing else is left out, since it might be a rival.
  claim if succeeds {
    every payment in (old books).payments {
      result.1.payments.has(payment)
        or (record_file is some(found) and found.recorded.has_payment(payment.id))
        or any choice in result.0 { choice.payment == payment }
    }
  }

  claim if succeeds {
    every invoice in (old books).invoices {
      result.1.invoices.has(invoice)
        or (record_file is some(found) and found.recorded.has_invoice(invoice.id))
        or (choice_file is some(given) and given.contents.payment_for(invoice) is not none)
    }
  }

  claim if succeeds and choice_file is some(given) {
    last Choices.apply(applied, _, _) returned parts
      and identical(applied, given.contents)
      and identical(result, parts)
  }

  claim if record_file is none and choice_file is none {
    succeeds and result.0.is_empty() and identical(result.1, old books)
  }

  if record_file is some(found) {
    books = found.recorded.unsettled(books) catch e { fail bad_line(found.file, e) }
  }

  given = choice_file else return ([], books)
  given.contents.apply(books, record_file?.recorded else Record()) catch e {
    fail bad_line(given.file, e)
  }
}

fn checked_stops(stop_file: Parsed<Stops>?, books: Ledger, record_file: RecordFile?) -> Stops {
  given = stop_file else return Stops()
  given.contents.check(books.invoices, record_file?.recorded else Record()) catch e {
    fail bad_line(given.file, e)
  }

  given.contents
}
