// The lots that mustn't leave the warehouse, even if they're paid for.
import ./label { Label, LabelKey }
import ./ledger { Invoice }
import ./record { Record }
import ./settlements { Settlement }
import ./sheets { BadLine, Sheet }

data Row { line: Size, lot: Label }

// Each lot's first row in the file, by the lot's key.
pub type Stops { rows: Map<LabelKey, Row> }
  claim every key, row in @rows { key == row.lot.key() }

pub fn Stops.new() -> Stops { Stops { rows: Map() } }

pub fn read(text: Str) -> Stops {
  // Each lot that's read is stopped.
  claim if succeeds {
    every Sheet.filled(_, _) returned cell { result.has(Label(cell)) }
  }

  var sheet = Sheet(text), rows = Map<LabelKey, Row>()
  column = sheet.required("lot")
  while sheet.next_row() {
    lot = Label(sheet.filled(column))
    _ = rows.get_or_insert(lot.key(), Row { line: sheet.line(), lot })
  }

  Stops { rows }
}

pub fn Stops.has(self, lot: Label) -> Bool { @rows.has(lot.key()) }

pub spec fn Stops.has_none_of(self, settlement: Settlement) -> Bool {
  every invoice in settlement.invoices { not @has(invoice.lot) }
}

// Fails if a stop protects nothing, because its lot has already left or isn't known.
pub fn Stops.check(self, invoices: [Invoice], recorded: Record) {
  claim succeeds == every _, row in @rows {
    not recorded.has_lot(row.lot) and any invoice in invoices { invoice.lot.key() == row.lot.key() }
  }

  listed = Set.of(invoices.map(invoice => invoice.lot.key()))
  for key, row in @rows {
    lot = row.lot.str()
    if recorded.has_lot(row.lot) { fail BadLine(row.line, "lot {lot} is already recorded") }
    if not listed.has(key) { fail BadLine(row.line, "lot {lot} isn't among the invoices") }
  }
}

// Returns what may be released, and what's kept back. A payment is kept back whole, since only all
// of its lots together balance, on the release list or in the record.
pub fn Stops.split(self, take paid: List<Settlement>) -> (List<Settlement>, List<Settlement>) {
  proved require settlements.are_sound(paid)
  claim settlements.are_sound(result.0)

  // Nothing is added, lost or reordered, and no other payment is held up.
  claim result.0 == (old paid).filter(settlement => @has_none_of(settlement))
  claim result.1 == (old paid).filter(settlement => not @has_none_of(settlement))

  if @rows.is_empty() { return (paid, []) }

  proof settlements.some_left_out(paid, settlement => @has_none_of(settlement))
  var released = List<Settlement>(), kept_back = List<Settlement>()
  for at, next in take paid {
    invariant released == (old paid)[..at].filter(settlement => @has_none_of(settlement))
    invariant kept_back == (old paid)[..at].filter(settlement => not @has_none_of(settlement))

    is_stopped = next.invoices.any(invoice => @has(invoice.lot))
    if is_stopped { kept_back.push(next) } else { released.push(next) }
  }

  (released, kept_back)
}
