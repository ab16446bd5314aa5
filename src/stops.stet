// The lots that mustn't leave the warehouse, even if they're paid for.
import ./label { Label, key_of }
import ./ledger { Invoice }
import ./record { Record }
import ./settlements { Settlement }
import ./sheets { BadLine, Sheet }

data Row { line: Size, lot: Label }

fn Row.bad_line(self, take problem: Text) -> BadLine { BadLine { line: @line, problem } }

// Each lot's first row in the file, by `key_of` the lot.
pub type Stops { rows: Map<Label, Row> }

pub fn Stops.new() -> Stops { Stops { rows: Map() } }

pub fn read(text: Str) -> Stops {
  var sheet = Sheet(text), rows = Map<Label, Row>()
  column = sheet.required("lot")
  while sheet.next_row() {
    lot = sheet.filled(column)
    _ = rows.get_or_insert(key_of(lot), Row { line: sheet.line(), lot: Label(lot) })
  }

  Stops { rows }
}

pub fn Stops.has(self, lot: Label) -> Bool { @rows.has(key_of(lot.str())) }

// Fails if a stop protects nothing, because its lot has already left or isn't known.
pub fn Stops.check(self, invoices: [Invoice], recorded: Record) {
  listed = Set.of(invoices.map(invoice => key_of(invoice.lot.str())))
  for key, row in @rows {
    lot = row.lot.str()
    if recorded.has_lot(row.lot) { fail row.bad_line("lot {lot} is already recorded") }
    if not listed.has(key) { fail row.bad_line("lot {lot} isn't among the invoices") }
  }
}

// Returns what may be released, and what's kept back. A payment is kept back whole, since only all
// of its lots together balance, on the release list or in the record.
pub fn Stops.split(self, take paid: List<Settlement>) -> (List<Settlement>, List<Settlement>) {
  if @rows.is_empty() { return (paid, []) }

  kept_back = paid.filter(settlement => @keeps_back(settlement))
  paid.retain(settlement => not @keeps_back(settlement))
  (paid, kept_back)
}

fn Stops.keeps_back(self, settlement: Settlement) -> Bool {
  settlement.invoices.any(invoice => @has(invoice.lot))
}
