// The lots that mustn't leave the warehouse, even if they're paid for.
import ./label { Label, key_of }
import ./ledger { Invoice }
import ./record { Record }
import ./sheets { BadLine, Sheet }

data Row { line: Size, lot: Label }

fn Row.bad_line(self, take problem: Text) -> BadLine { BadLine { line: @line, problem } }

// Each lot's first row in the file, by `key_of` the lot.
pub type Stops { rows: Map<Label, Row> }

pub fn read(text: Str) -> Stops {
  var sheet = Sheet(text), rows = Map<Label, Row>()
  column = sheet.required("lot")
  while sheet.next_row() {
    lot = sheet.filled(column)
    _ = rows.get_or_insert(key_of(lot), Row { line: sheet.line(), lot: Label(lot) })
  }

  Stops { rows }
}

pub fn Stops.has(self, lot: Label) -> Bool { @rows.has(key_of(lot.str())) }

// Fails if a stop protects nothing, because its lot has already left or isn't known.
pub fn Stops.check(self, invoices: [Invoice], recorded: Record) {
  listed = Set.of(invoices.map(invoice => key_of(invoice.lot.str())))
  for key, row in @rows {
    lot = row.lot.str()
    if recorded.has_lot(row.lot) { fail row.bad_line("lot {lot} is already recorded") }
    if not listed.has(key) { fail row.bad_line("lot {lot} isn't among the invoices") }
  }
}
