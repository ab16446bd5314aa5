// paidlots INVOICES PAYMENTS [--fees FILE] [--show N] [--record FILE [--save]] [--choices FILE]
//   [--stop FILE]
import cli
import ./search

// Matches tea buyers' payments to their unpaid lots, and lists the tea that can be released.
pub data Options {
  invoices: cli.File,  // CSV of unpaid lots: invoice, buyer, lot, amount
  payments: cli.File,  // CSV of money received: payment, buyer, amount, and perhaps reference
  fees: cli.File?,  // CSV of transfer fees that a bank may have kept: amount
  show: search.ListLimit = 10,  // list up to N explanations for each held payment
  record: cli.File?,  // CSV of the lots that are already settled, or an empty file to start one
  save: Bool,  // add the released lots to the record
  choices: cli.File?,  // CSV of the invoices that the clerk says a payment is for: payment, invoice
  stop: cli.File?,  // CSV of the lots that mustn't leave, even if they're paid for: lot
} where not save or record is not none, "--save needs --record"

Options is cli.Cli { invoices as "INVOICES", payments as "PAYMENTS" }

pub fn read() -> Options {
  cli.read<Options>("paidlots", reject_repeats: true) catch e { fail with_limit(e) }
}

// The library's message leaves out the limit if the number is too large for an Int.
fn with_limit(take error: cli.Error) -> cli.Error {
  if error.reason is not :invalid or not "{error.name}".starts_with("--show") { return error }
  cli.invalid("paidlots", "--show must be 1 to {search.max_listed}")
}
