// What the command releases and holds, given just the invoices, the payments and the fees.
import server/scenarios { CommandResult, run_command, write_file }
import ../main { with_tool }

test "prints the report, and showing one explanation doesn't make it the only one" with scenarios {
  expected = """
    RELEASE: 1 lot
    Buyer  Lot  Invoice  Amount  Payment  Received    Fee
    ann    1    A        100.00  P           75.00  25.00

    HOLD: 1 payment
    Q: 77.00 from bo
      Competing explanations: 2 exact, 0 with swapped digits.
      - B (lot 2) = 77.00
      and 1 more (see --show)

    UNEXPLAINED: 0 payments

    """
  with_tool(() => {
    expect run_command("invoices payments --fees fees --show 1")
      == CommandResult { stdout: expected }
  })
}

test "a fee isn't allowed for unless it's listed" with scenarios {
  with_tool(() => {
    expect run_command("invoices payments").stdout.starts_with("RELEASE: 0 lots\n")
  })
}

test "--show 10000 lists that many explanations, and counts them all" with scenarios {
  rows = List.filled_by(30, n => "I{n},ann,{n},11\n").join("")
  with_tool(() => {
    write_file("invoices", "invoice,buyer,lot,amount\n{rows}")
    write_file("payments", "payment,buyer,amount\nP,ann,44\n")
    printed = run_command("invoices payments --show 10000").stdout
    expect printed.contains("Competing explanations: 27,405 exact")  // Any four of the 30 fit.
    expect printed.count("\n  - ") == 10_000 and printed.contains("\n  and 17,405 more")
  })
}
