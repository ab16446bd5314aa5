// What the command releases and holds, given just the invoices, the payments and the fees.
import server/scenarios { CommandResult, run_command, write_file }
import ../main { report_from, with_sale, with_tool }

test "prints the report, and showing one explanation doesn't make it the only one" with scenarios {
  expected = """
    RELEASE: 1 lot
    Buyer  Lot  Invoice  Amount  Payment  Received    Fee
    ann    1    A        100.00  P           75.00  25.00

    HOLD: 1 payment
    Q: 77.00 from bo
      Competing explanations: 2 exact, 0 with swapped digits.
      - B (lot 2) = 77.00
      and 1 more (see --show)

    UNEXPLAINED: 0 payments

    """
  with_tool(() => {
    expect run_command("invoices payments --fees fees --show 1")
      == CommandResult { stdout: expected }
  })
}

test "a fee isn't allowed for unless it's listed" with scenarios {
  with_tool(() => {
    expect run_command("invoices payments").stdout.starts_with("RELEASE: 0 lots\n")
  })
}

test "digits may be swapped before the fee is taken off, or after it" with scenarios {
  payments: List<Str> = ["P1,Pwani Tea,6178.00", "P2,Pwani Tea,6205.00", "P3,Tana Exports,9318.80"]
  invoices = """
    invoice,buyer,lot,amount
    A1,Pwani Tea,4012,6230.00
    A2,Tana Exports,4150,9148.80

    """
  with_sale(payments, () => {
    write_file("invoices", invoices)
    expect report_from("invoices payments --fees fees") == """
      RELEASE: 1 lot
      Buyer      Lot   Invoice    Amount  Payment  Received    Fee
      Pwani Tea  4012  A1       6,230.00  P2       6,205.00  25.00

      HOLD: 2 payments
      P1: 6,178.00 from Pwani Tea
        Suspected typing error: it fits only if two digits were swapped.
        - A1 (lot 4012, settled by P2) = 6,230.00, less fee 25.00, if 6,203.00 was typed for 6,230.00
      P3: 9,318.80 from Tana Exports
        Suspected typing error: it fits only if two digits were swapped.
        - A2 (lot 4150) = 9,148.80, less fee 10.00, if 9,318.80 was typed for 9,138.80

      UNEXPLAINED: 0 payments

      """
  })
}

test "a payment with no name contests a lot, but never mixes two buyers' lots" with scenarios {
  invoices = """
    invoice,buyer,lot,amount
    A1,Kilindini Packers,4071,5293.12
    A2,Tana Exports,4202,7015.68

    """
  payments = """
    payment,buyer,amount,reference
    P1,Kilindini Packers,5293.12,
    P2,,5283.12,LOT 4071
    P3,,12308.80,

    """
  with_sale([], () => {
    write_file("invoices", invoices)
    write_file("payments", payments)
    expect report_from("invoices payments --fees fees") == """
      RELEASE: 0 lots

      HOLD: 2 payments
      P1: 5,293.12 from Kilindini Packers
        Contested: P2 also pays for a lot here.
        - A1 (lot 4071) = 5,293.12
      P2: 5,283.12, marked "LOT 4071"
        It fits one set of lots, but nothing says who paid.
        - Kilindini Packers: A1 (lot 4071) = 5,293.12, less fee 10.00

      UNEXPLAINED: 1 payment
      P3: 12,308.80

      """
  })
}

test "exact explanations are listed first, and then those with fewest lots" with scenarios {
  invoices = """
    invoice,buyer,lot,amount
    A1,Pwani Tea,4012,5100.00
    A2,Pwani Tea,4013,1620.00
    A3,Pwani Tea,4014,7620.00
    A4,Pwani Tea,4015,6720.00
    A5,Pwani Tea,4016,1170.00

    """
  with_sale(["P1,Pwani Tea,6720.00"], () => {
    write_file("invoices", invoices)
    expect report_from("invoices payments --show 3") == """
      RELEASE: 0 lots

      HOLD: 1 payment
      P1: 6,720.00 from Pwani Tea
        Competing explanations: 2 exact, 2 with swapped digits.
        - A4 (lot 4015) = 6,720.00
        - A1 (lot 4012) + A2 (lot 4013) = 6,720.00
        - A3 (lot 4014) = 7,620.00, if 6,720.00 was typed for 7,620.00
        and 1 more (see --show)

      UNEXPLAINED: 0 payments

      """
  })
}

test "--show 10000 lists that many explanations, and counts them all" with scenarios {
  rows = List.filled_by(30, n => "I{n},ann,{n},11\n").join("")
  with_tool(() => {
    write_file("invoices", "invoice,buyer,lot,amount\n{rows}")
    write_file("payments", "payment,buyer,amount\nP,ann,44\n")
    printed = run_command("invoices payments --show 10000").stdout
    expect printed.contains("Competing explanations: 27,405 exact")  // Any four of the 30 fit.
    expect printed.count("\n  - ") == 10_000 and printed.contains("\n  and 17,405 more")
  })
}
