// Which amounts and fees the command accepts.
import server/scenarios { CommandResult, run_command, write_file }
import ../main { refusal, with_tool }

const large_and_small_lots = """
  invoice,buyer,lot,amount
  A1,Pwani Tea,4012,10500.00
  A2,Pwani Tea,4013,1500.00
  """

test "10500.00 with its first digits swapped doesn't release a lot of 1500.00" with scenarios {
  with_tool(() => {
    write_file("invoices", large_and_small_lots)
    write_file("payments", "payment,buyer,amount,reference\nP1,Pwani Tea,01500.00,\n")
    expect run_command("invoices payments")
      == refusal("payments", 2, "01500.00 isn't an amount such as 1234.50")
  })
}

test "an invoice or a fee can't have a needless 0 in front, even a fee of nothing" with scenarios {
  with_tool(() => {
    write_file("fees", "amount\n25.00\n00\n")
    expect run_command("invoices payments --fees fees")
      == refusal("fees", 3, "00 isn't an amount such as 1234.50")

    write_file("invoices", "invoice,buyer,lot,amount\nA,ann,1,075\n")
    expect run_command("invoices payments")
      == refusal("invoices", 2, "075 isn't an amount such as 1234.50")
  })
}

test "0, 0.00 and 0.50 are fees" with scenarios {
  expected = """
    RELEASE: 1 lot
    Buyer      Lot   Invoice    Amount  Payment  Received   Fee
    Pwani Tea  4013  A2       1,500.00  P1       1,499.50  0.50

    HOLD: 0 payments

    UNEXPLAINED: 0 payments

    """
  with_tool(() => {
    write_file("invoices", large_and_small_lots)
    write_file("payments", "payment,buyer,amount,reference\nP1,Pwani Tea,1499.50,\n")
    write_file("fees", "amount\n0\n0.00\n0.50\n")
    expect run_command("invoices payments --fees fees --show 10000")
      == CommandResult { stdout: expected }
  })
}
