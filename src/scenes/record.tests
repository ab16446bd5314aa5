// What the command leaves out, or refuses, because of the record.
import server/scenarios { CommandResult, run_command, write_file }
import ../main { record_header, refusal, with_sale, with_tool }

test "a recorded payment releases no other tea, and a recorded lot isn't a rival" with scenarios {
  expected = """
    RELEASE: 1 lot
    Buyer  Lot  Invoice  Amount  Payment  Received   Fee
    bo     3    C         77.00  Q           77.00  0.00

    HOLD: 0 payments

    UNEXPLAINED: 0 payments

    RECORD: 2 lots before, not saved

    """
  with_tool(() => {
    before = "{record_header}P,Z,ann,9,80,75,5\nO,B,bo,2,77,77,0\n"
    write_file("record", before)
    expect run_command("invoices payments --fees fees --record record")
      == CommandResult { stdout: expected }
    expect scenarios.read_file("record") == before
  })
}

test "a missing record isn't taken for a new one" with scenarios {
  with_tool(() => {
    expect run_command("invoices payments --record x")
      == CommandResult { exit_code: 2, stderr: "paidlots: x: no such file or folder\n" }
  })
}

test "a recorded lot isn't released again on a new invoice" with scenarios {
  with_tool(() => {
    before = "{record_header}P1,A1,Pwani Tea,4012,6182.40,6182.40,0.00\n"
    write_file("invoices", "invoice,buyer,lot,amount\nA1-R,Pwani Tea,4012,6182.40\n")
    write_file("payments", "payment,buyer,amount,reference\nP2,Pwani Tea,6182.40,\n")
    write_file("record", before)
    expect run_command("invoices payments --record record --save")
      == refusal("record", 2, "lot 4012 now has another invoice, A1-R")

    expect scenarios.read_file("record") == before
  })
}

test "correcting a recorded ditto mark contradicts the record" with scenarios {
  before = "{record_header}P1,A1,\"\"\"\",4012,6182.40,6182.40,0.00\n"
  with_sale(["P2,Pwani Tea,7904.00"], () => {
    write_file("record", before)
    expect run_command("invoices payments --record record --save")
      == refusal("record", 2, "invoice A1 now has another buyer, Pwani Tea")
    expect scenarios.read_file("record") == before
  })
}
