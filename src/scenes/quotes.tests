// Stray quotes and ditto marks never hide a row from the command.
import server/scenarios { CommandResult, run_command, write_file }
import ../main { refusal, with_sale, with_tool }

fn stray_quote_at(file: Str, line: Int) -> CommandResult {
  refusal(file, line, "a stray quote may be hiding rows in a cell that has several lines")
}

test "ditto marks don't hide a competing invoice" with scenarios {
  invoices = """
    invoice,buyer,lot,amount
    A1,Pwani Tea,4012,6720.00
    A2,",4013,6720.00
    A3,",4014,5100.00

    """
  with_tool(() => {
    write_file("invoices", invoices)
    write_file("payments", "payment,buyer,amount,reference\nP1,Pwani Tea,6720.00,\n")
    expect run_command("invoices payments") == stray_quote_at("invoices", 3)
  })
}

test "ditto marks in several columns don't give a lot the next one's amount" with scenarios {
  invoices = """
    invoice,buyer,lot,sale,garden,grade,amount
    A1,Pwani Tea,4012,02,Kangaita,BP1,6182.40
    A2,Pwani Tea,4019,",",",7904.00
    A3,Pwani Tea,4202,",",",7015.68

    """
  with_sale(["P1,Pwani Tea,7015.68"], () => {
    write_file("invoices", invoices)
    expect run_command("invoices payments") == stray_quote_at("invoices", 3)
  })
}

test "ditto marks don't hide a payment" with scenarios {
  payments = """
    payment,buyer,amount,reference
    P1,Pwani Tea,6182.40,SALE 2
    P2,Pwani Tea,7904.00,"
    P3,Pwani Tea,6182.40,"

    """
  with_sale([], () => {
    write_file("payments", payments)
    expect run_command("invoices payments") == stray_quote_at("payments", 3)
  })
}

test "ditto marks in a column that isn't used don't hide a fee" with scenarios {
  with_sale(["P1,Pwani Tea,7889.00"], () => {
    write_file("fees", "amount,bank\r\n10.00,KCB\r\n25.00,\"\r\n15.00,\"\r\n")
    expect run_command("invoices payments --fees fees") == stray_quote_at("fees", 3)
  })
}

test "ditto marks in several columns don't hide a stop" with scenarios {
  with_sale(["P1,Tana Exports,7015.68"], () => {
    write_file("record", "")
    write_file("stop", "lot,reason,date,by\n4012,wet bags,8 Jan,JM\n4019,\",\",\"\n4202,\",\",\"\n")
    expect run_command("invoices payments --stop stop --record record --save")
      == stray_quote_at("stop", 3)
    expect scenarios.read_file("record") == ""
  })
}

test "two quotes don't hide a stop that's short of cells" with scenarios {
  with_sale(["P1,Tana Exports,7015.68"], () => {
    write_file("stop", "lot,reason\r\n4019,\"wet bags\r\n4202\"\r\n")
    expect run_command("invoices payments --stop stop") == stray_quote_at("stop", 2)
  })
}

test "a reference may have any number of commas, but only one line" with scenarios {
  payments = """
    payment,buyer,amount,reference
    P1,Pwani Tea,14086.40,"SALE 2
    LOTS 4012, 4019, IN FULL"
    P2,Pwani Tea,3000.00,"ON ACCOUNT, SALES 1, 2, 3"

    """
  expected = """
    RELEASE: 2 lots
    Buyer      Lot   Invoice    Amount  Payment   Received   Fee
    Pwani Tea  4012  A1       6,182.40  P1       14,086.40  0.00
    Pwani Tea  4019  A2       7,904.00  P1

    HOLD: 0 payments

    UNEXPLAINED: 1 payment
    P2: 3,000.00 from Pwani Tea, marked "ON ACCOUNT, SALES 1, 2, 3"

    """
  with_sale([], () => {
    write_file("payments", payments)
    expect run_command("invoices payments") == stray_quote_at("payments", 2)

    write_file("payments", payments.replace("\nLOTS", " LOTS"))
    expect run_command("invoices payments") == CommandResult { stdout: expected }
  })
}
