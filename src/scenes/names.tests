// When the command takes two names, ids or lots for the same, and what can be a buyer's name.
import sim
import server/scenarios { run_command, write_file }
import ../main { record_header, refusal, report_from, saving, with_sale, with_tool }

// Puts up to 20 zeros in place of each #, and perhaps a space or an invisible character.
fn with_any_zeros(text: Str) -> Text {
  fronts: List<Text> = ["", "0", "00", "0".repeat(20), "\u{a0}0", "0\u{200e}0", "\u{200b} 0"]
  text.chars.map(char => if char == '#' { sim.one_of(fronts) } else { "{char}" }).join("")
}

// A report's words, less the zeros in front of them and whatever it prints for invisible
// characters.
fn words_without_zeros(printed: Str) -> List<Text> {
  visible = printed.bytes.filter(byte => byte < 128).utf8_lossy().replace("(", " ")
  visible.words().map(word => copy word.trim_start_chars("0"))
}

// Each day's files are spelled afresh. Payment 0 fits lot 4 too, once that's invoiced on the second
// day. The clerk chooses lot 2 for payment 1, and lot 30 is paid for but stopped.
fn three_days(spelled: fn(Str) -> Text) -> List<List<Text>> {
  write_file("record", "")
  var reports = List<List<Text>>()
  var invoices = "#0,#7,#0,11\n#1,#8,#1,22\n#2,#8,#2,22\n#3,#7,#30,55\n"
  for day in 0..3 {
    if day == 1 { invoices.add("#4,#7,#4,11\n") }
    write_file("invoices", spelled("invoice,buyer,lot,amount\n{invoices}"))
    write_file("payments", spelled("payment,buyer,amount\n#0,#7,11\n#1,#8,22\n#10,#7,55\n"))
    write_file("choices", spelled("payment,invoice\n#1,#2\n"))
    write_file("stop", spelled("lot\n#30\n"))
    reports.push(words_without_zeros(report_from("{saving} --choices choices --stop stop")))
  }

  reports
}

test "an invoice that's listed again with an invisible mark isn't settled twice" with scenarios {
  with_tool(() => {
    write_file("invoices", "invoice,buyer,lot,amount\nA,ann,1,100\nA\u{200e},ann,1\u{200e},100\n")
    write_file("payments", "payment,buyer,amount\nP,ann,200\n")
    result = run_command("invoices payments")
    expect result.exit_code == 1 and result.stdout == ""
    expect result.stderr.ends_with(" is already on line 2\n")
  })
}

test "a no-break space in a buyer's name doesn't hide a competing explanation" with scenarios {
  with_tool(() => {
    write_file("invoices", "invoice,buyer,lot,amount\nA,Nile Tea,1,77\nB,Nile\u{a0}Tea,2,77\n")
    write_file("payments", "payment,buyer,amount\nP,Nile Tea,77\n")
    expect run_command("invoices payments").stdout.starts_with("RELEASE: 0 lots\n\nHOLD: 1 ")
  })
}

test "payments 007 and 7 are one payment, listed twice" with scenarios {
  with_sale(["007,Pwani Tea,6182.40", "7,Pwani Tea,7904.00"], () => {
    expect run_command("invoices payments")
      == refusal("payments", 3, "payment 7 is already on line 2")
  })
}

test "a recorded payment whose id has lost its zeros isn't spent again" with scenarios {
  invoices = """
    invoice,buyer,lot,amount
    71,Pwani Tea,412,6720.00
    72,Pwani Tea,413,6720.00
    0073,Pwani Tea,0414,5100.00

    """
  before = "{record_header}000123,0071,Pwani Tea,0412,6720.00,6720.00,0.00\n"
  with_tool(() => {
    write_file("invoices", invoices)
    write_file(
      "payments",
      "payment,buyer,amount\n123,Pwani Tea,6720.00\n000124,Pwani Tea,5100.00\n",
    )
    write_file("record", before)
    expect report_from("invoices payments --record record --save") == """
      RELEASE: 1 lot
      Buyer      Lot   Invoice    Amount  Payment  Received   Fee
      Pwani Tea  0414  0073     5,100.00  000124   5,100.00  0.00

      HOLD: 0 payments

      UNEXPLAINED: 0 payments

      RECORD: 1 lot before, 1 added

      """
    expect scenarios.read_file("record")
      == "{before}000124,0073,Pwani Tea,0414,5100.00,5100.00,0.00\n"
  })
}

test "zeros in front of any number, in any file, change no day's report" (_round: u8)
    with scenarios {
  with_tool(() => {
    expected = three_days(text => text.replace("#", ""))
    expect expected[2].join(" ").contains("RECORD: 2 lots before")
    expect three_days(text => with_any_zeros(text)) == expected
  })
}

test "a repeat is refused whatever its zeros, even in the record" (_round: u8) with scenarios {
  cases: List<(Text, Text)> = [
    ("invoices", "invoice,buyer,lot,amount\n#5,cy,8,5\n#5,cy,9,5"),
    ("invoices", "invoice,buyer,lot,amount\nY,cy,#0,5\nZ,cy,#0,5"),
    ("payments", "payment,buyer,amount\n#5,cy,5\n#5,cy,6"),
    ("choices", "payment,invoice\nP,#5\nQ,#5"),
    ("record", "{record_header}#5,Y,cy,8,5,5,0\n#5,Z,cy,9,5,5,0"),
    ("record", "{record_header}N,#5,cy,8,5,5,0\nO,#5,cy,9,5,5,0"),
    ("record", "{record_header}N,Y,cy,#5,5,5,0\nO,Z,cy,#5,5,5,0"),
  ]

  (file, text) = sim.one_of(cases)
  with_tool(() => {
    write_file("record", "")
    write_file("choices", "payment,invoice\n")
    write_file(file, with_any_zeros(text))
    result = run_command("{saving} --choices choices")
    expect (result.exit_code, result.stdout) == (1, "")
    expect result.stderr.starts_with("paidlots: {file}: line 3: ")
    expect result.stderr.ends_with(" on line 2\n")
  })
}

test "a ditto mark isn't an invoice's buyer" with scenarios {
  with_tool(() => {
    write_file(
      "invoices",
      "invoice,buyer,lot,amount\nA1,Pwani Tea,4012,6720.00\nA2,\"\"\"\",4019,6720.00\n",
    )
    write_file("payments", "payment,buyer,amount\nP1,Pwani Tea,6720.00\n")
    expect run_command("invoices payments")
      == refusal("invoices", 3, "the buyer has no letter or digit")
  })
}

test "a payment's buyer may be blank, but not a ditto mark" with scenarios {
  with_sale(["P1,Tana Exports,7015.68", "P2,,6182.40", "P3,\u{201d},7904.00"], () => {
    expect run_command("invoices payments")
      == refusal("payments", 4, "the buyer has no letter or digit")
  })
}

test "a record or a reference may have a ditto mark, and A01 isn't A1" with scenarios {
  payments = """
    payment,buyer,amount,reference
    P01,Pwani Tea,11282.40,\"\"\"\"
    P1,\u{427}\u{430}\u{439},3000.00,"ON ACCOUNT, SALES 1, 2, 3"

    """
  with_tool(() => {
    write_file(
      "invoices",
      "invoice,buyer,lot,amount\nA01,Pwani Tea,02/4012,6182.40\nA1,Pwani Tea,2/4012,5100.00\n",
    )
    write_file("payments", payments)
    write_file("record", "{record_header}P9,A9,\"\"\"\",3999,7904.00,7904.00,0.00\n")
    expect report_from("invoices payments --record record") == """
      RELEASE: 2 lots
      Buyer      Lot      Invoice    Amount  Payment   Received   Fee
      Pwani Tea  02/4012  A01      6,182.40  P01      11,282.40  0.00
      Pwani Tea  2/4012   A1       5,100.00  P01

      HOLD: 0 payments

      UNEXPLAINED: 1 payment
      P1: 3,000.00 from \u{427}\u{430}\u{439}, marked "ON ACCOUNT, SALES 1, 2, 3"
        No unpaid invoice is in this name.

      RECORD: 1 lot before, not saved

      """
    expect report_from("invoices payments --record record --save").ends_with(" before, 2 added\n")
  })
}
