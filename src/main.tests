// These tests run the real main on a simulated machine, and try its command line and exit codes.
// scenes/ has a file for each other subject, and they all share the helpers here.
import server/scenarios { CommandResult, run_command, start_command, write_file }

pub const record_header = "payment,invoice,buyer,lot,amount,received,fee\n"
pub const saving = "invoices payments --fees fees --record record --save"

const six_lots = """
  invoice,buyer,lot,amount
  A1,Pwani Tea,4012,6182.40
  A2,Pwani Tea,4019,7904.00
  A3,Nile Blenders,4033,6720.00
  A4,Nile Blenders,4034,6720.00
  A5,Kilindini Packers,K4071,5293.12
  A6,Tana Exports,4202,7015.68

  """

// Runs a scene with three invoices, two payments and a fee. P pays for A, and Q fits B or C.
pub fn with_tool(scene: fn()) {
  files = [
    ("invoices", "invoice,buyer,lot,amount\nA,ann,1,100\nB,bo,2,77\nC,bo,3,77\n"),
    ("payments", "payment,buyer,amount\nP,ann,75\nQ,bo,77\n"),
    ("fees", "amount\n25\n"),
  ]

  scenarios.run(main, autostart: false, files: files.map(x => (x.0, x.1.bytes)), scene)
}

// Runs a scene with `six_lots`, these rows of payments, and fees of 10.00 and 25.00.
pub fn with_sale(payments: [Str], scene: fn()) {
  with_tool(() => {
    write_file("invoices", six_lots)
    write_file("payments", "payment,buyer,amount\n" + payments.join("\n") + "\n")
    write_file("fees", "amount\n10.00\n25.00\n")
    scene()
  })
}

// Returns what a run prints, and expects it to succeed.
pub fn report_from(command: Str) -> Text {
  result = run_command(command)
  expect (result.exit_code, result.stderr) == (0, "")
  result.stdout
}

// The result of a run that stops at a mistake in a file.
pub fn refusal(file: Str, line: Int, problem: Str) -> CommandResult {
  CommandResult { exit_code: 1, stderr: "paidlots: {file}: line {line}: {problem}\n" }
}

test "a mistake in any file releases nothing" with scenarios {
  with_tool(() => {
    write_file("fees", "amount\n25\nten\n")
    expect run_command("invoices payments --fees fees")
      == refusal("fees", 3, "ten isn't an amount such as 1234.50")

    expect run_command("payments invoices") == refusal("payments", 1, "there is no invoice column")
  })
}

test "a wrong command line exits with 2" with scenarios {
  with_tool(() => {
    expect run_command("invoices x")
      == CommandResult { exit_code: 2, stderr: "paidlots: x: no such file or folder\n" }
    expect run_command("invoices").exit_code == 2
    expect run_command("invoices payments --show 0").exit_code == 2
  })
}

test "a reader that goes away ends the tool with 141" with scenarios {
  with_tool(() => {
    process = start_command("invoices payments")
    process.close_output()
    expect process.wait_for_exit(1m) == 141
  })
}

test "trouble with the invoices is reported before any with the payments" with scenarios {
  with_tool(() => {
    expect run_command("fees {each("fees", "missing")}")
      == refusal("fees", 1, "there is no invoice column")
  })
}

test "a second --fees doesn't silently replace the first" with scenarios {
  with_tool(() => {
    write_file("invoices", "invoice,buyer,lot,amount\nA,ann,1,100\nB,ann,2,75\n")
    write_file("more", "amount\n10\n")
    result = run_command("invoices payments --fees fees --fees more")
    expect result.stdout == "" and result.exit_code == 2
    expect result.stderr.contains("--fees was given twice")
  })
}

test "--show is refused above 10,000, and the message and the help say so" with scenarios {
  with_tool(() => {
    result = run_command("invoices payments --show {each("10001", "999999", "9".repeat(30))}")
    expect result.exit_code == 2 and result.stdout == ""
    expect result.stderr.contains("--show") and result.stderr.contains("1 to 10000")
    expect run_command("--help").stdout.contains("1 to 10000")
  })
}

test "a choice frees its rival, and is passed over once it's recorded" with scenarios {
  payments: List<Str> = [
    "P1,Pwani Tea,14061.40",
    "P2,Nile Blenders,6695.00",
    "P3,Nile Blenders,6720.00",
  ]
  with_sale(payments, () => {
    write_file("record", "")
    write_file("choices", "payment,invoice\nP3,A3\n")

    expect report_from(saving) == """
      RELEASE: 2 lots
      Buyer      Lot   Invoice    Amount  Payment   Received    Fee
      Pwani Tea  4012  A1       6,182.40  P1       14,061.40  25.00
      Pwani Tea  4019  A2       7,904.00  P1

      HOLD: 2 payments
      P2: 6,695.00 from Nile Blenders
        Competing explanations: 2 exact, 0 with swapped digits.
        - A3 (lot 4033) = 6,720.00, less fee 25.00
        - A4 (lot 4034) = 6,720.00, less fee 25.00
      P3: 6,720.00 from Nile Blenders
        Competing explanations: 2 exact, 0 with swapped digits.
        - A3 (lot 4033) = 6,720.00
        - A4 (lot 4034) = 6,720.00

      UNEXPLAINED: 0 payments

      RECORD: 0 lots before, 2 added

      """

    expect report_from("{saving} --choices choices") == """
      RELEASE: 2 lots
      Buyer          Lot   Invoice    Amount  Payment  Received    Fee
      Nile Blenders  4034  A4       6,720.00  P2       6,695.00  25.00
      Nile Blenders  4033  A3       6,720.00  P3       6,720.00   0.00
      Chosen by the clerk: P3

      HOLD: 0 payments

      UNEXPLAINED: 0 payments

      RECORD: 2 lots before, 2 added

      """

    expect report_from("{saving} --choices choices") == """
      RELEASE: 0 lots

      HOLD: 0 payments

      UNEXPLAINED: 0 payments

      RECORD: 4 lots before, 0 added

      """

    expect scenarios.read_file("record") == """
      payment,invoice,buyer,lot,amount,received,fee
      P1,A1,Pwani Tea,4012,6182.40,14061.40,25.00
      P1,A2,Pwani Tea,4019,7904.00,,
      P2,A4,Nile Blenders,4034,6720.00,6695.00,25.00
      P3,A3,Nile Blenders,4033,6720.00,6720.00,0.00

      """
  })
}

test "a choice may have five lots, a contested lot or no payer" with scenarios {
  with_tool(() => {
    write_file(
      "invoices",
      """
        invoice,buyer,lot,amount
        A1,Pwani Tea,4012,6182.40
        A2,Pwani Tea,4019,7904.00
        A3,Pwani Tea,4107,5466.24
        A4,Pwani Tea,4230,8351.20
        A5,Pwani Tea,4288,4779.60
        A6,Nile Blenders,4071,5293.12
        A7,Nile Blenders,4202,7015.68

        """,
    )
    write_file(
      "payments",
      """
        payment,buyer,amount,reference
        P1,Pwani Tea,32658.44,
        P2,Nile Blenders,5293.12,
        P3,Nile Blenders,5268.12,
        P4,,7015.68,

        """,
    )
    write_file("fees", "amount\n25.00\n")
    write_file(
      "choices",
      """
        invoice,payment,note
        A7,P4,by phone
        A5,P1,
        a2, p1,
        A6,P3,
        A1,P1,
        A4,P1,
        A3,P1,

        """,
    )

    expect report_from("invoices payments --fees fees --choices choices") == """
      RELEASE: 7 lots
      Buyer          Lot   Invoice    Amount  Payment   Received    Fee
      Pwani Tea      4012  A1       6,182.40  P1       32,658.44  25.00
      Pwani Tea      4019  A2       7,904.00  P1
      Pwani Tea      4107  A3       5,466.24  P1
      Pwani Tea      4230  A4       8,351.20  P1
      Pwani Tea      4288  A5       4,779.60  P1
      Nile Blenders  4071  A6       5,293.12  P3        5,268.12  25.00
      Nile Blenders  4202  A7       7,015.68  P4        7,015.68   0.00
      Chosen by the clerk: P1, P3, P4

      HOLD: 0 payments

      UNEXPLAINED: 1 payment
      P2: 5,293.12 from Nile Blenders
        No unpaid invoice is in this name.

      """
  })
}

test "a recorded choice needs neither its invoice nor its fee to be listed" with scenarios {
  with_tool(() => {
    write_file(
      "invoices",
      """
        invoice,buyer,lot,amount
        A8,Pwani Tea,4301,6157.40
        A9,Pwani Tea,4302,5100.00

        """,
    )
    write_file(
      "payments",
      """
        payment,buyer,amount,reference
        p1,PWANI TEA,6157.40,
        P2,Pwani Tea,5100.00,

        """,
    )
    write_file(
      "record",
      """
        payment,invoice,buyer,lot,amount,received,fee
        P1,A1,Pwani Tea,4012,6182.40,6157.40,25.00

        """,
    )
    write_file("choices", "payment,invoice\nP1,A1\n")

    expect report_from("invoices payments --record record --choices choices") == """
      RELEASE: 1 lot
      Buyer      Lot   Invoice    Amount  Payment  Received   Fee
      Pwani Tea  4302  A9       5,100.00  P2       5,100.00  0.00

      HOLD: 0 payments

      UNEXPLAINED: 0 payments

      RECORD: 1 lot before, not saved

      """
  })
}

test "swapped digits don't balance a choice" with scenarios {
  with_tool(() => {
    write_file("invoices", "invoice,buyer,lot,amount\nA1,Nile Blenders,4150,9148.80\n")
    write_file("payments", "payment,buyer,amount,reference\nP1,Nile Blenders,9418.80,\n")
    write_file("choices", "payment,invoice\nP1,A1\n")
    sums = "the invoices chosen for P1 come to 9,148.80, but 9,418.80 was received"
    expect run_command("invoices payments --choices choices")
      == refusal("choices", 2, "{sums}, and no listed fee explains that")
  })
}

test "a recorded invoice can't be chosen for another payment" with scenarios {
  with_sale(["P3,Nile Blenders,6720.00"], () => {
    before = "{record_header}P2,A3,Nile Blenders,4033,6720.00,6720.00,0.00\n"
    write_file("record", before)
    write_file("choices", "payment,invoice\nP3,A3\n")
    expect run_command("invoices payments --record record --choices choices --save")
      == refusal("choices", 2, "invoice A3 is already recorded")

    expect scenarios.read_file("record") == before
  })
}

test "a chosen payment's id can't add a line to the report" with scenarios {
  with_tool(() => {
    write_file("payments", "payment,buyer,amount\n\"Q\u{b}HOLD\",bo,77\n")
    write_file("choices", "payment,invoice\nq hold,C\n")
    expect report_from("invoices payments --choices choices")
      .contains("\nChosen by the clerk: Q\u{fffd}HOLD\n\n")
  })
}

const stopping = "invoices payments --fees fees --stop stop"

fn with_stops(payments: [Str], stop: Str, scene: fn()) {
  with_sale(payments, () => {
    write_file("stop", stop)
    scene()
  })
}

test "a stopped lot is kept back, and the day's other tea is released" with scenarios {
  payments: List<Str> = [
    "P1,Pwani Tea,14061.40",
    "P2,Nile Blenders,6720.00",
    "P3,Kilindini Packers,5283.12",
    "P5,Pwani Tea,3000.00",
  ]
  with_stops(payments, "reason,lot\nwet bags, k4071\ncustoms,K4071\n", () => {
    expect report_from(stopping) == """
      RELEASE: 2 lots
      Buyer      Lot   Invoice    Amount  Payment   Received    Fee
      Pwani Tea  4012  A1       6,182.40  P1       14,061.40  25.00
      Pwani Tea  4019  A2       7,904.00  P1
      Paid for but kept back: K4071 (P3)

      HOLD: 1 payment
      P2: 6,720.00 from Nile Blenders
        Competing explanations: 2 exact, 0 with swapped digits.
        - A3 (lot 4033) = 6,720.00
        - A4 (lot 4034) = 6,720.00

      UNEXPLAINED: 1 payment
      P5: 3,000.00 from Pwani Tea

      """
  })
}

test "lots that are kept back are in the payments' order" with scenarios {
  payments: List<Str> = ["P4,Tana Exports,7015.68", "P3,Kilindini Packers,5283.12"]
  with_stops(payments, "lot\nK4071\n4202\n", () => {
    expect report_from(stopping) == """
      RELEASE: 0 lots
      Paid for but kept back: 4202 (P4), K4071 (P3)

      HOLD: 0 payments

      UNEXPLAINED: 0 payments

      """
  })
}

test "a stop on a lot that isn't paid for changes nothing" with scenarios {
  with_stops(["P1,Pwani Tea,14061.40"], "lot\n4202\n", () => {
    expect report_from(stopping) == """
      RELEASE: 2 lots
      Buyer      Lot   Invoice    Amount  Payment   Received    Fee
      Pwani Tea  4012  A1       6,182.40  P1       14,061.40  25.00
      Pwani Tea  4019  A2       7,904.00  P1

      HOLD: 0 payments

      UNEXPLAINED: 0 payments

      """
  })
}

test "a lot isn't saved until its stop is lifted, and then it can't be stopped" with scenarios {
  command = "{saving} --stop stop --choices choices"
  payments: List<Str> = [
    "P1,Pwani Tea,14061.40",
    "P6,,7015.68",
    "P2,Nile Blenders,6720.00",
    "P3,Kilindini Packers,5283.12",
  ]
  with_stops(payments, "lot\nK4071\n4202\n", () => {
    write_file("record", "")
    write_file("choices", "payment,invoice\nP2,A4\nP6,A6\n")
    expect report_from(command) == """
      RELEASE: 3 lots
      Buyer          Lot   Invoice    Amount  Payment   Received    Fee
      Pwani Tea      4012  A1       6,182.40  P1       14,061.40  25.00
      Pwani Tea      4019  A2       7,904.00  P1
      Nile Blenders  4034  A4       6,720.00  P2        6,720.00   0.00
      Chosen by the clerk: P2
      Paid for but kept back: 4202 (P6), K4071 (P3)

      HOLD: 0 payments

      UNEXPLAINED: 0 payments

      RECORD: 0 lots before, 3 added

      """

    write_file("stop", "lot\n")
    expect report_from(command) == """
      RELEASE: 2 lots
      Buyer              Lot    Invoice    Amount  Payment  Received    Fee
      Tana Exports       4202   A6       7,015.68  P6       7,015.68   0.00
      Kilindini Packers  K4071  A5       5,293.12  P3       5,283.12  10.00
      Chosen by the clerk: P6

      HOLD: 0 payments

      UNEXPLAINED: 0 payments

      RECORD: 3 lots before, 2 added

      """

    before = scenarios.read_file("record")
    write_file("stop", "lot\n4033\n4202\n")
    expect run_command(command) == refusal("stop", 3, "lot 4202 is already recorded")

    expect scenarios.read_file("record") == before
  })
}

test "a mistyped stop releases and saves nothing" with scenarios {
  with_stops(["P1,Pwani Tea,14061.40", "P3,Kilindini Packers,5283.12"], "lot\nK4017\n", () => {
    write_file("record", "")
    expect run_command(each(stopping, "{saving} --stop stop"))
      == refusal("stop", 2, "lot K4017 isn't among the invoices")

    expect scenarios.read_file("record") == ""
  })
}

test "a stop keeps back all of a payment's lots, and they leave together later" with scenarios {
  with_stops(["P1,Pwani Tea,14061.40"], each("lot\n4012", "lot\n4019", "lot\n4019\n4012"), () => {
    command = "{saving} --stop stop --choices choices"
    write_file("record", "")
    write_file("choices", each("payment,invoice\n", "payment,invoice\nP1,A2\nP1,A1\n"))
    expect report_from(command) == """
      RELEASE: 0 lots
      Paid for but kept back: 4012 (P1), 4019 (P1)

      HOLD: 0 payments

      UNEXPLAINED: 0 payments

      RECORD: 0 lots before, 0 added

      """
    expect scenarios.read_file("record") == ""

    write_file("stop", "lot\n")
    expect report_from(command).starts_with("RELEASE: 2 lots\n")
    expect scenarios.read_file("record") == """
      payment,invoice,buyer,lot,amount,received,fee
      P1,A1,Pwani Tea,4012,6182.40,14061.40,25.00
      P1,A2,Pwani Tea,4019,7904.00,,

      """
  })
}

test "stopping a lot doesn't release its rival" with scenarios {
  with_stops(["P2,Nile Blenders,6720.00"], "lot\n4033\n", () => {
    expect report_from(stopping) == report_from("invoices payments --fees fees")
    expect report_from(stopping).starts_with("RELEASE: 0 lots\n\nHOLD: 1 payment\n")
  })
}

test "a stop file that's missing, given twice or not UTF-8 releases nothing" with scenarios {
  with_stops(["P1,Pwani Tea,14061.40"], "lot\n", () => {
    write_file("binary", [0xff])
    result = run_command("invoices payments --stop {each("x", "stop --stop stop", "binary")}")
    expect result.exit_code == 2 and result.stdout == ""
  })
}

test "a kept lot is spelled as the list would have it, and can't add a line" with scenarios {
  with_stops(["\"P\u{b}HOLD\",ann,77"], "lot\nk 1\n", () => {
    write_file("invoices", "invoice,buyer,lot,amount\nA,ann,\"K\u{200e}\u{b}1\",77\n")
    expect report_from("invoices payments").contains(" K\u{fffd}1  A         77.00  P\u{fffd}HOLD ")
    expect report_from(stopping)
      .starts_with("RELEASE: 0 lots\nPaid for but kept back: K\u{fffd}1 (P\u{fffd}HOLD)\n\n")
  })
}

test "a run that stops a lot and one that saves it act as one after the other" with scenarios {
  with_stops(["P1,Pwani Tea,14061.40", "P4,Tana Exports,7015.68"], "lot\n4202\n", () => {
    write_file("record", "")
    scenarios.check_concurrent(saving, "{saving} --stop stop")
  })
}
