// What the command does with a stop file.
import server/scenarios { run_command, write_file }
import ../main { refusal, report_from, saving, with_sale }

const stopping = "invoices payments --fees fees --stop stop"

fn with_stops(payments: [Str], stop: Str, scene: fn()) {
  with_sale(payments, () => {
    write_file("stop", stop)
    scene()
  })
}

test "a stopped lot is kept back, and the day's other tea is released" with scenarios {
  payments: List<Str> = [
    "P1,Pwani Tea,14061.40",
    "P2,Nile Blenders,6720.00",
    "P3,Kilindini Packers,5283.12",
    "P5,Pwani Tea,3000.00",
  ]
  with_stops(payments, "reason,lot\nwet bags, k4071\ncustoms,K4071\n", () => {
    expect report_from(stopping) == """
      RELEASE: 2 lots
      Buyer      Lot   Invoice    Amount  Payment   Received    Fee
      Pwani Tea  4012  A1       6,182.40  P1       14,061.40  25.00
      Pwani Tea  4019  A2       7,904.00  P1
      Paid for but kept back: K4071 (P3)

      HOLD: 1 payment
      P2: 6,720.00 from Nile Blenders
        Competing explanations: 2 exact, 0 with swapped digits.
        - A3 (lot 4033) = 6,720.00
        - A4 (lot 4034) = 6,720.00

      UNEXPLAINED: 1 payment
      P5: 3,000.00 from Pwani Tea

      """
  })
}

test "lots that are kept back are in the payments' order" with scenarios {
  payments: List<Str> = ["P4,Tana Exports,7015.68", "P3,Kilindini Packers,5283.12"]
  with_stops(payments, "lot\nK4071\n4202\n", () => {
    expect report_from(stopping) == """
      RELEASE: 0 lots
      Paid for but kept back: 4202 (P4), K4071 (P3)

      HOLD: 0 payments

      UNEXPLAINED: 0 payments

      """
  })
}

test "a stop on a lot that isn't paid for changes nothing" with scenarios {
  with_stops(["P1,Pwani Tea,14061.40"], "lot\n4202\n", () => {
    expect report_from(stopping) == """
      RELEASE: 2 lots
      Buyer      Lot   Invoice    Amount  Payment   Received    Fee
      Pwani Tea  4012  A1       6,182.40  P1       14,061.40  25.00
      Pwani Tea  4019  A2       7,904.00  P1

      HOLD: 0 payments

      UNEXPLAINED: 0 payments

      """
  })
}

test "stopping a lot doesn't release its rival" with scenarios {
  with_stops(["P2,Nile Blenders,6720.00"], "lot\n4033\n", () => {
    expect report_from(stopping) == report_from("invoices payments --fees fees")
    expect report_from(stopping).starts_with("RELEASE: 0 lots\n\nHOLD: 1 payment\n")
  })
}

test "a lot that's kept back is still marked as settled among the held payments" with scenarios {
  payments: List<Str> = [
    "P1,Pwani Tea,14061.40",
    "P2,Nile Blenders,6720.00",
    "P3,Pwani Tea,7094.00",
  ]
  with_stops(payments, "lot\n4019\n4033\n", () => {
    write_file("record", "")
    expect report_from("{saving} --stop stop") == """
      RELEASE: 0 lots
      Paid for but kept back: 4012 (P1), 4019 (P1)

      HOLD: 2 payments
      P2: 6,720.00 from Nile Blenders
        Competing explanations: 2 exact, 0 with swapped digits.
        - A3 (lot 4033) = 6,720.00
        - A4 (lot 4034) = 6,720.00
      P3: 7,094.00 from Pwani Tea
        Suspected typing error: it fits only if two digits were swapped.
        - A2 (lot 4019, settled by P1) = 7,904.00, if 7,094.00 was typed for 7,904.00

      UNEXPLAINED: 0 payments

      RECORD: 0 lots before, 0 added

      """
    expect scenarios.read_file("record") == ""
  })
}

test "a stop keeps back all of a payment's lots, and they leave together later" with scenarios {
  with_stops(["P1,Pwani Tea,14061.40"], each("lot\n4012", "lot\n4019", "lot\n4019\n4012"), () => {
    command = "{saving} --stop stop --choices choices"
    write_file("record", "")
    write_file("choices", each("payment,invoice\n", "payment,invoice\nP1,A2\nP1,A1\n"))
    expect report_from(command) == """
      RELEASE: 0 lots
      Paid for but kept back: 4012 (P1), 4019 (P1)

      HOLD: 0 payments

      UNEXPLAINED: 0 payments

      RECORD: 0 lots before, 0 added

      """
    expect scenarios.read_file("record") == ""

    write_file("stop", "lot\n")
    expect report_from(command).starts_with("RELEASE: 2 lots\n")
    expect scenarios.read_file("record") == """
      payment,invoice,buyer,lot,amount,received,fee
      P1,A1,Pwani Tea,4012,6182.40,14061.40,25.00
      P1,A2,Pwani Tea,4019,7904.00,,

      """
  })
}

test "a lot isn't saved until its stop is lifted, and then it can't be stopped" with scenarios {
  command = "{saving} --stop stop --choices choices"
  payments: List<Str> = [
    "P1,Pwani Tea,14061.40",
    "P6,,7015.68",
    "P2,Nile Blenders,6720.00",
    "P3,Kilindini Packers,5283.12",
  ]
  with_stops(payments, "lot\nK4071\n4202\n", () => {
    write_file("record", "")
    write_file("choices", "payment,invoice\nP2,A4\nP6,A6\n")
    expect report_from(command) == """
      RELEASE: 3 lots
      Buyer          Lot   Invoice    Amount  Payment   Received    Fee
      Pwani Tea      4012  A1       6,182.40  P1       14,061.40  25.00
      Pwani Tea      4019  A2       7,904.00  P1
      Nile Blenders  4034  A4       6,720.00  P2        6,720.00   0.00
      Chosen by the clerk: P2
      Paid for but kept back: 4202 (P6), K4071 (P3)

      HOLD: 0 payments

      UNEXPLAINED: 0 payments

      RECORD: 0 lots before, 3 added

      """

    write_file("stop", "lot\n")
    expect report_from(command) == """
      RELEASE: 2 lots
      Buyer              Lot    Invoice    Amount  Payment  Received    Fee
      Tana Exports       4202   A6       7,015.68  P6       7,015.68   0.00
      Kilindini Packers  K4071  A5       5,293.12  P3       5,283.12  10.00
      Chosen by the clerk: P6

      HOLD: 0 payments

      UNEXPLAINED: 0 payments

      RECORD: 3 lots before, 2 added

      """

    before = scenarios.read_file("record")
    write_file("stop", "lot\n4033\n4202\n")
    expect run_command(command) == refusal("stop", 3, "lot 4202 is already recorded")

    expect scenarios.read_file("record") == before
  })
}

test "a mistyped stop releases and saves nothing" with scenarios {
  with_stops(["P1,Pwani Tea,14061.40", "P3,Kilindini Packers,5283.12"], "lot\nK4017\n", () => {
    write_file("record", "")
    expect run_command(each(stopping, "{saving} --stop stop"))
      == refusal("stop", 2, "lot K4017 isn't among the invoices")

    expect scenarios.read_file("record") == ""
  })
}

test "a choice that's refused is reported before a mistyped stop" with scenarios {
  with_stops(["P1,Nile Blenders,6720.00"], "lot\n4303\n", () => {
    write_file("choices", "payment,invoice\nP1,A9\n")
    expect run_command("invoices payments --stop stop --choices choices")
      == refusal("choices", 2, "there is no invoice A9")
  })
}

test "a stop file that's missing, given twice or not UTF-8 releases nothing" with scenarios {
  with_stops(["P1,Pwani Tea,14061.40"], "lot\n", () => {
    write_file("binary", [0xff])
    result = run_command("invoices payments --stop {each("x", "stop --stop stop", "binary")}")
    expect result.exit_code == 2 and result.stdout == ""
  })
}

test "a kept lot is spelled as the list would have it, and can't add a line" with scenarios {
  with_stops(["\"P\u{b}HOLD\",ann,77"], "lot\nk 1\n", () => {
    write_file("invoices", "invoice,buyer,lot,amount\nA,ann,\"K\u{200e}\u{b}1\",77\n")
    expect report_from("invoices payments").contains(" K\u{fffd}1  A         77.00  P\u{fffd}HOLD ")
    expect report_from(stopping)
      .starts_with("RELEASE: 0 lots\nPaid for but kept back: K\u{fffd}1 (P\u{fffd}HOLD)\n\n")
  })
}

test "a run that stops a lot and one that saves it act as one after the other" with scenarios {
  with_stops(["P1,Pwani Tea,14061.40", "P4,Tana Exports,7015.68"], "lot\n4202\n", () => {
    write_file("record", "")
    scenarios.check_concurrent(saving, "{saving} --stop stop")
  })
}
