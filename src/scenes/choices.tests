// What the command does with the clerk's choices.
import server/scenarios { run_command, write_file }
import ../main { record_header, refusal, report_from, saving, with_sale, with_tool }

test "a choice frees its rival, and is passed over once it's recorded" with scenarios {
  payments: List<Str> = [
    "P1,Pwani Tea,14061.40",
    "P2,Nile Blenders,6695.00",
    "P3,Nile Blenders,6720.00",
  ]
  with_sale(payments, () => {
    write_file("record", "")
    write_file("choices", "payment,invoice\nP3,A3\n")

    expect report_from(saving) == """
      RELEASE: 2 lots
      Buyer      Lot   Invoice    Amount  Payment   Received    Fee
      Pwani Tea  4012  A1       6,182.40  P1       14,061.40  25.00
      Pwani Tea  4019  A2       7,904.00  P1

      HOLD: 2 payments
      P2: 6,695.00 from Nile Blenders
        Competing explanations: 2 exact, 0 with swapped digits.
        - A3 (lot 4033) = 6,720.00, less fee 25.00
        - A4 (lot 4034) = 6,720.00, less fee 25.00
      P3: 6,720.00 from Nile Blenders
        Competing explanations: 2 exact, 0 with swapped digits.
        - A3 (lot 4033) = 6,720.00
        - A4 (lot 4034) = 6,720.00

      UNEXPLAINED: 0 payments

      RECORD: 0 lots before, 2 added

      """

    expect report_from("{saving} --choices choices") == """
      RELEASE: 2 lots
      Buyer          Lot   Invoice    Amount  Payment  Received    Fee
      Nile Blenders  4034  A4       6,720.00  P2       6,695.00  25.00
      Nile Blenders  4033  A3       6,720.00  P3       6,720.00   0.00
      Chosen by the clerk: P3

      HOLD: 0 payments

      UNEXPLAINED: 0 payments

      RECORD: 2 lots before, 2 added

      """

    expect report_from("{saving} --choices choices") == """
      RELEASE: 0 lots

      HOLD: 0 payments

      UNEXPLAINED: 0 payments

      RECORD: 4 lots before, 0 added

      """

    expect scenarios.read_file("record") == """
      payment,invoice,buyer,lot,amount,received,fee
      P1,A1,Pwani Tea,4012,6182.40,14061.40,25.00
      P1,A2,Pwani Tea,4019,7904.00,,
      P2,A4,Nile Blenders,4034,6720.00,6695.00,25.00
      P3,A3,Nile Blenders,4033,6720.00,6720.00,0.00

      """
  })
}

test "a choice may have five lots, a contested lot or no payer" with scenarios {
  with_tool(() => {
    write_file(
      "invoices",
      """
        invoice,buyer,lot,amount
        A1,Pwani Tea,4012,6182.40
        A2,Pwani Tea,4019,7904.00
        A3,Pwani Tea,4107,5466.24
        A4,Pwani Tea,4230,8351.20
        A5,Pwani Tea,4288,4779.60
        A6,Nile Blenders,4071,5293.12
        A7,Nile Blenders,4202,7015.68

        """,
    )
    write_file(
      "payments",
      """
        payment,buyer,amount,reference
        P1,Pwani Tea,32658.44,
        P2,Nile Blenders,5293.12,
        P3,Nile Blenders,5268.12,
        P4,,7015.68,

        """,
    )
    write_file("fees", "amount\n25.00\n")
    write_file(
      "choices",
      """
        invoice,payment,note
        A7,P4,by phone
        A5,P1,
        a2, p1,
        A6,P3,
        A1,P1,
        A4,P1,
        A3,P1,

        """,
    )

    expect report_from("invoices payments --fees fees --choices choices") == """
      RELEASE: 7 lots
      Buyer          Lot   Invoice    Amount  Payment   Received    Fee
      Pwani Tea      4012  A1       6,182.40  P1       32,658.44  25.00
      Pwani Tea      4019  A2       7,904.00  P1
      Pwani Tea      4107  A3       5,466.24  P1
      Pwani Tea      4230  A4       8,351.20  P1
      Pwani Tea      4288  A5       4,779.60  P1
      Nile Blenders  4071  A6       5,293.12  P3        5,268.12  25.00
      Nile Blenders  4202  A7       7,015.68  P4        7,015.68   0.00
      Chosen by the clerk: P1, P3, P4

      HOLD: 0 payments

      UNEXPLAINED: 1 payment
      P2: 5,293.12 from Nile Blenders
        No unpaid invoice is in this name.

      """
  })
}

test "a recorded choice needs neither its invoice nor its fee to be listed" with scenarios {
  with_tool(() => {
    write_file(
      "invoices",
      """
        invoice,buyer,lot,amount
        A8,Pwani Tea,4301,6157.40
        A9,Pwani Tea,4302,5100.00

        """,
    )
    write_file(
      "payments",
      """
        payment,buyer,amount,reference
        p1,PWANI TEA,6157.40,
        P2,Pwani Tea,5100.00,

        """,
    )
    write_file(
      "record",
      """
        payment,invoice,buyer,lot,amount,received,fee
        P1,A1,Pwani Tea,4012,6182.40,6157.40,25.00

        """,
    )
    write_file("choices", "payment,invoice\nP1,A1\n")

    expect report_from("invoices payments --record record --choices choices") == """
      RELEASE: 1 lot
      Buyer      Lot   Invoice    Amount  Payment  Received   Fee
      Pwani Tea  4302  A9       5,100.00  P2       5,100.00  0.00

      HOLD: 0 payments

      UNEXPLAINED: 0 payments

      RECORD: 1 lot before, not saved

      """
  })
}

test "swapped digits don't balance a choice" with scenarios {
  with_tool(() => {
    write_file("invoices", "invoice,buyer,lot,amount\nA1,Nile Blenders,4150,9148.80\n")
    write_file("payments", "payment,buyer,amount,reference\nP1,Nile Blenders,9418.80,\n")
    write_file("choices", "payment,invoice\nP1,A1\n")
    sums = "the invoices chosen for P1 come to 9,148.80, but 9,418.80 was received"
    expect run_command("invoices payments --choices choices")
      == refusal("choices", 2, "{sums}, and no listed fee explains that")
  })
}

test "a recorded invoice can't be chosen for another payment" with scenarios {
  with_sale(["P3,Nile Blenders,6720.00"], () => {
    before = "{record_header}P2,A3,Nile Blenders,4033,6720.00,6720.00,0.00\n"
    write_file("record", before)
    write_file("choices", "payment,invoice\nP3,A3\n")
    expect run_command("invoices payments --record record --choices choices --save")
      == refusal("choices", 2, "invoice A3 is already recorded")

    expect scenarios.read_file("record") == before
  })
}

test "a chosen payment's id can't add a line to the report" with scenarios {
  with_tool(() => {
    write_file("payments", "payment,buyer,amount\n\"Q\u{b}HOLD\",bo,77\n")
    write_file("choices", "payment,invoice\nq hold,C\n")
    expect report_from("invoices payments --choices choices")
      .contains("\nChosen by the clerk: Q\u{fffd}HOLD\n\n")
  })
}
