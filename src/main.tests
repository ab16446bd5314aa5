// These tests run the real main on a simulated machine.
import server/scenarios { CommandResult, run_command, start_command, write_file }

fn with_tool(scene: fn()) {
  files = [
    ("invoices", "invoice,buyer,lot,amount\nA,ann,1,100\nB,bo,2,77\nC,bo,3,77\n"),
    ("payments", "payment,buyer,amount\nP,ann,75\nQ,bo,77\n"),
    ("fees", "amount\n25\n"),
  ]

  scenarios.run(main, autostart: false, files: files.map(x => (x.0, x.1.bytes)), scene)
}

test "prints the report, and showing one explanation doesn't make it the only one" with scenarios {
  expected = """
    RELEASE: 1 lot
    Buyer  Lot  Invoice  Amount  Payment  Received    Fee
    ann    1    A        100.00  P           75.00  25.00

    HOLD: 1 payment
    Q: 77.00 from bo
      Competing explanations: 2 exact, 0 with swapped digits.
      - B (lot 2) = 77.00
      and 1 more (see --show)

    UNEXPLAINED: 0 payments

    """
  with_tool(() => {
    expect run_command("invoices payments --fees fees --show 1")
      == CommandResult { stdout: expected }
  })
}

test "a fee isn't allowed for unless it's listed" with scenarios {
  with_tool(() => {
    expect run_command("invoices payments").stdout.starts_with("RELEASE: 0 lots\n")
  })
}

test "a mistake in any file releases nothing" with scenarios {
  with_tool(() => {
    write_file("fees", "amount\n25\nten\n")
    expect run_command("invoices payments --fees fees") == CommandResult {
      exit_code: 1,
      stderr: "paidlots: fees: line 3: ten isn't an amount such as 1234.50\n",
    }

    expect run_command("payments invoices") == CommandResult {
      exit_code: 1,
      stderr: "paidlots: payments: line 1: there is no invoice column\n",
    }
  })
}

test "a wrong command line exits with 2" with scenarios {
  with_tool(() => {
    expect run_command("invoices x")
      == CommandResult { exit_code: 2, stderr: "paidlots: x: no such file or folder\n" }
    expect run_command("invoices").exit_code == 2
    expect run_command("invoices payments --show 0").exit_code == 2
  })
}

test "a reader that goes away ends the tool with 141" with scenarios {
  with_tool(() => {
    process = start_command("invoices payments")
    process.close_output()
    expect process.wait_for_exit(1m) == 141
  })
}

test "trouble with the invoices is reported before any with the payments" with scenarios {
  with_tool(() => {
    expect run_command("fees {each("fees", "missing")}") == CommandResult {
      exit_code: 1,
      stderr: "paidlots: fees: line 1: there is no invoice column\n",
    }
  })
}

test "an invoice that's listed again with an invisible mark isn't settled twice" with scenarios {
  with_tool(() => {
    write_file("invoices", "invoice,buyer,lot,amount\nA,ann,1,100\nA\u{200e},ann,1\u{200e},100\n")
    write_file("payments", "payment,buyer,amount\nP,ann,200\n")
    result = run_command("invoices payments")
    expect result.exit_code == 1 and result.stdout == ""
    expect result.stderr.ends_with(" is already on line 2\n")
  })
}

test "a no-break space in a buyer's name doesn't hide a competing explanation" with scenarios {
  with_tool(() => {
    write_file("invoices", "invoice,buyer,lot,amount\nA,Nile Tea,1,77\nB,Nile\u{a0}Tea,2,77\n")
    write_file("payments", "payment,buyer,amount\nP,Nile Tea,77\n")
    expect run_command("invoices payments").stdout.starts_with("RELEASE: 0 lots\n\nHOLD: 1 ")
  })
}

test "a second --fees doesn't silently replace the first" with scenarios {
  with_tool(() => {
    write_file("invoices", "invoice,buyer,lot,amount\nA,ann,1,100\nB,ann,2,75\n")
    write_file("more", "amount\n10\n")
    result = run_command("invoices payments --fees fees --fees more")
    expect result.stdout == "" and result.exit_code == 2
    expect result.stderr.contains("--fees was given twice")
  })
}
