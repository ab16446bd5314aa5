// These tests run the real main on a simulated machine, and try its command line and exit codes.
// scenes/ has a file for each other subject, and they all share the helpers here.
import server/scenarios { CommandResult, run_command, start_command, write_file }

pub const record_header = "payment,invoice,buyer,lot,amount,received,fee\n"
pub const saving = "invoices payments --fees fees --record record --save"

const six_lots = """
  invoice,buyer,lot,amount
  A1,Pwani Tea,4012,6182.40
  A2,Pwani Tea,4019,7904.00
  A3,Nile Blenders,4033,6720.00
  A4,Nile Blenders,4034,6720.00
  A5,Kilindini Packers,K4071,5293.12
  A6,Tana Exports,4202,7015.68

  """

// Runs a scene with three invoices, two payments and a fee. P pays for A, and Q fits B or C.
pub fn with_tool(scene: fn()) {
  files = [
    ("invoices", "invoice,buyer,lot,amount\nA,ann,1,100\nB,bo,2,77\nC,bo,3,77\n"),
    ("payments", "payment,buyer,amount\nP,ann,75\nQ,bo,77\n"),
    ("fees", "amount\n25\n"),
  ]

  scenarios.run(main, autostart: false, files: files.map(x => (x.0, x.1.bytes)), scene)
}

// Runs a scene with `six_lots`, these rows of payments, and fees of 10.00 and 25.00.
pub fn with_sale(payments: [Str], scene: fn()) {
  with_tool(() => {
    write_file("invoices", six_lots)
    write_file("payments", "payment,buyer,amount\n" + payments.join("\n") + "\n")
    write_file("fees", "amount\n10.00\n25.00\n")
    scene()
  })
}

// Returns what a run prints, and expects it to succeed.
pub fn report_from(command: Str) -> Text {
  result = run_command(command)
  expect (result.exit_code, result.stderr) == (0, "")
  result.stdout
}

// The result of a run that stops at a mistake in a file.
pub fn refusal(file: Str, line: Int, problem: Str) -> CommandResult {
  CommandResult { exit_code: 1, stderr: "paidlots: {file}: line {line}: {problem}\n" }
}

test "a wrong command line exits with 2" with scenarios {
  with_tool(() => {
    expect run_command("invoices x")
      == CommandResult { exit_code: 2, stderr: "paidlots: x: no such file or folder\n" }
    expect run_command("invoices").exit_code == 2
    expect run_command("invoices payments --show 0").exit_code == 2
  })
}

test "a second --fees doesn't silently replace the first" with scenarios {
  with_tool(() => {
    write_file("invoices", "invoice,buyer,lot,amount\nA,ann,1,100\nB,ann,2,75\n")
    write_file("more", "amount\n10\n")
    result = run_command("invoices payments --fees fees --fees more")
    expect result.stdout == "" and result.exit_code == 2
    expect result.stderr.contains("--fees was given twice")
  })
}

test "--show is refused above 10,000, and the message and the help say so" with scenarios {
  with_tool(() => {
    result = run_command("invoices payments --show {each("10001", "999999", "9".repeat(30))}")
    expect result.exit_code == 2 and result.stdout == ""
    expect result.stderr.contains("--show") and result.stderr.contains("1 to 10000")
    expect run_command("--help").stdout.contains("1 to 10000")
  })
}

test "a mistake in any file releases nothing" with scenarios {
  with_tool(() => {
    write_file("fees", "amount\n25\nten\n")
    expect run_command("invoices payments --fees fees")
      == refusal("fees", 3, "ten isn't an amount such as 1234.50")

    expect run_command("payments invoices") == refusal("payments", 1, "there is no invoice column")
  })
}

test "trouble with the invoices is reported before any with the payments" with scenarios {
  with_tool(() => {
    expect run_command("fees {each("fees", "missing")}")
      == refusal("fees", 1, "there is no invoice column")
  })
}

test "mistakes in the other files are reported in the order that they're read" with scenarios {
  files: List<(Str, Str, Str)> = [
    ("fees", "amount", "amount\n"),
    ("choices", "payment", "payment,invoice\n"),
    ("stop", "lot", "lot\n"),
    ("record", "payment", record_header),
  ]
  with_tool(() => {
    for (file, _, _) in files { write_file(file, "wrong\n") }
    for (file, column, mended) in files {
      expect run_command("{saving} --stop stop --choices choices")
        == refusal(file, 1, "there is no {column} column")
      write_file(file, mended)
    }
  })
}

test "a reader that goes away ends the tool with 141" with scenarios {
  with_tool(() => {
    process = start_command("invoices payments")
    process.close_output()
    expect process.wait_for_exit(1m) == 141
  })
}
