// What --save writes, even if the disk fails, runs overlap or the record has other names.
import file_details
import io
import sim
import server/scenarios { CommandResult, run_command, write_file }
import ../main { record_header, report_from, saving, with_sale, with_tool }

const saved_row = "P,A,ann,1,100.00,75.00,25.00\n"

const earlier_record = "{record_header}O,Z,cy,9,5,5,0\n"

fn hard_links_at(name: Str) -> CommandResult {
  why = "{name} has several hard links, and a save would leave the others out of date"
  CommandResult { exit_code: 3, stderr: "paidlots: the record couldn't be saved: {why}\n" }
}

test "a second run doesn't release what the first one saved" with scenarios {
  with_tool(() => {
    write_file("record", "")
    expect run_command(saving).stdout.ends_with("\n\nRECORD: 0 lots before, 1 added\n")
    again = run_command(saving).stdout
    expect again.starts_with("RELEASE: 0 lots\n")
    expect again.ends_with("\n\nRECORD: 1 lot before, 0 added\n")
    expect scenarios.read_file("record") == record_header + saved_row
  })
}

test "a save follows the record's columns and line endings, and ends its last line" with scenarios {
  before =
    "Fee,Lot,Received,Amount,Buyer,Payment,Invoice\r\n0.00,4012,6182.40,6182.40,Pwani Tea,P1,A1"
  after = "{before}\r\n25.00,4019,7879.00,7904.00,Pwani Tea,P2,A2\r\n"
  with_sale(["P1,,6182.40", "P2,Pwani Tea,7879.00"], () => {
    write_file("record", before)
    expect report_from(saving) == """
      RELEASE: 1 lot
      Buyer      Lot   Invoice    Amount  Payment  Received    Fee
      Pwani Tea  4019  A2       7,904.00  P2       7,879.00  25.00

      HOLD: 0 payments

      UNEXPLAINED: 0 payments

      RECORD: 1 lot before, 1 added

      """
    expect scenarios.read_file("record") == after

    expect report_from(saving) == """
      RELEASE: 0 lots

      HOLD: 0 payments

      UNEXPLAINED: 0 payments

      RECORD: 2 lots before, 0 added

      """
    expect scenarios.read_file("record") == after
  })
}

test "--save needs a record that's there and is UTF-8" with scenarios {
  with_tool(() => {
    result = run_command("invoices payments --save")
    expect result.exit_code == 2 and result.stderr.contains("--save needs --record")
    expect run_command(saving).exit_code == 2 and scenarios.read_file("record") is none
    write_file("record", [0xff])
    expect run_command(saving).exit_code == 2
  })
}

test "a save that fails exits with 3 and prints no report" with scenarios {
  with_tool(() => {
    write_file("record", record_header)
    scenarios.main_host().edit_disk(disk => { disk.free_bytes = 0 })
    result = run_command(saving)
    expect result.exit_code == 3 and result.stdout == ""
    expect result.stderr.starts_with("paidlots: the record couldn't be saved: record: ")
    expect scenarios.read_file("record") == record_header
  })
}

test "a save is all or nothing" with scenarios {
  with_tool(() => {
    write_file("record", earlier_record)
    scenarios.check_all_or_nothing(saving)
  })
}

test "whatever fails, nothing is printed unless it's in the record" with scenarios {
  with_tool(() => {
    write_file("record", earlier_record)
    result = simulate(() => run_command(saving))
    expect result.stdout == "" or scenarios.read_file("record") == earlier_record + saved_row
  })
}

test "if a run fails once its lots are in the record, it says where to find them" with scenarios {
  with_tool(() => {
    write_file("record", earlier_record)
    result = simulate(() => run_command(saving))
    if result.exit_code == 3 and scenarios.read_file("record") != earlier_record {
      expect result.stderr.contains("last rows")
    }
  })
}

test "two runs that save at once act as one after the other" with scenarios {
  with_tool(() => {
    // The second has the same payment, another for the same lot, or one for other lots.
    write_file("others", "payment,buyer,amount\n{each("P,ann,75", "R,ann,100", "R,bo,154")}\n")
    write_file("record", each("", earlier_record))
    scenarios.check_concurrent(saving, saving.replace("payments", "others"))
  })
}

test "a record with two hard links is read, but not saved, even with nothing to add"
    with scenarios {
  with_tool(() => {
    before = each("", earlier_record, record_header + saved_row)
    reading = saving.trim_suffix(" --save")
    write_file("record", before)
    expected = report_from(reading)
    scenarios.main_host().run_function(() => file_details.make_hard_link("record", "other"))

    expect run_command(saving) == hard_links_at("record")
    expect scenarios.read_file("record") == before
    expect scenarios.main_host().run_function(() => io.read_text("other")) == before
    expect report_from(reading) == expected
  })
}

test "no lot leaves twice, whatever names the record is given and saved by" (_round: u8)
    with scenarios {
  with_tool(() => {
    write_file("record", earlier_record)
    var names: List<Text> = ["record"], has_hard_link = false, released = 0
    for day in 0..5 {
      is_hard = Sim.below(4) == 0
      scenarios.main_host().run_function(() => {
        if is_hard {
          file_details.make_hard_link("record", "name{day}")
        } else {
          file_details.make_symlink("record", "name{day}")
        }
      })

      has_hard_link = has_hard_link or is_hard
      names.push("name{day}")
      name = sim.one_of(names)
      result = run_command("invoices payments --fees fees --save --record {name}")
      released += Int(result.stdout.starts_with("RELEASE: 1 lot\n"))
      expect released <= 1
      if has_hard_link {
        expect result == hard_links_at(name)
      } else {
        expect result.exit_code == 0 and released == 1
      }
    }
  })
}
