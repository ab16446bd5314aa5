import sim

// Returns the line of each row that's read.
fn lines_read(text: Str) -> List<Size> {
  var sheet = Sheet(text), lines = List<Size>()
  while sheet.next_row() { lines.push(sheet.line()) }
  lines
}

// Each line after the header has to be read as a row of its own, unless the file is refused.
fn expect_no_lost_row(text: Str, rows: Size) {
  found = lines_read(text) catch _ { return }
  expect (text, found) == (text, List<Size>.filled_by(rows, row => row + 2))
}

test "no set of stray quotes in a small file makes a row disappear" {
  text = each("a\n1\n2\n3\n", "a,b\n1,\n,2\n", "a,,\n1,,\n2,,", "a,b\r\n1,\r\n2")
  for places in 0..2 << text.size {
    var damaged = copy text
    for at in reverse 0..=text.size {
      if (places >> at) & 1 == 1 { damaged.insert(at, "\"") }
    }

    expect_no_lost_row(damaged, text.lines().size - 1)
  }
}

type Few = Int where 1 <= it <= 6

test "nor do ditto marks and stray quotes in any columns" (columns: Few, rows: Few, _round: u16) {
  others: List<Text> = ["\"", "\"", "\"", "\"\"", "\"\"\"\"", "\"x", "x\"", "\"x,y\"", "x", ""]
  for _ in 0..100 {
    var lines: List<Text> = [List<Text>.filled(columns, "a").join(",")]
    for _ in 0..rows {
      var cells = List.filled_by(columns, _ => sim.one_of(others))
      cells[Sim.below(columns)] = "1"
      lines.push(cells.join(","))
    }

    expect_no_lost_row(lines.join(sim.one_of(csv.LineEnding.all).text()), rows)
  }
}
