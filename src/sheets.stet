// The rules for CSV that all of the program's files follow.
import csv
import unicode
import ./label { Label, Seen }
import ./money { Amount, Money }
import ./names

pub data BadLine { line: Size, problem: Text }

pub fn BadLine.new(line: Size, take problem: Text) -> BadLine { BadLine { line, problem } }

data Column { name: Text, at: Int }

// A CSV file with a header, read a row at a time.
pub type Sheet { text: Str, reader: csv.Reader, pub readonly headings: List<Text> }

// `csv.named_reader` would refuse a heading that comes twice, even if it isn't used.
pub fn Sheet.new(text: Str) -> Sheet {
  var reader = csv.reader(text, ',')
  _ = read_line(edit reader)
  headings = reader.row.map(heading => names.key(heading))
  Sheet { text, reader, headings }
}

// Reads the next row, or returns false if there's none. CSV takes all that's between two stray
// quotes for one cell, even other rows, so a row has to end on the line where it began.
fn read_line(edit reader: csv.Reader) -> Bool {
  has_row = reader.next() catch e {
    if e.line > reader.line { fail stray_quote_on(reader.line) }
    fail BadLine(e.line, "{e.kind.message()}")
  }

  if reader.row.any(cell => cell.has('\n') or cell.has('\r')) { fail stray_quote_on(reader.line) }
  has_row
}

fn stray_quote_on(line: Size) -> BadLine {
  BadLine(line, "a stray quote may be hiding rows in a cell that has several lines")
}

pub fn Sheet.column(self, name: Str) -> Column? {
  if @headings.count(heading => heading == name) > 1 {
    fail @bad_line("two columns are named {name}")
  }

  Column { name, at: try @headings.find(name) }
}

pub fn Sheet.required(self, name: Str) -> Column {
  @column(name) else fail @bad_line("there is no {name} column")
}

// Passes over the rows of empty cells that a spreadsheet leaves behind.
pub fn Sheet.next_row(edit self) -> Bool {
  loop {
    if not read_line(edit @reader) { return false }
    if @reader.row.size != @headings.size {
      fail @bad_line("a row has a different number of cells than the header")
    }

    if @reader.row.any(cell => not cell.is_blank()) { return true }
  }
}

pub fn Sheet.line(self) -> Size { @reader.line }

pub fn Sheet.bad_line(self, take problem: Text) -> BadLine { BadLine(@line(), problem) }

pub fn Sheet.cell(self, column: Column) -> Str { unicode.trim(@reader.row[column.at]) }

pub fn Sheet.filled(self, column: Column) -> Str {
  cell = @cell(column)
  if names.is_blank(cell) { fail @bad_line("the {column.name} is blank") }
  cell
}

// Fails if this row's cell was also on an earlier line. A reader learns that as it files the row
// under the cell's key.
pub fn Sheet.refuse_repeat(self, column: Column, earlier_line: Size?, wording: Str = "is already") {
  claim if succeeds { earlier_line is none }

  line = earlier_line else return
  fail @bad_line("{column.name} {@cell(column)} {wording} on line {line}")
}

// Reads a cell that no other row may have, for a reader that doesn't keep its rows by their keys.
pub fn Sheet.unique(self, column: Column, edit seen: Seen) -> Label {
  claim if succeeds {
    seen.keys == old seen.keys + [result.key()] and not (old seen.keys).has(result.key())
  }

  name = Label(@filled(column))
  earlier_row = seen.add(name.key())
  @refuse_repeat(column, earlier_row.map(row => @line_of(row)))
  name
}

// Reads the file again, to find the line of an earlier row. The rows are numbered from 0.
fn Sheet.line_of(self, row: Size) -> Size {
  var again = Sheet.new(@text)
  for _ in 0..=row { _ = again.next_row() }
  again.reader.line
}

pub fn Sheet.amount(self, column: Column) -> Amount {
  cell = @filled(column)
  number = money.parse(cell) else fail @bad_line("{cell} isn't an amount such as 1234.50")
  Amount.of(number) else fail @bad_line("an amount has to be from 0.01 to 999,999,999,999,999.99")
}

// A fee is an amount, or 0.
pub fn Sheet.fee(self, column: Column) -> Money {
  if money.parse(@cell(column)) == 0 { return 0 }
  @amount(column)
}
