import sim
import unicode
import ./sample_files { FewRows, FileKind, csv_of, expect_two_quotes_lose_no_row, laid_out_anyhow }
import ./sheets { BadLine }

const header = "invoice,buyer,lot,amount\n"

test "reads a spreadsheet's export, with its columns in any order" {
  text = "\u{feff}Lot, Amount ,Grade,BUYER,Invoice\r\n7,\"1,200.50\",BP1, Pwani Tea ,A\r\n,,,,\r\n"
  expect read_invoices(text) == [
    Invoice { id: Label("A"), buyer: Buyer.named("Pwani Tea"), lot: Label("7"), amount: 1200.50 },
  ]
}

test "an invoice, a lot or a payment can be listed only once" {
  expect read_invoices("{header}A,x,1,5\na,y,2,6\n") fails BadLine {
    line: 3,
    problem: "invoice a is already on line 2",
  }

  expect read_invoices("{header}A,x,1,5\nB,y,1,6\n") fails BadLine {
    line: 3,
    problem: "lot 1 is already on line 2",
  }

  expect read_payments("payment,buyer,amount\nP,x,5\n\nP ,x,5\n") fails BadLine {
    line: 4,
    problem: "payment P is already on line 2",
  }
}

test "a mistake is reported with its line" {
  expect read_invoices("") fails BadLine { line: 1, problem: "there is no invoice column" }
  expect read_invoices("{header}A,,1,5") fails BadLine { line: 2, problem: "the buyer is blank" }
  expect read_invoices("{header}A,x,1,-5") fails BadLine {
    line: 2,
    problem: "-5 isn't an amount such as 1234.50",
  }

  expect read_invoices("{header}A,x,1,{each("0", "1000000000000000")}") fails BadLine {
    line: 2,
    problem: "an amount has to be from 0.01 to 999,999,999,999,999.99",
  }
}

test "a payment needs neither a buyer nor a reference" {
  expect read_payments("payment,buyer,amount\nP,,5\n")
    == [Payment { id: Label("P"), buyer: none, amount: 5 }]
  expect read_payments("payment,buyer,amount,reference\nP,x,5,TEA\n")
    == [Payment { id: Label("P"), buyer: Buyer.named("x"), amount: 5, reference: Label("TEA") }]
}

expect read_fees("name,amount\nSWIFT,25\nSame bank,0.00\nRTGS,7.50\n") == [25, 7.50]
expect Buyer.named("PWANI Tea").key == Buyer.named("Pwani tea").key

test "a damaged file is read or refused, with no panic" (position: u8, byte: u8) {
  var bytes = concat([header, "A,x,1,\"1,200.50\"\nB,y,2,3\n"])
  bytes[Int(position) % bytes.size] = byte
  _ = read_invoices(bytes.utf8_lossy()) catch e { expect 1 <= e.line <= 4 }
}

// Every character that has one of these Unicode properties.
fn chars_with(properties: [Str]) -> List<Char> {
  var chars = List<Char>()
  for property in properties {
    ranges = unicode.property_ranges(property) else panic("Unicode has that property")
    for range in ranges.chunks(2) {
      for code in range[0]..=range[1] {
        chars.push(Char.of(u32(code)) else panic("none of them is a surrogate"))
      }
    }
  }

  chars
}

// The spaces that a cell may have.
const spaces = chars_with(["White_Space"]).filter(char => char is not '\n' | '\r')

const unseen =
  chars_with(["Default_Ignorable_Code_Point", "Cc"]).filter(char => not char.is_space())

// Returns a quoted cell that a clerk would read as `name`.
fn disguised(name: Str) -> Text {
  var cell = ""
  for char in " {name} ".chars {
    if char == ' ' {
      for _ in 0..=Sim.below(2) { cell.push_char(sim.one_of([' ', sim.one_of(spaces)])) }
    } else {
      cell.push_char(sim.one_of([char, unicode.upper_char(char)]))
    }

    // Most of `unseen` is one block of reserved characters, at its end.
    if Sim.below(8) == 0 {
      cell.push_char(unseen[Sim.below(sim.one_of([128, unseen.size]))])
    }
  }

  "\"{cell}\""
}

const sample_names: List<Text> = [
  "a1",
  "1 23",
  "12 3",
  "123",
  "the",
  "th\u{e9}",
  "kilindini tea packers",
]

test "two names are the same just when they read the same" (_round: u16) {
  (first, second) = (sim.one_of(sample_names), sim.one_of(sample_names))
  (a, b) = (disguised(first), disguised(second))
  is_same = first == second

  invoices = read_invoices("{header}A,{a},1,5\nB,{b},2,5\n")
  payments = read_payments("payment,buyer,amount\nP,{b},5\n")
  expect (invoices[0].buyer.key == invoices[1].buyer.key) == is_same
  expect payments[0].buyer?.key == invoices[1].buyer.key

  expect (read_invoices("{header}{a},x,1,5\n{b},x,2,5\n") catch _ { [] }).is_empty() == is_same
  expect (read_invoices("{header}A,x,{a},5\nB,x,{b},5\n") catch _ { [] }).is_empty() == is_same
  expect (read_payments("payment,buyer,amount\n{a},x,5\n{b},x,5\n") catch _ { [] }).is_empty()
    == is_same
}

test "a cell with nothing to see is blank" {
  for char in spaces + unseen {
    expect read_invoices("{header}A,\"{char}\",1,5") fails BadLine {
      line: 2,
      problem: "the buyer is blank",
    }

    expect read_payments("payment,buyer,amount\nP,\"{char}\",5")[0].buyer is none
  }
}

// Whether the invoices accept this buyer, and whether the payments do.
fn accepts_buyer(name: Str) -> (Bool, Bool) {
  cell = "\"" + name.replace("\"", "\"\"") + "\""
  invoices = read_invoices("{header}A,{cell},1,5") catch _ { [] }
  payments = read_payments("payment,buyer,amount\nP,{cell},5") catch _ { [] }
  (invoices.size == 1, payments.size == 1)
}

// The first and last of each run of characters in these Unicode categories, if they can be seen.
fn samples_of(categories: [Str]) -> List<Char> {
  categories
    .flat_map(name => unicode.category_ranges(name) else panic("Unicode has that category"))
    .map(code => Char.of(u32(code)) else panic("none of them is a surrogate"))
    .filter(char => not unicode.is_default_ignorable(char))
}

// Unicode files the last two among its letters, though no script has them.
const ditto_marks = "\"'\u{201d}\u{201e}\u{bb}\u{2033}\u{3003}\u{ff02}\u{2ba}\u{2ee}".char_list()
const marks = samples_of(["P", "S", "M"]) + ditto_marks

// Ethiopic's 1 and Han's 0 aren't decimal, and Han's mark for a repeat is a modifier letter.
const letters_and_digits =
  samples_of(["Lu", "Ll", "Lt", "Lo", "Nd"]) + "\u{1369}\u{3007}\u{3005}".char_list()

test "no mark is a buyer, and any script's letter or digit is" {
  for char in marks {
    expect (char, accepts_buyer("{char}")) == (char, (false, false))
  }

  for char in letters_and_digits {
    expect (char, accepts_buyer("{char}")) == (char, (true, true))
  }
}

test "marks, spaces and invisible letters make no buyer, until a letter joins them" (_round: u16) {
  fillers = unseen.filter(char => unicode.is_letter(char))
  var chars: List<Char> = [sim.one_of(ditto_marks)]
  for _ in 0..Sim.below(5) {
    other = sim.one_of([sim.one_of(marks), sim.one_of(spaces), sim.one_of(fillers)])
    chars.insert(Sim.below(chars.size + 1), other)
  }

  expect accepts_buyer(chars.map(char => "{char}").join("")) == (false, false)
  chars.insert(Sim.below(chars.size + 1), sim.one_of(letters_and_digits))
  expect accepts_buyer(chars.map(char => "{char}").join("")) == (true, true)
}

test "two stray quotes never make a row disappear" (kind: FileKind, count: FewRows, _round: u16) {
  text = csv_of(laid_out_anyhow(kind.sheet(count)))
  expect_two_quotes_lose_no_row(text, count, file => kind.count_rows(file))
}
