import sim
import ./ledger { read_invoices, read_payments }
import ./sheets { BadLine }

const header = "invoice,buyer,lot,amount\n"

// Every character that has one of these Unicode properties.
fn chars_with(properties: [Str]) -> List<Char> {
  var chars = List<Char>()
  for property in properties {
    ranges = unicode.property_ranges(property) else panic("Unicode has that property")
    for range in ranges.chunks(2) {
      for code in range[0]..=range[1] {
        chars.push(Char.of(u32(code)) else panic("none of them is a surrogate"))
      }
    }
  }

  chars
}

// The spaces that a cell may have.
const spaces = chars_with(["White_Space"]).filter(char => char is not '\n' | '\r')

const unseen =
  chars_with(["Default_Ignorable_Code_Point", "Cc"]).filter(char => not char.is_space())

// The first and last of each run of characters in these Unicode categories, if they can be seen.
fn samples_of(categories: [Str]) -> List<Char> {
  categories
    .flat_map(name => unicode.category_ranges(name) else panic("Unicode has that category"))
    .map(code => Char.of(u32(code)) else panic("none of them is a surrogate"))
    .filter(char => not unicode.is_default_ignorable(char))
}

// Unicode files the last two among its letters, though no script has them.
const ditto_marks = "\"'\u{201d}\u{201e}\u{bb}\u{2033}\u{3003}\u{ff02}\u{2ba}\u{2ee}".char_list()
const marks = samples_of(["P", "S", "M"]) + ditto_marks

// Ethiopic's 1 and Han's 0 aren't decimal, and Han's mark for a repeat is a modifier letter.
const letters_and_digits =
  samples_of(["Lu", "Ll", "Lt", "Lo", "Nd"]) + "\u{1369}\u{3007}\u{3005}".char_list()

const sample_names: List<Text> = [
  "a1",
  "1 23",
  "12 3",
  "123",
  "the",
  "th\u{e9}",
  "kilindini tea packers",
]

// Returns a quoted cell that a clerk would read as `name`.
fn disguised(name: Str) -> Text {
  var cell = ""
  for char in " {name} ".chars {
    if char == ' ' {
      for _ in 0..=Sim.below(2) { cell.push_char(sim.one_of([' ', sim.one_of(spaces)])) }
    } else {
      cell.push_char(sim.one_of([char, unicode.upper_char(char)]))
    }

    // Most of `unseen` is one block of reserved characters, at its end.
    if Sim.below(8) == 0 {
      cell.push_char(unseen[Sim.below(sim.one_of([128, unseen.size]))])
    }
  }

  "\"{cell}\""
}

// Whether the invoices accept this buyer, and whether the payments do.
fn accepts_buyer(name: Str) -> (Bool, Bool) {
  cell = "\"" + name.replace("\"", "\"\"") + "\""
  invoices = read_invoices("{header}A,{cell},1,5") catch _ { [] }
  payments = read_payments("payment,buyer,amount\nP,{cell},5") catch _ { [] }
  (invoices.size == 1, payments.size == 1)
}

test "a name with nothing unseen has the library's key, less a number's zeros in front" (
  text: Text,
) {
  var name = ""
  for char in text.chars {
    if not is_blank("{char}") { name.push_char(char) }
  }

  var expected = unicode.name_key(name)
  while expected.size > 1 and expected[0] == '0' and expected.bytes.all(byte => byte.is_digit()) {
    expected = expected[1..]
  }

  expect key(name) == expected
}

test "so does one with any printable ASCII character in it" {
  name = "A{Char(u8(each(32..127)))}z"
  expect key(name) == unicode.name_key(name)
}

expect key(each(" A 1", "A 1 ", "A  1", "A\t1", "A \u{200b} 1", "A\u{7f} 1")) == "a 1"
expect key("the\u{200d}\u{301}") == key("TH\u{c9}")

expect key(each("0", "000", " 00\u{200e} ")) == "0"
expect key(each("100", "0100", "0\u{200b}0100\u{a0}")) == "100"

test "zeros count unless the name is only the digits 0 to 9" {
  name = each("a01", "01a", "02/4012", "01 2", "0 1", "01.0", "-01", "0\u{661}", "\u{ff10}1", "")
  expect key(name) == name
}

test "two names are the same just when they read the same" (_round: u16) {
  (first, second) = (sim.one_of(sample_names), sim.one_of(sample_names))
  (a, b) = (disguised(first), disguised(second))
  is_same = first == second

  invoices = read_invoices("{header}A,{a},1,5\nB,{b},2,5\n")
  payments = read_payments("payment,buyer,amount\nP,{b},5\n")
  expect (invoices[0].buyer.key == invoices[1].buyer.key) == is_same
  expect payments[0].buyer?.key == invoices[1].buyer.key

  expect (read_invoices("{header}{a},x,1,5\n{b},x,2,5\n") catch _ { [] }).is_empty() == is_same
  expect (read_invoices("{header}A,x,{a},5\nB,x,{b},5\n") catch _ { [] }).is_empty() == is_same
  expect (read_payments("payment,buyer,amount\n{a},x,5\n{b},x,5\n") catch _ { [] }).is_empty()
    == is_same
}

test "a cell with nothing to see is blank" {
  for char in spaces + unseen {
    expect read_invoices("{header}A,\"{char}\",1,5") fails BadLine {
      line: 2,
      problem: "the buyer is blank",
    }

    expect read_payments("payment,buyer,amount\nP,\"{char}\",5")[0].buyer is none
  }
}

test "no mark is a buyer, and any script's letter or digit is" {
  for char in marks {
    expect (char, accepts_buyer("{char}")) == (char, (false, false))
  }

  for char in letters_and_digits {
    expect (char, accepts_buyer("{char}")) == (char, (true, true))
  }
}

test "marks, spaces and invisible letters make no buyer, until a letter joins them" (_round: u16) {
  fillers = unseen.filter(char => unicode.is_letter(char))
  var chars: List<Char> = [sim.one_of(ditto_marks)]
  for _ in 0..Sim.below(5) {
    other = sim.one_of([sim.one_of(marks), sim.one_of(spaces), sim.one_of(fillers)])
    chars.insert(Sim.below(chars.size + 1), other)
  }

  expect accepts_buyer(chars.map(char => "{char}").join("")) == (false, false)
  chars.insert(Sim.below(chars.size + 1), sim.one_of(letters_and_digits))
  expect accepts_buyer(chars.map(char => "{char}").join("")) == (true, true)
}
