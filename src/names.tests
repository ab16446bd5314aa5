test "a name with nothing unseen has the library's key, less a number's zeros in front" (
  text: Text,
) {
  var name = ""
  for char in text.chars {
    if not is_blank("{char}") { name.push_char(char) }
  }

  var expected = unicode.name_key(name)
  while expected.size > 1 and expected[0] == '0' and expected.bytes.all(byte => byte.is_digit()) {
    expected = expected[1..]
  }

  expect key(name) == expected
}

test "so does one with any printable ASCII character in it" {
  name = "A{Char(u8(each(32..127)))}z"
  expect key(name) == unicode.name_key(name)
}

expect key(each(" A 1", "A 1 ", "A  1", "A\t1", "A \u{200b} 1", "A\u{7f} 1")) == "a 1"
expect key("the\u{200d}\u{301}") == key("TH\u{c9}")

expect key(each("0", "000", " 00\u{200e} ")) == "0"
expect key(each("100", "0100", "0\u{200b}0100\u{a0}")) == "100"

test "zeros count unless the name is only the digits 0 to 9" {
  name = each("a01", "01a", "02/4012", "01 2", "0 1", "01.0", "-01", "0\u{661}", "\u{ff10}1", "")
  expect key(name) == name
}
