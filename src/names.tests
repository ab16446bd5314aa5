test "a name with no spaces or invisible characters has the library's key" (text: Text) {
  var name = ""
  for char in text.chars {
    if not is_blank("{char}") { name.push_char(char) }
  }

  expect key(name) == unicode.name_key(name)
}

test "so does one with any printable ASCII character in it" {
  name = "A{Char(u8(each(32..127)))}z"
  expect key(name) == unicode.name_key(name)
}

expect key(each(" A 1", "A 1 ", "A  1", "A\t1", "A \u{200b} 1", "A\u{7f} 1")) == "a 1"
expect key("the\u{200d}\u{301}") == key("TH\u{c9}")
