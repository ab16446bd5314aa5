test "a label has its text, and its key is the library's" (text: Text) {
  expect Label(text).str() == text
  trimmed = unicode.trim(text)
  expect Label(trimmed).key() == Label(unicode.name_key(trimmed))
}

test "every ASCII character has the library's key, in a short label or a long one" {
  text = "{"A".repeat(each(1, max_short - 2, max_short - 1))}{Char(u8(each(0..128)))}z"
  expect Label(text).str() == text
  expect Label(text).key() == Label(unicode.name_key(text))
}

test "the Kelvin sign is a K" { expect Label("\u{212a}1").key() == Label("K1").key() }
