test "a label has its text, and the fingerprint of its key" (text: Text) {
  expect Label(text).str() == text
  trimmed = unicode.trim(text)
  expect Label(trimmed).fingerprint() == fingerprint_of(unicode.name_key(trimmed).bytes)
}

test "that holds for every ASCII character, in a short label or a long one" {
  text = "{"A".repeat(each(1, max_short - 2, max_short - 1))}{Char(u8(each(0..128)))}z"
  expect Label(text).str() == text
  expect Label(text).fingerprint() == fingerprint_of(unicode.name_key(text).bytes)
}

test "the Kelvin sign is a K" {
  expect Label("\u{212a}1").fingerprint() == Label("K1").fingerprint()
}

test "tells the labels that it has seen from new ones" {
  prefix = each("a", "a long name for invoice ")
  labels = List.filled_by(1000, n => "{prefix}{n}")
  var seen = Seen(labels.size)
  for label in labels { expect seen.add(Label(label)) }
  for label in labels { expect not seen.add(Label(label.upper_ascii())) }
}
