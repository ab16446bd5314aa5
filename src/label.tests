test "a label has its text, and the key that any name has" (text: Text) {
  expect Label(text).str() == text
  expect Label(text).key() == Label(names.key(text)).packed
}

test "that holds for every ASCII character, in a short label or a long one" {
  text = "{"A".repeat(each(1, max_short - 2, max_short - 1))}{Char(u8(each(0..128)))}z"
  expect Label(text).str() == text
  expect Label(text).key() == Label(names.key(text)).packed
}

test "and for a number of any length, with any zeros in front" {
  number = "9".repeat(each(0, max_short - 1, max_short, 40)) + "0"
  padded = "0".repeat(each(0, 1, max_short)) + number
  expect Label(padded).key() == Label(number).packed and names.key(padded) == number
}

test "the Kelvin sign is a K" { expect Label("\u{212a}1").key() == Label("K1").key() }

test "tells the labels that it has seen from new ones" {
  prefix = each("a", "a long name for invoice ")
  labels = List.filled_by(1000, n => "{prefix}{n}")
  var seen = Seen(labels.size)
  for label in labels { expect seen.add(Label(label).key()) is none }
  for at, label in labels { expect seen.add(Label(label.upper_ascii()).key()) == at }
}

test "there's room even if every key's home is the last" {
  var seen = Seen(5)
  keys = List
    .filled_by(500, n => Label("{n}").key())
    .filter(key => home_of(key, seen.homes) == seen.homes - 1)
  for key in keys[..5] { expect seen.add(key) is none }
  for at, key in keys[..5] { expect seen.add(key) == at }
}
