// Says when two names, ids or lots are the same.
import unicode

// Returns the same text for names that differ only in case, spacing or invisible characters, and
// for numbers that also differ by zeros in front.
pub fn key(name: Str) -> Text {
  if is_tidy_ascii(name) { return unpadded(name).lower_ascii() }

  var visible = ""
  for char in name.chars {
    if not is_invisible(char) { visible.push_char(char) }
  }

  unicode.name_key(unpadded(unicode.words(visible).join(" ")))
}

const digits = ascii_set_where(c => c is '0'..='9')

// Drops the needless zeros in front of a name that's only digits, as a spreadsheet does.
pub fn unpadded(name: Str) -> Str {
  zeros = name.bytes.skip(0, "0")
  if zeros == 0 or name.bytes.skip(zeros, digits) < name.size { return name }
  name[min(zeros, name.size - 1)..]
}

pub fn is_blank(name: Str) -> Bool {
  name.chars.all(char => char.is_space() or is_invisible(char))
}

// Whether the name has a visible letter or digit, of any script.
pub fn has_letter_or_digit(name: Str) -> Bool {
  name.chars.any(char => is_letter_or_digit(char) and not is_invisible(char))
}

fn is_letter_or_digit(char: Char) -> Bool {
  match unicode.category(char) {
    // These also have signs that belong to no script, and some of those look like ditto marks.
    :modifier_letter | :letter_number | :other_number => unicode.script(char) != :common
    else => unicode.is_letter(char) or unicode.is_digit(char)
  }
}

const printable = ascii_set_where(c => c is ' '..='~')

// Whether the name's key is just the unpadded name in lower case, as most are.
pub fn is_tidy_ascii(name: Str) -> Bool {
  name.bytes.skip(0, printable) == name.size
    and name.trim().size == name.size
    and not name.contains("  ")
}

fn is_invisible(char: Char) -> Bool {
  not char.is_space() and (char.is_unsafe_to_print() or unicode.is_default_ignorable(char))
}
