// Text such as an invoice's id. Most of those are short and ASCII, and take no memory of their own.
import arrays
import unicode

const max_short = 14
type ShortSize = u8 where it <= max_short

// The characters past a short label's size are all spaces, so equal texts have equal labels.
pub type Label = short([Ascii; max_short], ShortSize) | long(Box<Text>)

pub fn Label.new(text: Str) -> Label {
  if text.size > max_short { return :long(Box.of(copy text)) }
  ascii = text.bytes.ascii() else return :long(Box.of(copy text))
  var chars: [Ascii; max_short] = [' '; max_short]
  chars[..ascii.size].copy_from(ascii)
  :short(chars, ShortSize(u8(ascii.size)))
}

pub inline fn Label.str(self) -> Str {
  match self {
    :short(chars, size) => chars[..size].as_str()
    :long(text) => text.value[..]
  }
}

// Returns the same label for texts that differ only in case. They mustn't have spaces around them.
pub fn Label.key(self) -> Label {
  match self {
    :short(chars, size) => :short(arrays.map(chars, char => Ascii(char.lower_ascii())), size)
    :long(text) => Label(unicode.name_key(text.value))
  }
}
