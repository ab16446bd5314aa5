// Text such as an invoice's id. Most of those are short and ASCII, and take no memory of their own.
import unicode

const max_short = 14
type ShortSize = u8 where it <= max_short

// The characters past a short label's size are all spaces, so equal texts have equal labels.
pub type Label = short([Ascii; max_short], ShortSize) | long(Box<Text>)

pub fn Label.new(text: Str) -> Label {
  if text.size > max_short { return :long(Box.of(copy text)) }
  ascii = text.bytes.ascii() else return :long(Box.of(copy text))
  var chars: [Ascii; max_short] = [' '; max_short]
  chars[..ascii.size].copy_from(ascii)
  :short(chars, ShortSize(u8(ascii.size)))
}

pub inline fn Label.str(self) -> Str {
  match self {
    :short(chars, size) => chars[..size].as_str()
    :long(text) => text.value[..]
  }
}

// Returns the same number for labels that differ only in case, and seldom for others. They mustn't
// have spaces around them.
fn Label.fingerprint(self) -> u64 {
  match self {
    :short(chars, size) => fingerprint_of(chars[..size])
    :long(text) => fingerprint_of(unicode.name_key(text.value).bytes)
  }
}

inline fn fingerprint_of(bytes: [u8]) -> u64 {
  var hash = u64(bytes.size)
  for at in 0..bytes.size by 8 {
    mixed = hash ^ in_lower_case(bytes[at..].first_items(8).load_le64_padded())
    hash = (mixed *% 0x9e37_79b9_7f4a_7c15) ^ mixed.mul_high(0x9e37_79b9_7f4a_7c15)
  }

  hash
}

// Changes A to Z in eight bytes at once. Each sum sets the top bit of the bytes from A on, or past
// Z.
inline fn in_lower_case(word: u64) -> u64 {
  ascii = word & 0x7f7f_7f7f_7f7f_7f7f
  capitals = ((ascii + 0x3f3f_3f3f_3f3f_3f3f) ^ (ascii + 0x2525_2525_2525_2525)) & ~word
  word | ((capitals & 0x8080_8080_8080_8080) >> 2)
}

// Labels that have been seen, as a hash table of parts of their fingerprints. 0 is an empty slot.
pub type Seen { slots: List<u32> }

pub fn Seen.new(max_labels: Size) -> Seen { Seen { slots: List.filled(2 * max_labels + 1, 0) } }

// Adds a label, and returns true if it's surely new. If not, it's almost surely a repeat.
pub fn Seen.add(edit self, label: Label) -> Bool {
  fingerprint = label.fingerprint()
  tag = u32.wrap(fingerprint) | 1
  var at = Int((fingerprint *% 0xd6e8_feb8_6659_fd93).mul_high(u64(@slots.size)))
  while @slots[at] != 0 {
    if @slots[at] == tag { return false }
    at = if at + 1 == @slots.size { 0 } else { at + 1 }
  }

  @slots[at] = tag
  true
}
