// Text such as an invoice's id. Most of those are short and ASCII, and take no memory of their own.
import ./names

const max_short = 14
type ShortSize = u8 where it <= max_short

pub type Packed = short([Ascii; max_short], ShortSize) | long(Box<Text>)

pub type Label { packed: Packed }
  claim is_standard(@packed)

// What labels are compared by. It isn't a Label, so that one can't be used in its place.
pub type LabelKey = Packed

// A text is packed in just one way. It's short if it can be, and then it's padded with spaces.
spec fn is_standard(packed: Packed) -> Bool {
  opaque
  match packed {
    :short(chars, size) => every at in size..max_short { chars[at] == ' ' }
    :long(text) => text.value.size > max_short or not text.value.bytes.is_ascii()
  }
}

pub proof fn equal_texts_have_equal_labels(a: Label, b: Label) {
  claim if a.str() == b.str() { a == b }
}

pub fn Label.new(text: Str) -> Label {
  claim result.str() == text

  if text.size > max_short { return Label { packed: :long(Box.of(copy text)) } }
  ascii = text.bytes.ascii() else return Label { packed: :long(Box.of(copy text)) }
  var chars: [Ascii; max_short] = [' '; max_short]
  chars[..ascii.size].copy_from(ascii)
  Label { packed: :short(chars, ShortSize(u8(ascii.size))) }
}

pub inline fn Label.str(self) -> Str { @packed.str() }

inline fn Packed.str(self) -> Str {
  match self {
    :short(chars, size) => chars[..size].as_str()
    :long(text) => text.value[..]
  }
}

// Returns `names.key` of the text, without allocating for a short one.
pub fn Label.key(self) -> LabelKey {
  text = names.unpadded(@str())
  :short(chars, size) = Label(text).packed else return Label(names.key(text)).packed
  if not names.is_tidy_ascii(text) { return Label(names.key(text)).packed }

  var lower = chars
  for edit char in lower {
    char = if char is 'A'..='Z' { Ascii(char + 32) } else { char }
  }

  :short(lower, size)
}

fn Packed.fingerprint(self) -> u64 {
  bytes = @str().bytes
  var hash = u64(bytes.size)
  for at in 0..bytes.size by 8 {
    mixed = hash ^ bytes[at..].first_items(8).load_le64_padded()
    hash = (mixed *% 0x9e37_79b9_7f4a_7c15) ^ mixed.mul_high(0x9e37_79b9_7f4a_7c15)
  }

  hash *% 0xd6e8_feb8_6659_fd93
}

// The keys that have been seen, in order, with a hash table to find them by. A slot has a key's
// position plus 1, or else 0. A key is in the first slot that was free, from its home on.
pub type Seen { pub readonly keys: List<LabelKey>, slots: List<u32>, homes: Size }
  claim every position in 0..@keys.size {
    any slot in @slots { slot == position + 1 }
  }
  claim every at, slot in @slots {
    slot == 0 or (slot <= @keys.size and is_full(@slots, home_of(@keys[slot - 1], @homes), at))
  }

spec fn is_full(slots: [u32], start: Int, end: Int) -> Bool {
  start <= end and every at, slot in slots {
    if start <= at < end { slot != 0 }
  }
}

fn home_of(key: LabelKey, homes: Size) -> u64 { key.fingerprint().mul_high(u64(homes)) }

// The slots go on past the last home, far enough for every key to start there.
pub fn Seen.new(max_keys: Size) -> Seen {
  claim result.keys.is_empty()

  var keys = List<LabelKey>()
  keys.reserve_exact(max_keys)
  Seen { keys, slots: List.filled(3 * max_keys, 0), homes: 2 * max_keys }
}

// Adds a key if it's new. Otherwise it returns how many had been added before that one.
pub fn Seen.add(edit self, take key: LabelKey) -> Size? {
  claim if result is some(position) {
    @keys == old @keys and @keys.get(position) == old key
  } else {
    @keys == old @keys + [old key] and not (old @keys).has(old key)
  }

  home = Size(home_of(key, @homes))
  var at = home
  while @slots[at] != 0 {
    invariant is_full(@slots, home, at)

    if @keys[@slots[at] - 1] == key { return Size(@slots[at] - 1) }
    at += 1
  }

  prove every slot in @slots { @keys.get(Int(slot) - 1) != key }
  @keys.push(key)
  @slots[at] = u32(@keys.size)
  none
}
