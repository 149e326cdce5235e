// A card is a title in the form that a batch and the pages both keep it in.
//
// Nearly every key is just its title with the ASCII capitals lowered. So a card has a `text`, which
// is the key but for those capitals, and the functions here compare texts without regard to them.
//
//   short card   size (1 byte, not 0), the title, which is also the text
//   long card    0, size (varint), text, size (varint), title, loans (varint, perhaps padded)
import leb128
import ./books { Loans }
import ./problems { Damaged }

// `loans` is only used while the count is too large for an entry. `size` is the whole card's.
pub data Card { text: [u8], title: [u8], loans: Loans, size: Size }

pub inline fn put(edit out: List<u8>, text: [u8], title: [u8], loans: Loans = 0) {
  // The card reads back as it was given.
  claim read(out, old out.size) returns card
    and card.text == text
    and card.title == title
    and card.loans == loans

  if loans == 0 and text == title {
    put_title(edit out, title)
  } else {
    put_long(edit out, text, title, loans)
  }
}

// Adds a card for a title that's its own text.
pub inline fn put_title(edit out: List<u8>, title: [u8]) {
  if 1 <= title.size <= 255 {
    out.push(u8(title.size))
    out.extend(title)
  } else {
    put_long(edit out, title, title, 0)
  }
}

fn put_long(edit out: List<u8>, text: [u8], title: [u8], loans: Loans) {
  claim out == old out + long_card(text, title, loans)

  out.push(0)
  put_part(edit out, text)
  put_part(edit out, title)
  leb128.put(edit out, u64(loans))
}

// Returns what to write over a long card to halve its count. That's padded to keep the card's size.
pub fn halved(card: Card) -> List<u8> {
  claim if succeeds { is_halved(card, result) }

  var out = List<u8>()
  put_long(edit out, card.text, card.title, card.loans / 2)
  while out.size < card.size {
    out[out.size - 1] |= 0x80
    out.push(0)
  }

  if out.size != card.size or read(out, 0) != Card { ..card, loans: card.loans / 2 } {
    panic("half of a count fits where the whole did")
  }

  out
}

// These bytes fill just the card's place, and have its title with half its count.
pub spec fn is_halved(card: Card, written: [u8]) -> Bool {
  written.size == card.size
    and read(written, 0) returns again
    and again.size == card.size
    and again.text == card.text
    and again.title == card.title
    and again.loans == card.loans / 2
}

fn put_part(edit out: List<u8>, part: [u8]) {
  leb128.put(edit out, u64(part.size))
  out.extend(part)
}

spec fn counted(part: [u8]) -> [u8] { leb128.encoding(part.size) + part }

spec fn long_card(text: [u8], title: [u8], loans: Int) -> [u8] {
  require loans >= 0

  [0] + counted(text) + counted(title) + leb128.encoding(loans)
}

// Reads the card that starts at this offset.
pub inline fn read(bytes: [u8], at: Size) -> Card {
  size = Int(bytes[at])
  if size == 0 or size >= bytes.size - at { return read_long(bytes[at..]) }
  title = bytes[at + 1..at + 1 + size]
  Card { text: title, title, loans: 0, size: size + 1 }
}

fn read_long(bytes: [u8]) -> Card {
  parse_long(bytes) else fail Damaged { detail: "a title can't be read" }
}

fn parse_long(bytes: [u8]) -> Card? {
  if bytes.first() != 0 { return none }
  var at = 1
  text = try next_part(bytes, edit at)
  title = try next_part(bytes, edit at)
  loans = try Int.of(try leb128.read(bytes, edit at))
  Card { text, title, loans, size: at }
}

fn next_part(bytes: [u8], edit at: Int) -> [u8]? {
  from bytes

  size = try Size.of(try leb128.read(bytes, edit at))
  part = try bytes.slice(at, at + size)
  at += size
  part
}

// Returns how many bytes both texts start with, given that they share the first `known`.
pub inline fn shared_size(first: [u8], second: [u8], known: Size = 0) -> Size {
  claim if agree_up_to(first, second, known) {
    agree_up_to(first, second, result) and not agree_at(first, second, result)
  }

  end = min(first.size, second.size)
  var at = known
  while at + 8 <= end {
    shared = shared_in_word(first, second, at)
    if shared < 8 { return at + shared }
    at += 8
  }

  while at < end and first[at].lower_ascii() == second[at].lower_ascii() { at += 1 }

  at
}

pub spec fn agree_at(first: [u8], second: [u8], at: Int) -> Bool {
  0 <= at < min(first.size, second.size) and first[at].lower_ascii() == second[at].lower_ascii()
}

pub spec fn agree_up_to(first: [u8], second: [u8], end: Int) -> Bool {
  end <= min(first.size, second.size) and every at in 0..end { agree_at(first, second, at) }
}

// The same, for the eight bytes from this offset.
inline fn shared_in_word(first: [u8], second: [u8], at: Size) -> Size {
  require at + 8 <= first.size, at + 8 <= second.size
  claim result <= 8 and every index in 0..result { agree_at(first, second, at + index) }
  claim result == 8 or not agree_at(first, second, at + result)

  proof loaded_word_has_bytes(first, at)
  proof loaded_word_has_bytes(second, at)
  equal_bytes(lowered(first.load_le64(at)), lowered(second.load_le64(at)))
}

// Returns how many of two words' lowest bytes are the same.
inline fn equal_bytes(one: u64, other: u64) -> Size {
  claim result <= 8
  claim every index in 0..8 {
    if index <= result {
      (byte_of(one, index) == byte_of(other, index)) == (index < result)
    }
  }

  if one == other { 8 } else { (one ^ other).trailing_zeros() / 8 }
}

// Returns true if the first text's key comes before the second's.
pub fn is_before(first: [u8], second: [u8]) -> Bool {
  claim result == first.lower_ascii().less(second.lower_ascii())

  at = shared_size(first, second)
  proof less_past(first.lower_ascii(), second.lower_ascii(), at)
  if at >= second.size { return false }
  at >= first.size or first[at].lower_ascii() < second[at].lower_ascii()
}

pub inline fn is_same(first: [u8], second: [u8]) -> Bool {
  claim result == (first.lower_ascii() == second.lower_ascii())

  first.size == second.size and (first == second or shared_size(first, second) == first.size)
}

pub fn starts_with(text: [u8], prefix: [u8]) -> Bool {
  claim result == prefix.lower_ascii().is_prefix_of(text.lower_ascii())

  shared_size(text, prefix) == prefix.size
}

// Like `shared_size`, but never ends in the middle of a character.
pub fn shared_characters_size(first: [u8], second: [u8]) -> Size {
  var size = shared_size(first, second)
  while 0 < size < first.size and first[size] & 0xc0 == 0x80 { size -= 1 }
  size
}

// Returns the start of a text's key. It's a Text, so it can't end in the middle of a character.
pub fn prefix_of(text: [u8], size: Size) -> Text {
  text[..size].lower_ascii().into_text() else fail Damaged { detail: "a title isn't UTF-8" }
}

// Returns the code point of the key's character at this offset, and its size in bytes.
pub inline fn letter_at(text: [u8], at: Size) -> (Int, Size) {
  if text[at] < 0x80 { return (Int(text[at].lower_ascii()), 1) }
  (letter, size) = text.decode_char(at) else fail Damaged { detail: "a title isn't UTF-8" }
  (Int(letter), size)
}

// A hash of the text's key, which lets a search pass over most other books without reading their
// cards. It's saved, so it can't be changed.
pub inline fn tag_of(text: [u8]) -> u8 {
  var hash = u64(text.size), at: Size = 0
  while at + 8 < text.size {
    hash = mixed(hash, text.load_le64(at))
    at += 8
  }

  last = if text.size >= 8 { text.load_le64(text.size - 8) } else { text.load_le64_padded() }
  u8(mixed(hash, last) >> 56)
}

const ones: u64 = 0x0101_0101_0101_0101

fn mixed(hash: u64, word: u64) -> u64 {
  (hash.rotate_left(29) ^ (word | (ones * 0x20))) *% 0x9e37_79b9_7f4a_7c15
}

// Lowers the ASCII capitals among eight bytes.
pub fn lowered(word: u64) -> u64 {
  claim every index in 0..8 { byte_of(result, index) == byte_of(word, index).lower_ascii() }

  low = word & (ones * 0x7f)
  capitals = (low + ones * (0x80 - 0x41)) & ~(low + ones * (0x7f - 0x5a)) & ~word & (ones * 0x80)
  word | (capitals >> 2)
}
