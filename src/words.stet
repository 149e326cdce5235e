// The words of a title, or of what a visitor typed.
//
// A *wording* is a text's words with a space after each, as in "the art of war ". What's typed is
// spelled the same way, but has no last space while its last word may be unfinished. It matches if
// the title's wording goes on with it from the start of a word.
import unicode
import ./books
import ./problems { Damaged }

// Returns what to look for in a title's wording.
pub fn wanted(typed: Str) -> Text { spaced(books.key_of(typed)) }

// Returns the wording of the title that has this text on its card.
pub fn wording_of(text: [u8]) -> Text {
  var wording = spaced(text.utf8() else fail Damaged { detail: "a title isn't UTF-8" })
  end_word(edit wording)
  wording
}

pub fn matches(wording: [u8], wanted: [u8]) -> Bool {
  claim result == any start in 0..=wording.size {
    (start == 0 or wording[start - 1] == ' ') and wording[start..].starts_with(wanted)
  }

  for start in 0..=wording.size {
    if (start == 0 or wording[start - 1] == ' ') and wording[start..].starts_with(wanted) {
      return true
    }
  }

  false
}

// Returns a key's words, with a space for the separators after each. It may have ASCII capitals.
fn spaced(key: Str) -> Text {
  var words = ""
  words.reserve(key.size + 1)
  if key.is_ascii() {
    for byte in key.bytes {
      if byte.is_letter() or byte.is_digit() {
        words.push(byte.lower_ascii())
      } else if byte != '\'' {
        end_word(edit words)
      }
    }
  } else {
    for letter in without_accents(key.lower_ascii()).chars {
      if is_in_word(letter) { words.push_char(letter) } else { end_word(edit words) }
    }
  }

  words
}

inline fn end_word(edit words: Text) {
  if not words.is_empty() and not words.ends_with(" ") { words.push(' ') }
}

// The apostrophes go too, so that "handmaids" finds "The Handmaid’s Tale".
fn without_accents(key: Str) -> Text {
  var bare = ""
  bare.reserve(key.size)
  for letter in unicode.nfd(key).chars {
    if letter is not '\u{300}'..='\u{36f}' | '\'' | '’' { bare.push_char(letter) }
  }

  unicode.nfc(bare)
}

fn is_in_word(letter: Char) -> Bool { unicode.category(letter).label[0] is 'L' | 'M' | 'N' }
