// What the word tree has a book under.
//
// A book has a *phrase* for each of its words: its wording from there on, a tab, and the address of
// its card in octal. A title with no words has one phrase, which starts at the tab. Nothing that's
// typed has a tab, so what follows it only keeps apart the many books that end in the same words.
//
// Phrases decide where a book is saved, so none of this can be changed.
import ./cards
import ./packing { Entry }
import ./shelf { Shelf }

// A phrase has only this many bytes of the wording, or long titles that share their words would
// take room in proportion to the square of their length.
pub const max_words_size = 256

pub const end_of_words = '\t'
const address_digits = 13

pub data Phrase { words: Str, book: Entry }

// Returns where each of a wording's phrases starts.
pub fn starts_in(wording: Str) -> List<Size> {
  var starts: List<Size> = [0]
  for at in 1..wording.size {
    if wording[at - 1] == ' ' { starts.push(at) }
  }

  starts
}

pub inline fn words_at(wording: Str, start: Size) -> Str {
  wording[start..].first_bytes(max_words_size)
}

pub fn all_of(wording: Str, book: Entry) -> List<Phrase> {
  starts_in(wording).map(start => Phrase { words: words_at(wording, start), book })
}

pub fn Phrase.spelled(self) -> Text {
  "{@words}{Char(end_of_words)}{(packing.address_of(@book) / 8).to_radix(8, address_digits)}"
}

// Returns the code point at this offset in the spelled phrase, and its size in bytes.
pub inline fn Phrase.letter_at(self, at: Size) -> (Int, Size) {
  require at <= @words.size + address_digits

  if at < @words.size { return cards.letter_at(@words, at) }
  if at == @words.size { return (Int(end_of_words), 1) }
  digits_after = @words.size + address_digits - at
  ('0' + (((packing.address_of(@book) / 8) >> (3 * digits_after)) & 7), 1)
}

// Returns true if the phrase starts with this prefix, given that they share `known` bytes.
pub fn Phrase.starts_with(self, prefix: [u8], known: Size = 0) -> Bool {
  if prefix.size > @words.size { return @spelled().starts_with(prefix) }
  @words.bytes[known..].starts_with(prefix[known..])
}

// A book's phrases are neighbors, and the books are in the order of their keys.
pub spec fn are_in_key_order(shelf: Shelf, held: [Phrase]) -> Bool {
  (every phrase in held { shelf.has(phrase.book) }) and every j in 0..held.size {
    every i in 0..j {
      held[i].book == held[j].book or shelf.key(held[i].book).less(shelf.key(held[j].book))
    }
  }
}

pub spec fn has_book(held: [Phrase], book: Entry) -> Bool {
  any phrase in held { phrase.book == book }
}

// Returns each of these phrases' books once, if they're in the order of their keys.
pub fn books_of(held: [Phrase]) -> List<Entry> {
  claim every phrase in held { result.has(phrase.book) }
  claim every book in result { has_book(held, book) }
  claim every shelf: Shelf {
    if are_in_key_order(shelf, held) { shelf.is_in_key_order(result) }
  }

  var books = List<Entry>()
  for at, phrase in held {
    invariant every book in books { has_book(held[..at], book) }

    if books.last() != phrase.book { books.push(phrase.book) }
  }

  books
}

// A wording, and where its phrases start, in their order and with none twice.
pub type Sorted { wording: Text, starts: List<Size> }

pub fn Sorted.of(take wording: Text) -> Sorted {
  var starts = starts_in(wording)
  starts.sort_by(start => words_at(wording, start))
  starts.dedup_by(start => words_at(wording, start))
  Sorted { wording, starts }
}

// Returns the book's phrases that start with `path`, in order.
pub fn Sorted.under(self, path: Str, book: Entry) -> List<Phrase> {
  from self

  (path_words, _) = path.cut(end_of_words)
  var found = List<Phrase>()
  for start in @starts[@starts.partition_point(start => words_at(@wording, start) < path_words)..] {
    phrase = Phrase { words: words_at(@wording, start), book }
    if not phrase.starts_with(path) { break }
    found.push(phrase)
  }

  found
}
