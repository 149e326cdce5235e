// Books, the order that they rank in, and what each kind of change does to one.
import bytes { Bytes }
import unicode
import unicode/forms { apply_mapping }

// A title has no control characters, so that it can be printed on one line, after a tab.
pub type Title = Text where not it.is_empty() and not it.has_controls()
pub type Loans = Int where it >= 0

// `key` is the title as it's matched and ordered. It identifies the book.
pub data Book { key: Text, title: Text, loans: Loans }
pub Book is Bytes

pub type Action = add(Loans) | loan | correct(Loans) | withdraw
pub data Change { title: Title, action: Action }

pub table Refusal | message: Str {
  already_added   | "is already in the catalog"
  unknown_title   | "isn't in the catalog"
  too_many_loans  | "has too many loans to count another"
}

// Returns the title without the spaces around it, or none if it can't be a title.
pub fn parse_title(typed: Str) -> Title? { Title.of(unicode.trim(typed)) }

// Returns the key of a title, or of its first letters. This isn't `unicode.name_key`, which would
// drop the space that ends a prefix such as "the ".
pub fn key_of(text: Str) -> Text {
  // Only the table of Latin letters is left to tests. A proof of it would have to go inside the
  // definitions of NFD and NFC, which are private to their library.
  claim if plain_key_of(text) returns plain {
    result == plain or (not text.is_ascii() and result == latin_key_of(text))
  }

  tested claim same as plain_key_of

  if text.is_ascii() {
    proof ascii_folds_to_lowercase(text)
    return text.lower_ascii()
  }

  latin_key_of(text) else plain_key_of(text)
}

pub fn plain_key_of(text: Str) -> Text { unicode.nfc(unicode.fold_full(unicode.nfd(text))) }

proof fn ascii_folds_to_lowercase(text: Str) {
  require text.is_ascii()
  claim if unicode.fold_full(text) returns folded { folded == text.lower_ascii() }

  forms.mapping_matches_utf8(:fold_full, text)
  codes_fold_to_lowercase(utf8_chars(text))
  prove utf8_chars(text.lower_ascii()) == apply_mapping(:fold_full, utf8_chars(text))
  unicode.utf8_round_trips_text(text.lower_ascii())
  if unicode.fold_full(text) returns folded { unicode.utf8_round_trips_text(folded) }
}

spec fn lowercase(code: Int) -> Int {
  if 'A' <= code <= 'Z' { code + 32 } else { code }
}

proof fn codes_fold_to_lowercase(codes: [Int]) {
  require every code in codes { 0 <= code < 128 }
  claim apply_mapping(:fold_full, codes) == codes.map(code => lowercase(code))

  if codes.size > 0 {
    code_folds_to_lowercase(codes[0])
    codes_fold_to_lowercase(codes[1..])
  }
}

proof fn code_folds_to_lowercase(code: Int) {
  require 0 <= code < 128
  claim apply_mapping(:fold_full, [code]) == [lowercase(code)]
}

// No character below this one combines with the one before it, so each has a key of its own.
const latin_end = 0x250

// Each of those characters' keys, or 0 if that isn't one character, as for ß.
const latin_keys: [u16; latin_end] = make_latin_keys()

fn make_latin_keys() -> [u16; latin_end] {
  var keys = [u16(0); latin_end]
  for code in 0..latin_end {
    letter = Char.of(u32(code)) else panic("these are all characters")
    if plain_key_of("{letter}").char_list() is [key] { keys[code] = u16(Int(key)) }
  }

  keys
}

// Returns none if the text has a character whose key isn't in the table.
fn latin_key_of(text: Str) -> Text? {
  var key = ""
  key.reserve(text.size)
  for letter in text.chars {
    code = try latin_keys.get(Int(letter))
    if code == 0 { return none }
    key.push_char(try Char.of(code))
  }

  key
}

// The more borrowed book comes first, and ties are in text order. No two books in a catalog have
// the same key, so the titles are only compared to make the order total.
pub fn ranks_before(first: Book, second: Book) -> Bool {
  claim if first.loans != second.loans { result == (first.loans > second.loans) }
  claim if first.loans == second.loans and first.key != second.key {
    result == (first.key < second.key)
  }

  if first.loans != second.loans { return first.loans > second.loans }
  if first.key != second.key { first.key < second.key } else { first.title < second.title }
}

// Returns what the catalog should hold under `key` after this change, given what it holds now.
pub fn Change.outcome(self, key: Str, held: Book?) -> Book? {
  // A book that's already there is never replaced, and only an add brings one in.
  claim if succeeds { (held is none) == (@action is :add(_)) }
  claim if succeeds { (result is none) == (@action is :withdraw) }

  // A loan counts exactly once.
  claim if @action is :loan and held is some(book) and book.loans < Int.max_value() {
    succeeds and result is some(lent) and lent.loans == book.loans + 1
  }

  book = held else {
    :add(loans) = @action else fail Refusal.unknown_title
    return Book { key, title: @title, loans }
  }

  match @action {
    :add(_) => fail Refusal.already_added
    :loan => Book { ..book, loans: book.loans.checked_add(1) else fail Refusal.too_many_loans }
    :correct(loans) => Book { ..book, loans }
    :withdraw => none
  }
}

// Like `Change.outcome`, for a caller that keeps a book's title apart from its count.
pub inline fn Action.loans_after(self, held: Loans?) -> Loans? {
  // A book that's already there is never replaced, and only an add brings one in.
  claim if succeeds { (held is none) == (self is :add(_)) }
  claim if succeeds { (result is none) == (self is :withdraw) }

  // An add or a correction that makes sense is accepted, and gives the count that was asked for.
  claim if self is :add(loans) and held is none { succeeds and result == loans }
  claim if self is :correct(loans) and held is not none { succeeds and result == loans }
  claim if self is :withdraw and held is not none { succeeds }

  // A loan counts exactly once, or else it's refused because the count can't go higher.
  claim if self is :loan and held is some(loans) {
    if loans < Int.max_value() { succeeds and result == loans + 1 } else { fails :too_many_loans }
  }

  // Any other refusal gives its real reason.
  claim (fails :already_added) == (self is :add(_) and held is not none)
  claim (fails :unknown_title) == (self is not :add(_) and held is none)

  match (self, held) {
    (:add(loans), none) | (:correct(loans), some(_)) => loans
    (:loan, some(loans)) => loans.checked_add(1) else fail Refusal.too_many_loans
    (:withdraw, some(_)) => none
    (:add(_), some(_)) => fail Refusal.already_added
    (_, none) => fail Refusal.unknown_title
  }
}
