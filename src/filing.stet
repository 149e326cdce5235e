// Marks the books of a first load whose cards are in the order of their keys. A tie between two of
// those is settled by their addresses, so nothing else may mark a book.
import ./cards
import ./packing { Entry, address_of, capped_loans, is_filed }
import ./pages { Address }
import ./shelf { Shelf }

// `entries` has the books so far, and `keys` has their keys.
pub type Filing {
  last_text: [u8] = [],
  last_filed: Address = 0,
  pub readonly entries: ProofOnly<List<Entry>> = proof_only([]),
  pub readonly keys: ProofOnly<List<List<u8>>> = proof_only([]),
}
  claim @keys.size == @entries.size
  claim every key in @keys { not @last_text.lower_ascii().less(key) }
  claim every entry in @entries { not is_filed(entry) or address_of(entry) <= @last_filed }

  // The keys rise, and so do the addresses of the filed cards.
  claim every j in 0..@entries.size {
    every i in 0..j {
      @keys[i].less(@keys[j])
        and if is_filed(@entries[i]) and is_filed(@entries[j]) {
          address_of(@entries[i]) < address_of(@entries[j])
        }
    }
  }

pub fn Filing.new() -> Filing { Filing {} }

// Returns the next book's entry, which is filed unless its card went into a gap further back.
pub inline fn Filing.add(edit self, entry: Entry, text: [u8]) -> Entry {
  from text

  proved require not is_filed(entry)
  claim @entries == old @entries + [result] and @keys == old @keys + [text.lower_ascii()]
  claim address_of(result) == address_of(entry) and capped_loans(result) == capped_loans(entry)

  if not cards.is_before(@last_text, text) { panic("a first load's books are sorted") }
  is_in_order = address_of(entry) > @last_filed
  marked = if is_in_order { packing.filed(entry) } else { entry }
  if is_in_order { @last_filed = address_of(entry) }
  @last_text = text
  @entries = proof_only(@entries + [marked])
  @keys = proof_only(@keys + [text.lower_ascii()])
  marked
}

// The shelf has these books, with these keys.
pub spec fn Filing.is_on(self, shelf: Shelf) -> Bool {
  every index, entry in @entries { shelf.has(entry) and shelf.key(entry) == @keys[index] }
}

// What the lists take for granted is true of any two books from a first load.
pub proof fn filing_is_sound(filing: Filing, shelf: Shelf) {
  require filing.is_on(shelf)
  claim shelf.is_in_key_order(filing.entries)
  claim every first in filing.entries {
    every second in filing.entries { shelf.is_sound_for(first, second) }
  }
}
