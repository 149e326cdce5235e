// What it means for a list to be right. Only claims use this module.
//
// An entry doesn't say what its book's key is, and the cards that do are only read when they're
// needed. So a claim about a list holds for every *shelf*, or choice of what the entries stand for,
// that agrees with the cards that were read.
import ./nodes { Nodes, Reader }
import ./packing { Entry, address_of, are_filed, capped_loans, many_loans }

pub spec data Shelved { key: List<u8>, loans: Int }

pub spec data Shelf { books: SpecMap<Entry, Shelved> }

pub spec fn Shelf.has(self, entry: Entry) -> Bool { @books.has(entry) }
pub spec fn Shelf.key(self, entry: Entry) -> [u8] { @books.get(entry)?.key else [] }
pub spec fn Shelf.loans(self, entry: Entry) -> Int { @books.get(entry)?.loans else 0 }

// The spec's order: most loans first, with ties in text order.
pub spec fn Shelf.ranks_before(self, first: Entry, second: Entry) -> Bool {
  @loans(first) > @loans(second)
    or (@loans(first) == @loans(second) and @key(first).less(@key(second)))
}

// What the lists take for granted about entries.
pub spec fn Shelf.is_sound(self) -> Bool {
  opaque

  // An entry has as much of its count as it can hold.
  (every entry: Entry {
    if @has(entry) { capped_loans(entry) == min(@loans(entry), many_loans) }
  })
    and every first: Entry {
      every second: Entry {
        if @has(first) and @has(second) { @is_sound_for(first, second) }
      }
    }
}

// No two entries have the same key and count, and filed cards are in the order of their keys.
pub spec fn Shelf.is_sound_for(self, first: Entry, second: Entry) -> Bool {
  (first == second or @ranks_before(first, second) or @ranks_before(second, first))
    and (not are_filed(first, second)
      or (address_of(first) < address_of(second)) == @key(first).less(@key(second)))
}

// The shelf is sound, and each card that has been read so far said what it does.
pub spec fn Shelf.fits(self) -> Bool {
  @is_sound()
    and (every Reader.loans_on_card(_, entry) returned loans { loans == @loans(entry) })
    and every Nodes.text_of(_, book) returned text { text.lower_ascii() == @key(book.entry) }
}

// Best first, with no book twice.
pub spec fn Shelf.is_ranked(self, list: [Entry]) -> Bool {
  (every entry in list { @has(entry) }) and every j in 0..list.size {
    every i in 0..j { @ranks_before(list[i], list[j]) }
  }
}

pub spec fn Shelf.is_in_key_order(self, list: [Entry]) -> Bool {
  (every entry in list { @has(entry) }) and every j in 0..list.size {
    every i in 0..j { @key(list[i]).less(@key(list[j])) }
  }
}

// The book is listed, or else every listed book beats it.
pub spec fn Shelf.accounts_for(self, list: [Entry], is_whole: Bool, book: Entry) -> Bool {
  list.has(book) or (not is_whole and every listed in list { @ranks_before(listed, book) })
}

// The list is ranked, accounts for each of these books, and has no others.
pub spec fn Shelf.is_right(self, list: [Entry], is_whole: Bool, covered: [Entry]) -> Bool {
  @is_ranked(list)
    and (every book in covered { @accounts_for(list, is_whole, book) })
    and every listed in list { covered.has(listed) }
}

// A list that's right starts just as a full scan of its prefix does, and if it's whole it is one.
pub proof fn right_list_starts_scan(shelf: Shelf, list: [Entry], is_whole: Bool, scan: [Entry]) {
  require shelf.is_ranked(scan), shelf.is_right(list, is_whole, scan)
  claim list.is_prefix_of(scan) and (not is_whole or list == scan)

  first_places_agree(shelf, list, is_whole, scan, list.size)
}

proof fn first_places_agree(
  shelf: Shelf,
  list: [Entry],
  is_whole: Bool,
  scan: [Entry],
  places: Int,
) {
  require shelf.is_ranked(scan), shelf.is_right(list, is_whole, scan), 0 <= places <= list.size
  claim places <= scan.size and every i in 0..places { list[i] == scan[i] }

  if places > 0 {
    last = places - 1
    first_places_agree(shelf, list, is_whole, scan, last)

    // The places above agree, so this one has the best of the other books in both lists.
    prove every i in 0..last { shelf.ranks_before(scan[i], list[last]) }
  }
}
