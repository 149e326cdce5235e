// Stores each book's card, and changes its count. A count is kept in the book's entries, unless
// it's `many_loans` or more, and then it's on the card.
part of nodes

pub fn Nodes.add_book(edit self, text: [u8], title: [u8], loans: Loans) -> Entry {
  claim if succeeds {
    capped_loans(result) == min(loans, many_loans) and not is_filed(result)
  }

  // What's written is a card for this book, with the count if the entry can't hold it.
  claim before Pages.write(_, _, written) {
    cards.read(written, 0) returns card
      and card.text == text
      and card.title == title
      and (loans < many_loans or card.loans == loans)
  }

  @draft.clear()
  cards.put(edit @draft, text, title, if loans < many_loans { 0 } else { loans })
  address = @space.allocate(:card, @draft.size.ceil_div(8))
  offset = @space.pages.locate(address)
  @space.pages.write(offset, @draft)
  packing.entry_for(address, cards.tag_of(text), loans)
}

// Returns the book's entry with another count. Its old entries are still in use, so a count that's
// kept on a card takes a new card, and then the caller has to remove the old one.
pub inline fn Nodes.recounted(edit self, entry: Entry, loans: Loans) -> Entry {
  claim if succeeds { capped_loans(result) == min(loans, many_loans) }

  // An entry is only filed while it has the card that it was filed with.
  claim if succeeds and is_filed(result) {
    is_filed(entry) and address_of(result) == address_of(entry)
  }

  claim if max(capped_loans(entry), loans) < many_loans {
    succeeds and address_of(result) == address_of(entry) and tag_of(result) == tag_of(entry)
  }

  if capped_loans(entry) < many_loans and loans < many_loans {
    packing.with_loans(entry, loans)
  } else {
    @copied_book(entry, loans)
  }
}

fn Nodes.copied_book(edit self, entry: Entry, loans: Loans) -> Entry {
  card = @card_at(@find_card(entry))

  // Two entries for one book mustn't tie, since a list couldn't put them in order.
  if card.loans == loans and min(capped_loans(entry), loans) >= many_loans { return entry }
  (text, title) = (copy card.text, copy card.title)
  @add_book(text, title, loans)
}

// Halves a count that's kept on a card, where that lies. Each of the book's entries then has to be
// replaced by `halved_entry`.
pub fn Nodes.halve_card(edit self, entry: Entry) {
  claim if succeeds {
    Pages.write.calls.size == Int(capped_loans(entry) == many_loans)
  }

  claim before Pages.write(_, at, written) {
    last Pages.locate(address: address) returned offset
      and address == address_of(entry)
      and at == offset
      and any cards.read(at: start) returned card { start == at and cards.is_halved(card, written) }
  }

  if capped_loans(entry) < many_loans { return }
  found = @find_card(entry)
  halved = cards.halved(@card_at(found))
  @space.pages.write(found.offset, halved)
}

// Returns the entry with half the count that it had before `halve_card`.
pub fn Nodes.halved_entry(edit self, entry: Entry) -> Entry {
  claim if succeeds { is_halved(entry, result) }

  capped = capped_loans(entry)
  packing.with_loans(entry, if capped < many_loans { capped / 2 } else { @loans_on_card(entry) })
}

// The entry is for the same card. It has half the count, or as much as it can hold of the card's.
pub spec fn is_halved(was: Entry, now: Entry) -> Bool {
  packing.is_same_book(now, was)
    and if capped_loans(was) < many_loans {
      capped_loans(now) == capped_loans(was) / 2
    } else {
      any Reader.loans_on_card(_, entry) returned loans {
        entry == was and capped_loans(now) == min(loans, many_loans)
      }
    }
}

pub fn Nodes.card_extent(edit self, entry: Entry) -> Extent {
  Extent {
    address: address_of(entry),
    words: space.room_for(@card_at(@find_card(entry)).size.ceil_div(8)),
  }
}

pub fn Nodes.remove_book(edit self, entry: Entry) {
  extent = @card_extent(entry)
  @space.free(:card, extent.address, extent.words)
}
