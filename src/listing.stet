// Books as the command prints them: on each line, the loans, a tab and the title.
import ./books { Book, Loans }

pub type Listing { pub readonly lines: List<u8> = [] }

// Enough for ten ordinary titles.
const usual_size = 512

pub fn Listing.new() -> Listing {
  var listing = Listing {}
  listing.lines.reserve_exact(usual_size)
  listing
}

pub fn Listing.of(list: [Book]) -> Listing {
  var listing = Listing {}
  for book in list { listing.add(book.loans, book.title) }
  listing
}

pub fn Listing.add(edit self, loans: Loans, title: [u8]) {
  @lines.extend_number(loans, 10)
  @lines.push('\t')
  @lines.extend(title)
  @lines.push('\n')
}
