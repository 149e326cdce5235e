// The ranked list that a busy prefix keeps: its suggestions, and then its reserves.
//
// A list doesn't see the books that it leaves out. It only knows that they all rank below its last
// book, and each function here is proved to keep that true.
import bytes { Bytes }
import ./books { Book, ranks_before }

// `is_whole` is true if the list is known to leave out none of the books that its prefix covers.
pub type Shortlist { pub readonly books: List<Book>, pub readonly is_whole: Bool }
  claim every i in 1..@books.size { ranks_before(@books[i - 1], @books[i]) }

pub Shortlist is Bytes

// Best first, with no book twice.
pub spec fn is_ranked(list: [Book]) -> Bool {
  every j in 0..list.size {
    every i in 0..j { ranks_before(list[i], list[j]) }
  }
}

// The book is listed, or else every listed book beats it. A list is right if it accounts for each
// book that its prefix covers, and lists no others.
pub spec fn Shortlist.accounts_for(self, book: Book) -> Bool {
  @books.has(book) or (not @is_whole and every listed in @books { ranks_before(listed, book) })
}

// Lists the best of these books.
pub fn Shortlist.of(covered: [Book], capacity: Size) -> Shortlist {
  claim every book in covered { result.accounts_for(book) }
  claim every book in result.books { covered.has(book) }
  claim result.books.size <= capacity and result.can_fill(capacity)

  var list = Shortlist { books: [], is_whole: true }
  for at, book in covered {
    invariant every seen in covered[..at] { list.accounts_for(seen) }
    invariant every listed in list.books { covered.has(listed) }
    invariant list.books.size <= capacity and list.can_fill(capacity)

    if list.admits(book) { list.insert(book, capacity) }
  }

  list
}

// Returns false if the list has to be refilled before it can answer for this many places.
pub fn Shortlist.can_fill(self, places: Int) -> Bool { @is_whole or @books.size >= places }

// Returns the books in the first places.
pub fn Shortlist.best(self, places: Size) -> [Book] { @books.first_items(places) }

// Records that the book with this key is now `now`, or has been withdrawn. A book that falls below
// the last one listed drops off even if there's room, since an unlisted book may beat it.
pub fn Shortlist.adjust(edit self, key: Str, now: Book?, capacity: Size) {
  claim every book: Book {
    if book.key != key and (old self).accounts_for(book) { @accounts_for(book) }
  }

  claim if now is some(book) { @accounts_for(book) }

  // Nothing is made up, and neither a withdrawn book nor an old count stays.
  claim every book in @books { book == now or (book.key != key and (old @books).has(book)) }
  claim if old @books.size <= capacity { @books.size <= capacity }

  // This is asked first, so that a loan of the last listed book doesn't cost it its place.
  is_admitted = now is some(book) and @admits(book)
  @books.retain(listed => listed.key != key)
  if is_admitted and now is some(book) { @insert(book, capacity) }
}

// Returns true if no unlisted book can beat this one.
fn Shortlist.admits(self, book: Book) -> Bool {
  claim result == (@is_whole or any listed in @books { not ranks_before(listed, book) })

  @is_whole or (@books.last() is some(last) and not ranks_before(last, book))
}

// Puts the book in its place, and drops the last one if that makes too many.
fn Shortlist.insert(edit self, book: Book, capacity: Size) {
  claim @accounts_for(book)
  claim every other: Book {
    if (old @books).has(other) { @accounts_for(other) }
  }

  claim every listed in @books { listed == book or (old @books).has(listed) }
  claim if @is_whole { old @is_whole }
  claim if old @books.size <= capacity { @books.size <= capacity }
  claim if (old self).can_fill(capacity) { @can_fill(capacity) }

  at = @books.partition_point(listed => ranks_before(listed, book))
  if at < @books.size and @books[at] == book { return }
  @books.insert(at, book)
  if @books.size > capacity {
    @books.truncate(capacity)
    @is_whole = false
  }
}
