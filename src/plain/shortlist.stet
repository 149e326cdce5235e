// The ranked list that a busy prefix keeps: its suggestions, and then its reserves.
//
// A list doesn't see the books that it leaves out. It only knows that they all rank below its last
// book, and each function here is proved to keep that true.
import bytes { Bytes }
import ../books { Book, ranks_before }

// `is_whole` is true if the list is known to leave out none of the books that its prefix covers.
pub type Shortlist { pub readonly books: List<Book>, pub readonly is_whole: Bool }
  claim every i in 1..@books.size { ranks_before(@books[i - 1], @books[i]) }

pub Shortlist is Bytes

// Best first, with no book twice.
pub spec fn is_ranked(list: [Book]) -> Bool {
  every j in 0..list.size {
    every i in 0..j { ranks_before(list[i], list[j]) }
  }
}

// The book is listed, or else every listed book beats it. A list is right if it accounts for each
// book that its prefix covers, and lists no others.
pub spec fn Shortlist.accounts_for(self, book: Book) -> Bool {
  @books.has(book) or (not @is_whole and every listed in @books { ranks_before(listed, book) })
}

// Lists the best of these books.
pub fn Shortlist.of(covered: [Book], capacity: Size) -> Shortlist {
  claim every book in covered { result.accounts_for(book) }
  claim every book in result.books { covered.has(book) }
  claim result.books.size <= capacity and result.can_fill(capacity)

  var list = Shortlist { books: [], is_whole: true }
  for book in covered {
    if list.admits(book) { list.insert(book, capacity) }
  }

  list
}

// Returns false if the list has to be refilled before it can answer for this many places.
pub fn Shortlist.can_fill(self, places: Int) -> Bool { @is_whole or @books.size >= places }

// Returns the books in the first places.
pub fn Shortlist.best(self, places: Size) -> [Book] { @books.first_items(places) }

// Records that the book with this key is now `now`, or has been withdrawn. A book that falls below
// the last one listed drops off even if there's room, since an unlisted book may beat it.
pub fn Shortlist.adjust(edit self, key: Str, now: Book?, capacity: Size) {
  claim every book: Book {
    if book.key != key and (old self).accounts_for(book) { @accounts_for(book) }
  }

  claim if now is some(book) { @accounts_for(book) }

  // Nothing is made up, and neither a withdrawn book nor an old count stays.
  claim every book in @books { book == now or (book.key != key and (old @books).has(book)) }
  claim if old @books.size <= capacity { @books.size <= capacity }

  // This is asked first, so that a loan of the last listed book doesn't cost it its place.
  is_admitted = now is some(book) and @admits(book)
  @books.retain(listed => listed.key != key)
  if is_admitted and now is some(book) { @insert(book, capacity) }
}

// Returns the list for the books of two lists together. It stops where a list that isn't whole runs
// out, even if there's room, since that list's unlisted books may beat the rest of the other's.
pub fn merge(left: Shortlist, right: Shortlist, capacity: Size) -> Shortlist {
  claim every book: Book {
    if left.accounts_for(book) or right.accounts_for(book) { result.accounts_for(book) }
  }

  claim every book in result.books { left.books.has(book) or right.books.has(book) }
  claim result.books.size <= capacity

  // A refill always brings enough books.
  claim every places in 0..=capacity {
    if left.can_fill(places) and right.can_fill(places) { result.can_fill(places) }
  }

  var merged = List<Book>(), from_left: Size = 0, from_right: Size = 0
  loop {
    // Each list has given its first books, and they beat whatever it has left.
    invariant from_left <= left.books.size and from_right <= right.books.size
    invariant every i in 0..from_left { merged.has(left.books[i]) }
    invariant every i in 0..from_right { merged.has(right.books[i]) }
    invariant left.rest_is_below(from_left, merged) and right.rest_is_below(from_right, merged)

    next_left = left.books.get(from_left)
    next_right = right.books.get(from_right)
    if next_left is none and not left.is_whole { break }
    if next_right is none and not right.is_whole { break }
    next = better(next_left, next_right) else return Shortlist { books: merged, is_whole: true }
    if merged.size == capacity { break }

    if next_left == next { from_left += 1 }
    if next_right == next { from_right += 1 }
    merged.push(next)
  }

  Shortlist { books: merged, is_whole: false }
}

fn better(first: Book?, second: Book?) -> Book? {
  (some(one), some(other)) = (first, second) else return first else second
  if ranks_before(other, one) { other } else { one }
}

// The merged books beat all that this list has yet to give, whether it's listed or not.
spec fn Shortlist.rest_is_below(self, given: Int, merged: [Book]) -> Bool {
  (every i in given..@books.size {
    every book in merged { ranks_before(book, @books[i]) }
  }) and (@is_whole or every book in merged { @admits(book) })
}

// A list that's right, and long enough, starts just as a full scan of its prefix does.
pub proof fn best_equals_full_scan(list: Shortlist, scan: [Book], places: Size) {
  require is_ranked(scan), list.can_fill(places)
  require every book in scan { list.accounts_for(book) }
  require every book in list.books { scan.has(book) }
  claim list.best(places).size == min(places, scan.size)
  claim every i in 0..list.best(places).size { list.best(places)[i] == scan[i] }

  first_places_agree(list, scan, list.books.size)
}

proof fn first_places_agree(list: Shortlist, scan: [Book], places: Int) {
  require is_ranked(scan), 0 <= places <= list.books.size
  require every book in scan { list.accounts_for(book) }
  require every book in list.books { scan.has(book) }
  claim places <= scan.size and every i in 0..places { list.books[i] == scan[i] }

  if places > 0 {
    last = places - 1
    first_places_agree(list, scan, last)

    // The places above agree, so this one has the best of the other books in both lists.
    prove is_ranked(list.books)
    prove every i in 0..last { ranks_before(scan[i], list.books[last]) }
  }
}

// Returns true if no unlisted book can beat this one.
fn Shortlist.admits(self, book: Book) -> Bool {
  claim result == (@is_whole or any listed in @books { not ranks_before(listed, book) })

  @is_whole or (@books.last() is some(last) and not ranks_before(last, book))
}

// Puts the book in its place, and drops the last one if that makes too many.
fn Shortlist.insert(edit self, book: Book, capacity: Size) {
  claim @accounts_for(book)
  claim every other: Book {
    if (old @books).has(other) { @accounts_for(other) }
  }

  claim every listed in @books { listed == book or (old @books).has(listed) }
  claim if @is_whole { old @is_whole }
  claim if old @books.size <= capacity { @books.size <= capacity }
  claim if (old self).can_fill(capacity) { @can_fill(capacity) }

  at = @books.partition_point(listed => ranks_before(listed, book))
  if at < @books.size and @books[at] == book { return }
  @books.insert(at, book)
  if @books.size > capacity {
    @books.truncate(capacity)
    @is_whole = false
  }
}
