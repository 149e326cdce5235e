// Works out a ranked list from loose books and from other lists. shelf.stet says what makes one
// right. A title is only read to settle a tie.
import ./books { Loans }
import ./cards
import ./nodes { Nodes, Reader }
import ./packing { Entry }
import ./shelf { Shelf }

// `is_whole` is true if the list is known to leave out none of the books that it stands for.
pub data Ranking { entries: List<Entry>, is_whole: Bool }

// Returns false if the list has to be refilled before it can answer for this many places.
pub fn Ranking.can_fill(self, places: Int) -> Bool { @is_whole or @entries.size >= places }

pub spec fn Ranking.accounts_for(self, shelf: Shelf, book: Entry) -> Bool {
  shelf.accounts_for(@entries, @is_whole, book)
}

// Lists the best of these books, which have to be in the order of their keys.
pub fn best_of(edit tree: any Reader, covered: [Entry], capacity: Size) -> Ranking {
  require capacity > 0
  claim if succeeds { result.entries.size == min(covered.size, capacity) }
  claim if succeeds { result.is_whole == (covered.size <= capacity) }
  claim if succeeds {
    every entry in result.entries { covered.has(entry) }
  }

  claim every shelf: Shelf {
    if succeeds and shelf.fits() and shelf.is_in_key_order(covered) {
      shelf.is_ranked(result.entries)
        and every entry in covered { result.accounts_for(shelf, entry) }
    }
  }

  var best = List<Entry>()
  best.reserve_exact(min(covered.size, capacity))
  for at, entry in covered {
    invariant best.size == min(at, capacity)
    invariant every listed in best { covered[..at].has(listed) }
    invariant every shelf: Shelf {
      if shelf.fits() and shelf.is_in_key_order(covered) {
        shelf.is_ranked(best)
          and every earlier in covered[..at] { shelf.accounts_for(best, at <= capacity, earlier) }
      }
    }

    offer(edit tree, edit best, entry, capacity)
  }

  Ranking { entries: best, is_whole: covered.size <= capacity }
}

// Gives a place to a book whose key comes after all the listed ones', if it deserves one.
inline fn offer(edit tree: any Reader, edit best: List<Entry>, entry: Entry, capacity: Size) {
  require 0 < capacity, best.size <= capacity
  claim if succeeds { best.size == min(old best.size + 1, capacity) }
  claim every listed in best { listed == entry or (old best).has(listed) }
  claim every shelf: Shelf {
    if succeeds
        and shelf.fits()
        and shelf.is_ranked(old best)
        and shelf.has(entry)
        and every listed in old best { shelf.key(listed).less(shelf.key(entry)) } {
      shelf.is_ranked(best)
        and shelf.accounts_for(best, old best.size < capacity, entry)
        and (every book in old best { shelf.accounts_for(best, old best.size < capacity, book) })
        and every book: Entry {
          if old best.size == capacity and shelf.accounts_for(old best, false, book) {
            shelf.accounts_for(best, false, book)
          }
        }
    }
  }

  loans = tree.loans(entry)
  if best.size == capacity and loans <= tree.loans(best[capacity - 1]) { return }
  place = count_as_popular(edit tree, best, loans)
  best.insert(place, entry)
  best.truncate(capacity)
}

// Returns how many of a ranked list's books have at least this many loans.
inline fn count_as_popular(edit tree: any Reader, list: [Entry], loans: Loans) -> Size {
  claim if succeeds { result <= list.size }
  claim every shelf: Shelf {
    if succeeds and shelf.fits() and shelf.is_ranked(list) {
      every index in 0..list.size { (shelf.loans(list[index]) >= loans) == (index < result) }
    }
  }

  var low: Size = 0, high = list.size
  while low < high {
    invariant low <= high <= list.size
    invariant every shelf: Shelf {
      if shelf.fits() and shelf.is_ranked(list) {
        (low == 0 or shelf.loans(list[low - 1]) >= loans)
          and (high == list.size or shelf.loans(list[high]) < loans)
      }
    }

    middle = (low + high) / 2
    if tree.loans(list[middle]) >= loans { low = middle + 1 } else { high = middle }
  }

  low
}

// Returns the list for some loose books, in the order of their keys, and all that some other lists
// stand for.
pub fn gather(edit tree: Nodes, loose: [Entry], lists: [Ranking]) -> Ranking {
  claim if succeeds { result.entries.size <= tree.settings.capacity() }
  claim if succeeds { is_drawn_from(result, loose, lists) }
  claim every shelf: Shelf {
    if succeeds and shelf.fits() and can_gather(shelf, loose, lists) {
      is_gathered(shelf, result, loose, lists)
    }
  }

  claim every places in 0..=tree.settings.capacity() {
    if succeeds and every list in lists { list.can_fill(places) } { result.can_fill(places) }
  }

  var best = best_of(edit tree, loose, tree.settings.capacity())
  for list in lists { best = merge(edit tree, best, list) }

  best
}

pub spec fn can_gather(shelf: Shelf, loose: [Entry], lists: [Ranking]) -> Bool {
  shelf.is_in_key_order(loose) and every list in lists { shelf.is_ranked(list.entries) }
}

pub spec fn is_drawn_from(best: Ranking, loose: [Entry], lists: [Ranking]) -> Bool {
  every entry in best.entries {
    loose.has(entry) or any list in lists { list.entries.has(entry) }
  }
}

pub spec fn is_gathered(shelf: Shelf, best: Ranking, loose: [Entry], lists: [Ranking]) -> Bool {
  shelf.is_ranked(best.entries)
    and (every book in loose { best.accounts_for(shelf, book) })
    and every list in lists {
      every book: Entry {
        if list.accounts_for(shelf, book) { best.accounts_for(shelf, book) }
      }
    }
}

// Returns the list for the books of two lists together. It stops where a list that isn't whole runs
// out, even if there's room, since that list's unlisted books may beat the rest of the other's.
fn merge(edit tree: Nodes, left: Ranking, right: Ranking) -> Ranking {
  claim if succeeds { result.entries.size <= tree.settings.capacity() }
  claim if succeeds {
    every entry in result.entries { left.entries.has(entry) or right.entries.has(entry) }
  }

  claim every shelf: Shelf {
    if succeeds and shelf.fits() and are_ranked(shelf, left, right) {
      shelf.is_ranked(result.entries) and every book: Entry {
        if left.accounts_for(shelf, book) or right.accounts_for(shelf, book) {
          result.accounts_for(shelf, book)
        }
      }
    }
  }

  // A refill always brings enough books.
  claim every places in 0..=tree.settings.capacity() {
    if succeeds and left.can_fill(places) and right.can_fill(places) { result.can_fill(places) }
  }

  var merged = List<Entry>(), from_left: Size = 0, from_right: Size = 0
  merged.reserve_exact(min(left.entries.size + right.entries.size, tree.settings.capacity()))
  loop {
    // Each list has given its first books, and they beat whatever it has left.
    invariant from_left <= left.entries.size and from_right <= right.entries.size
    invariant every i in 0..from_left { merged.has(left.entries[i]) }
    invariant every i in 0..from_right { merged.has(right.entries[i]) }
    invariant every shelf: Shelf {
      if shelf.fits() and are_ranked(shelf, left, right) {
        shelf.is_ranked(merged)
          and left.rest_is_below(shelf, from_left, merged)
          and right.rest_is_below(shelf, from_right, merged)
      }
    }

    (next_left, next_right) = (left.entries.get(from_left), right.entries.get(from_right))
    if next_left is none and not left.is_whole { break }
    if next_right is none and not right.is_whole { break }
    if next_left is none and next_right is none {
      return Ranking { entries: merged, is_whole: true }
    }

    if merged.size == tree.settings.capacity() { break }
    next = better(edit tree, next_left, next_right)
    if next_left == next { from_left += 1 }
    if next_right == next { from_right += 1 }
    merged.push(next)
  }

  Ranking { entries: merged, is_whole: false }
}

spec fn are_ranked(shelf: Shelf, left: Ranking, right: Ranking) -> Bool {
  shelf.is_ranked(left.entries) and shelf.is_ranked(right.entries)
}

// The merged books beat all that this list has yet to give, whether it's listed or not.
spec fn Ranking.rest_is_below(self, shelf: Shelf, given: Int, merged: [Entry]) -> Bool {
  require given >= 0

  (every i in given..@entries.size {
    every book in merged { shelf.ranks_before(book, @entries[i]) }
  })
    and (@is_whole or every book in merged {
      @entries.size > 0 and not shelf.ranks_before(@entries[@entries.size - 1], book)
    })
}

inline fn better(edit tree: Nodes, first: Entry?, second: Entry?) -> Entry {
  claim if succeeds { result == first or result == second }
  claim every shelf: Shelf {
    if succeeds
        and shelf.fits()
        and first is some(one)
        and second is some(other)
        and shelf.has(one)
        and shelf.has(other)
        and one != other {
      shelf.ranks_before(result, if result == one { other } else { one })
    }
  }

  match (first, second) {
    (some(one), some(other)) => if ranks_before(edit tree, one, other) { one } else { other }
    (some(only), none) | (none, some(only)) => only
    (none, none) => panic("one of the lists has a book left")
  }
}

// The shortcuts, which read no card, give the spec's order.
inline fn ranks_before(edit tree: Nodes, first: Entry, second: Entry) -> Bool {
  claim every shelf: Shelf {
    if succeeds and shelf.fits() and shelf.has(first) and shelf.has(second) {
      result == shelf.ranks_before(first, second)
    }
  }

  // In the word tree, two lists often have the same book.
  if first == second { return false }
  (first_loans, second_loans) = (tree.loans(first), tree.loans(second))
  if first_loans != second_loans { return first_loans > second_loans }
  if packing.are_filed(first, second) {
    return packing.address_of(first) < packing.address_of(second)
  }

  (one, other) = (tree.find_card(first), tree.find_card(second))
  cards.is_before(tree.text_of(one), tree.text_of(other))
}
